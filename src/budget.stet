// How the server's memory is divided between towns and connections.
import runtime

// The listener works out from this how many connections fit, which is four for each MB.
pub const memory_per_connection = 128 << 10

const most_towns = 10_000

// The largest town takes 27 KB, so this is just over a quarter of the memory. The listener gives
// half of it to connections, and the runtime starts to stop tasks at three quarters or so.
const towns_per_megabyte = 10

pub fn max_towns() -> Int { towns_that_fit(runtime.read(:memory_limit)) }

// Each town has room to grow to its largest. Going by the memory in use as it's founded would leave
// none for the games that are started later.
fn towns_that_fit(memory_limit: Int?) -> Int {
  bytes = memory_limit else return most_towns
  min((bytes >> 20) * towns_per_megabyte, most_towns)
}
