// The Window Tax: a game server that players reach with any line-by-line TCP client.
import cli
import net
import tasks
import server/listener
import ./clocks
import ./state { Shared }
import ./talk
import ./usher { Usher }

type TurnSeconds = Int where 1 <= it <= 86_400

data Options is cli.Cli {
  listen: net.Address,              // where players connect
  turn_seconds: TurnSeconds = 300,  // how long players have to levy a tax, or to remodel
}

// The exit code is 2 for a bad option, and 1 for any other failure.
fn main() {
  Options { listen: address, turn_seconds } = cli.read<Options>("window-tax")
  with Shared = state.new(Duration.from_seconds(turn_seconds)), Usher = usher.new() {
    has_listened = listener.serve(
      address.host,
      address.port,
      talk.options,
      port => Console.line("listening on {address.line_with_port(port)}"),
      connection => talk.handle_connection(edit connection),
      talk.send_goodbye,
      background: () => { _ = tasks.all(clocks.keep_time, usher.keep_calling) },
    )
    if not has_listened { tasks.quit(1) }
  }
}
