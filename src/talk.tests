import server/scenarios { wait }
import ./wire { receive, send }

// A server that's so busy that each line waits up to ten seconds for its turn.
fn serve_slowly() -> u8 {
  with Shared = state.new(5m), Usher = usher.new() {
    _ = listener.serve(
      "127.0.0.1",
      8090,
      options,
      _ => {},
      connection => handle_connection(edit connection),
      send_goodbye,
      background: () => {
        while tasks.sleep(10s) is :woke { Usher.call_next() }
      },
    )
  }

  0
}

test "a player whose line is waiting still hears the news, and is answered later" with scenarios {
  scenarios.run(serve_slowly, () => {
    for name in ["ann", "bob"] { _ = send(name, "join {name}") }
    wait(10s)
    expect send("ann", "look").ends_with("Say `start` to play.\n")
    scenarios.close("bob")
    expect receive("ann").starts_with("bob leaves.")
    expect receive("ann") == ""
    wait(10s)
    expect receive("ann").starts_with("In town: ann.")
  })
}
