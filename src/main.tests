// Starts the real main on a simulated network and clock, and tests how it starts and stops. The
// tests of all that it does in between are in scenes/.
import server/scenarios { checkpoint, send_sigterm }
import ./wire { receive, send }

pub fn with_server(scenario: fn()) {
  scenarios.run(main, settings: ["--listen", "127.0.0.1:8090"], scenario)
}

pub fn with_turn_seconds(seconds: Int, scenario: fn()) {
  settings: List<Text> = ["--listen", "127.0.0.1:8090", "--turn-seconds", "{seconds}"]
  scenarios.run(main, settings: settings, scenario)
}

test "a shutdown doesn't wait for an idle player" with scenarios {
  with_server(() => {
    _ = send("ann", "join ann")
    since = checkpoint()
    send_sigterm()
    expect since.exit_codes() == [0]
    expect checkpoint().at - since.at < 1000
    expect receive("ann") == "The server is shutting down.\n"
  })
}
