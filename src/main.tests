// Starts the real main on a simulated network and clock, and tests how it starts and stops. The
// tests of all that it does in between are in scenes/.
import server/scenarios { checkpoint, run_command, send_sigterm }
import ./wire { receive, send }

pub fn with_server(scenario: fn()) {
  scenarios.run(main, settings: ["--listen", "127.0.0.1:8090"], scenario)
}

pub fn with_turn_seconds(seconds: Int, scenario: fn()) {
  settings: List<Text> = ["--listen", "127.0.0.1:8090", "--turn-seconds", "{seconds}"]
  scenarios.run(main, settings: settings, scenario)
}

test "a turn can't be under a second or over a day" with scenarios {
  scenarios.run(main, autostart: false, () => {
    ended = run_command("--listen 127.0.0.1:8090 --turn-seconds {each(0, 86_401)}")
    expect ended.exit_code == 2 and ended.stderr.contains("must be 1 to 86400")
  })
}

test "a turn can last a whole day" with scenarios {
  with_turn_seconds(86_400, () => {
    for name in ["ann", "bob"] { _ = send(name, "join {name}") }
    expect send("ann", "start").ends_with("This turn ends in 1440:00.\n")
  })
}

test "a server exits with 1 if its port is in use" with scenarios {
  with_server(() => {
    _ = send("ann", "join ann")
    expect run_command("--listen 127.0.0.1:8090").exit_code == 1
    expect send("ann", "look").starts_with("In town: ann.")
  })
}

test "a shutdown doesn't wait for an idle player" with scenarios {
  with_server(() => {
    _ = send("ann", "join ann")
    since = checkpoint()
    send_sigterm()
    expect since.exit_codes() == [0]
    expect checkpoint().at - since.at < 1000
    expect receive("ann") == "The server is shutting down.\n"
  })
}
