// These tests run the real main on a simulated network and clock.
import tasks
import server/scenarios { checkpoint, close, send_sigterm, wait, write_bytes }

fn with_server(scenario: fn()) {
  scenarios.run(main, settings: ["--listen", "127.0.0.1:8090"], scenario)
}

// Sends a line on the named connection, which stays open, and returns what arrives.
fn send(connection: Str, line: Str) -> Text {
  write_bytes(connection, "{line}\n", 200ms).bytes().utf8_lossy()
}

fn receive(connection: Str) -> Text { write_bytes(connection, "", 200ms).bytes().utf8_lossy() }

test "players in a town see each other come and go, and other towns don't" with scenarios {
  with_server(() => {
    expect receive("ann").starts_with("THE WINDOW TAX\n")
    expect send("ann", "join Ann\r").contains("ann moves to london. In town: ann.\n")
    expect send("cat", "join cat bath").contains("cat moves to bath. In town: cat.\n")
    _ = send("bob", "join bob")
    expect receive("ann") == "bob moves to london. In town: ann, bob.\n"
    close("bob")
    expect receive("ann") == "bob leaves. In town: ann.\n"
    expect receive("cat") == ""
  })
}

test "a mistake is explained, and the connection stays open until `quit`" with scenarios {
  with_server(() => {
    _ = send("ann", "join ann")
    expect send("ann", "dance").starts_with("! That isn't a command.")
    expect send("ann", "join ann bath") == "! You're already in a town.\n"
    expect send("ann", "") == ""

    reply = write_bytes("ann", "quit\n", 1s)
    expect reply.bytes() == "Goodbye.\n" and reply.is_closed()
  })
}

test "a line that's too long closes the connection" with scenarios {
  with_server(() => {
    _ = receive("ann")
    expect send("ann", "x".repeat(300)) == "That line is too long. Goodbye.\n"
  })
}

test "of those who join at once, one gets each name and six get seats" with scenarios {
  with_server(() => {
    simulate(only: [], () => {
      twins = tasks.map_index(3, i => send("twin{i}", "join ann"))
      expect twins.count(reply => reply.contains("! That name is taken.")) == 2
      crowd = tasks.map_index(7, i => send("guest{i}", "join guest{i}"))
      expect crowd.count(reply => reply.contains("! That town is full.")) == 2
    })
  })
}

test "a silent stranger is dropped, but a player may wait for friends" with scenarios {
  with_server(() => {
    _ = receive("stranger")
    _ = send("ann", "join ann")
    wait(11m)
    expect receive("stranger") == "You've been quiet for too long. Goodbye.\n"
    expect send("bob", "join bob").contains("In town: ann, bob.")
  })
}

test "a shutdown doesn't wait for an idle player" with scenarios {
  with_server(() => {
    _ = send("ann", "join ann")
    since = checkpoint()
    send_sigterm()
    expect since.exit_codes() == [0]
    expect checkpoint().at - since.at < 1000
    expect receive("ann") == "The server is shutting down.\n"
  })
}
