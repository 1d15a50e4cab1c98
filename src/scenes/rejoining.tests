// Keys, and taking a seat back with `rejoin`.
import tasks
import server/scenarios { close, wait, write_bytes }
import ../main { with_server }
import ../wire { receive, rejoin_line, send, start_game }

test "a key is long, new each time, and told only to its owner" with scenarios {
  with_server(() => {
    _ = send("bob", "join bob")
    first = rejoin_line(send("ann", "join ann"))
    close("ann")
    second = rejoin_line(send("ann", "join ann"))
    expect first != second and second.size == "rejoin london ".size + 32
    _ = send("ann", "start")
    _ = send("ann2", second)
    expect not send("bob", "look\nhouse ann\nscores").contains(second.last_bytes(32))
  })
}

test "a player who is cut off comes back to the same draft" with scenarios {
  with_server(() => {
    rejoin = start_game(["ann", "bob"])[0]
    _ = send("ann", "levy 1 3 7\nbrick n1\nopen n1")
    bill = send("ann", "bill")
    close("ann")
    wait(3s)
    expect send("ann2", rejoin).contains("open n1 (")
    expect send("ann2", "bill") == bill
    expect receive("bob").ends_with("ann has gone away.\nann is back.\n")

    wait(3m)
    expect receive("bob") == ""
  })
}

test "a seat can be taken back before a game, even with the line in capitals" with scenarios {
  with_server(() => {
    rejoin = rejoin_line(send("ann", "join ann bath"))
    _ = send("bob", "join bob bath")
    for name in ["ann", "ann2"] { _ = receive(name) }

    expect send("ann2", rejoin.upper_ascii())
      == "ann is back.\nIn town: ann, bob. Say `start` to play.\n"
    goodbye = write_bytes("ann", "", 1s)
    expect goodbye.bytes() == "You've rejoined from somewhere else. Goodbye.\n"
    expect goodbye.is_closed()
    expect receive("bob") == "ann is back.\n"
  })
}

test "a wrong key takes no seat, and closes the connection" with scenarios {
  with_server(() => {
    rejoin = start_game(["ann", "bob"])[0]
    guess = each("rejoin london ann", rejoin.replace("london", "bath"), rejoin[..rejoin.size - 1])
    reply = write_bytes("eve", "{guess}\n", 1s)
    expect reply.bytes().ends_with("! No seat has that key. Goodbye.\n") and reply.is_closed()
    expect send("bob", rejoin) == "! You're already in a town.\n"
    expect receive("ann") == ""
  })
}

test "when several connections claim a seat at once, just one keeps it" with scenarios {
  with_server(() => {
    rejoin = start_game(["ann", "bob"])[0]
    heard = simulate(only: [], () => tasks.map_index(3, i => send("ann{i}", rejoin)))
    expect heard.count(text => text.ends_with("somewhere else. Goodbye.\n")) == 2
    expect receive("ann") == "You've rejoined from somewhere else. Goodbye.\n"
    expect receive("bob") == "ann is back.\n".repeat(3)
  })
}
