// Who is shown a finished game's result, and for how long.
import server/scenarios { close, wait, write_bytes }
import ../main { with_server, with_turn_seconds }
import ../replies { abandoned, no_seat, not_started }
import ../wire { final_scores, own_bill, play_to_last_turn, receive, rejoin_line, send, start_game }

// Ann, bob and wren finish a game. Bob leaves, and ann starts another. Returns their `rejoin`
// lines, and the first game's scores and winner.
fn start_second_game() -> (List<Text>, Text) {
  rejoins = ["ann", "bob"].map(name => rejoin_line(send(name, "join {name} bath")))
  _ = send("ann", "invite\nstart")
  var heard = ""
  for year in 0..6 {
    if year % 3 < 2 { _ = send(["ann", "bob"][year % 3], "levy 1 3 7") }
    _ = send("bob", "done")
    heard = send("ann", "done")
  }

  _ = send("bob", "quit")
  expect send("ann", "start").contains("== 1696, year 1 of 6")
  (copy rejoins[..], final_scores(heard, 1701))
}

test "after a game, its players can look back at it, and a newcomer can't" with scenarios {
  with_server(() => {
    start_game(["ann", "bob"], "bath")
    play_to_last_turn(["ann", "bob"])
    _ = send("bob", "brick n1\nopen n1")
    bobs_house = send("bob", "house").replace("Your house", "bob's house")
    _ = send("bob", "done")
    (ann_heard, bob_heard) = (send("ann", "done"), receive("bob"))

    expect send("ann", "scores") == final_scores(ann_heard, 1701)
    expect send("ann", "bill") == "Your bill for 1701:\n{own_bill(ann_heard, 1701)}"
    expect send("ann", "house").starts_with("Your house, with 60 daylight:")
    expect send("ann", each("done", "try 1 3 7")) == not_started
    for (who, line) in [("bob", ""), ("bob", "quit"), ("new", "join bob bath")] {
      expect not send(who, line).contains("! ")
      _ = receive("ann")
      expect send("ann", "bill bob") == "bob's bill for 1701:\n{own_bill(bob_heard, 1701)}"
      expect send("ann", "house bob") == bobs_house
    }

    expect send("new", "scores\nbill\nhouse ann") == not_started.repeat(3)
  })
}

test "a player who misses the end has ten minutes to learn who won" with scenarios {
  with_server(() => {
    rejoins = start_game(["ann", "bob"], "bath")
    play_to_last_turn(["ann", "bob"])
    _ = send("bob", "done")
    close("bob")
    heard = send("ann", "done")
    _ = send("ann", "quit")

    wait(9m)
    _ = receive("bob")
    expect send("bob", rejoins[1]) == final_scores(heard, 1701)
    expect send("bob", "look") == "! First say `join NAME`.\n"
    if each(false, true) {
      expect send("bob", "join bob bath").contains("In town: bob.")
    }

    wait(2m)
    reply = write_bytes("late", "{rejoins[1]}\n", 1s)
    expect reply.bytes().ends_with(no_seat) and reply.is_closed()
  })
}

test "someone who is shown a result is still a stranger, and is dropped if silent" with scenarios {
  with_server(() => {
    rejoins = start_game(["ann", "bob"], "bath")
    play_to_last_turn(["ann", "bob"])
    for name in ["ann", "bob"] { _ = send(name, "done") }
    close("bob")
    expect send("bob", rejoins[1]).contains("The tax is repealed")
    expect send("ann2", rejoins[0]).contains("ann is back.")
    wait(11m)
    expect receive("bob") == "You've been quiet for too long. Goodbye.\n"
    expect send("ann2", "scores").contains("The tax is repealed")
  })
}

test "a key gives its own game's result while the next is played, and nobody is told"
    with scenarios {
  with_server(() => {
    rejoins = start_game(["ann", "bob", "cat"], "bath")
    play_to_last_turn(["ann", "bob", "cat"])
    for name in ["bob", "cat"] { _ = send(name, "done") }
    close("bob")
    heard = send("ann", "done")
    _ = send("ann", "start")
    for name in ["bob", "cat"] { _ = receive(name) }

    expect send("bob", rejoins[1]) == final_scores(heard, 1701)
    expect receive("ann") == "" and receive("cat") == ""
    expect send("ann", "scores").words().list()[4..].join(" ") == "ann 0 0 0 0 cat 0 0 0 0"
    expect send("eve", "rejoin bath {"0".repeat(32)}").ends_with(no_seat)

    for name in ["ann", "cat"] { close(name) }
    wait(3m)
    expect send("bob", rejoins[1]) == final_scores(heard, 1701)
  })
}

test "a game that everyone leaves has a result only if it had reached its last year"
    with scenarios {
  with_server(() => {
    rejoins = start_game(["ann", "bob"], "bath")
    is_last_year = each(false, true)
    if is_last_year { play_to_last_turn(["ann", "bob"]) }
    for name in ["ann", "bob"] { close(name) }
    wait(125s)
    reply = send("bob", rejoins[1])
    expect if is_last_year {
      reply.contains("The tax is repealed")
    } else {
      reply.ends_with(no_seat)
    }
  })
}

test "short turns give a deserted game a result if they reach its last year in two minutes"
    with scenarios {
  // The last year begins after ten turns.
  (seconds, has_result) = each((10, true), (13, false))
  with_turn_seconds(seconds, () => {
    rejoins = start_game(["ann", "bob"], "bath")
    for name in ["ann", "bob"] { close(name) }
    for _ in 0..125 { wait(1s) }
    reply = send("bob", rejoins[1])
    expect if has_result { reply.contains("The tax is repealed") } else { reply.ends_with(no_seat) }
  })
}

test "a key whose last game was abandoned says so, before the earlier game's result"
    with scenarios {
  with_server(() => {
    (rejoins, scores) = start_second_game()
    close("ann")
    wait(3m)
    for name in ["ann2", "bob2"] { _ = receive(name) }
    for _ in 0..2 {
      expect send("ann2", rejoins[0]) == abandoned + scores
      expect send("bob2", rejoins[1]) == scores
      wait(3m)
    }

    wait(1m)
    expect send("ann2", rejoins[0]) == no_seat
    expect send("bob2", rejoins[1]) == no_seat
  })
}

test "a key whose last game was finished without its player gives just that game's result"
    with scenarios {
  with_server(() => {
    (rejoins, first_scores) = start_second_game()
    for _ in 0..2 { _ = send("ann", "levy 1 3 7\ndone\ndone") }
    expect send("ann", "levy 1 3 7\ndone").contains("year 6 of 6")
    close("ann")
    wait(3m)
    _ = receive("ann2")
    reply = send("ann2", rejoins[0])
    expect reply.starts_with(first_scores.cut('\n').0) and reply.contains("The tax is repealed")
    expect not reply.contains("bob")
  })
}
