// Turns end on time, whoever is silent, gone or late.
import server/scenarios { checkpoint, close, wait, write_bytes }
import ../main { with_server, with_turn_seconds }
import ../replies { invite_hint, too_late }
import ../wire { receive, send, start_game }

type Ploy = rejoin | leave_and_rejoin | ask | order_and_undo | talk_nonsense

// In 1696 bob says `done`, and ann's time runs out. Returns within two seconds of that.
fn let_ann_run_out_of_time() {
  start_game(["ann", "bob"])
  _ = send("ann", "levy 1 3 7")
  _ = send("bob", "done")
  wait(301s)
  for name in ["ann", "bob"] {
    expect receive(name).contains("can't wait any longer for ann.")
  }
}

test "a silent assessor levies the first cards, and unfinished remodeling is built" with scenarios {
  with_server(() => {
    start_game(["ann", "bob"])
    wait(4m)
    expect receive("bob") == ""
    wait(35s)
    expect receive("bob") == "30 seconds left. Waiting for ann.\n"
    wait(30s)
    heard = receive("bob")
    expect heard.starts_with("The town can't wait any longer for ann.\n")
    expect heard.contains("ann's tax ==") and heard.ends_with("This turn ends in 5:00.\n")

    _ = send("bob", "brick n1\nopen n1")
    wait(5m)
    review = receive("ann")
    expect review.contains("open n1.\n") and review.contains("bob is writing the tax")
  })
}

test "every town keeps the time that `--turn-seconds` sets" with scenarios {
  with_turn_seconds(20, () => {
    for seat in 0..6 { _ = send("big{seat}", "join p{seat} york") }
    for seat in 0..2 { _ = send("small{seat}", "join p{seat} bath") }
    for name in ["big1", "small1"] {
      expect send(name, "start").ends_with("This turn ends in 0:20.\n")
    }

    wait(18s)
    expect receive("big1") == "" and receive("small1") == ""
    wait(3s)
    expect receive("big1").contains("p0's tax ==") and receive("small1").contains("p0's tax ==")
  })
}

test "a turn of 31 seconds has its reminder almost at once" with scenarios {
  with_turn_seconds(31, () => {
    for name in ["ann", "bob"] { _ = send(name, "join {name}") }
    began = checkpoint().at
    ann_heard = send("ann", "start")
    wait(2s)
    for heard in [ann_heard + receive("ann"), receive("bob")] {
      expect heard.ends_with("This turn ends in 0:31.\n30 seconds left. Waiting for ann.\n")
    }

    expect checkpoint().at - began <= 3000
  })
}

test "a turn of 30 seconds has no reminder" with scenarios {
  with_turn_seconds(30, () => {
    for name in ["ann", "bob"] { _ = send(name, "join {name}") }
    ann_heard = send("ann", "start")
    wait(65s)
    for heard in [ann_heard + receive("ann"), receive("bob")] {
      expect heard.contains("== The bills for 1696 ==") and not heard.contains("seconds left")
    }
  })
}

test "a game ends even if nobody plays" with scenarios {
  with_server(() => {
    start_game(["ann", "bob"])
    for _ in 0..61 { wait(1m) }  // In one long wait, the clock would jump past the deadlines.
    expect receive("ann").ends_with("In town: ann, bob. Say `start` to play.\n")
  })
}

test "a turn ends on time, whatever the player who holds it up does" with scenarios {
  with_server(() => {
    rejoin = start_game(["ann", "bob"])[0]
    ploy = each(Ploy.all)
    var ann = "ann"
    for next_turn in ["ann's tax ==", "you are the assessor =="] {
      began = checkpoint().at
      for round in 0..4 {
        wait(70s)
        match ploy {
          :rejoin | :leave_and_rejoin => {
            if ploy is :leave_and_rejoin { close(ann) }
            ann = "ann{began}-{round}"
            expect send(ann, rejoin).contains("ann is back.")
          }
          :ask => _ = send(ann, "look\ntry 1 3 7\nbill\npay")
          :order_and_undo => _ = send(ann, "brick n1\nopen n1\nundo")
          :talk_nonsense => _ = send(ann, "levy 1\nstart\ndance")
        }
      }

      wait(Duration.from_ms(began + 298_000 - checkpoint().at))
      expect not receive("bob").contains(next_turn)
      wait(3s)
      expect receive("bob").contains(next_turn)
    }
  })
}

test "the game waits two minutes for a player who has left, and then not at all" with scenarios {
  with_server(() => {
    start_game(["ann", "bob"])
    close("ann")
    wait(115s)
    expect receive("bob") == "ann has gone away.\n"
    wait(10s)
    expect receive("bob").contains("ann's tax ==")
    for year in 1696..=1701 {
      if year % 2 == 1 { _ = send("bob", "levy 1 3 7") }
      wait(1s)
      expect send("bob", "done").contains("== The bills for {year} ==")
    }

    expect send("bob", "look") == "In town: bob. Waiting for company.\n{invite_hint}"
  })
}

test "a player who stops reading is dropped after a minute, and the game goes on" with scenarios {
  with_server(() => {
    start_game(["ann", "bob"])
    _ = write_bytes("ann", "house\n".repeat(200), 0s)
    expect send("bob", "scores").contains("daylight")
    wait(175s)
    expect receive("bob") == "ann has gone away.\n"
    wait(10s)
    expect receive("bob").contains("ann's tax ==")
  })
}

test "a town that everyone has left is closed" with scenarios {
  with_server(() => {
    start_game(["ann", "bob"])
    close("ann")
    close("bob")
    expect send("cat", "join cat").contains("! That town is in a game.")
    wait(125s)
    expect send("cat", "join cat").contains("In town: cat.")
  })
}

test "a `done` that comes just too late doesn't give up the next year" with scenarios {
  with_server(() => {
    let_ann_run_out_of_time()
    _ = send("bob", "levy 1 3 7")
    wait(2s)
    _ = receive("ann")
    expect send("ann", "done") == too_late
    expect receive("bob") == ""
    expect send("ann", "open n1\nbrick n1").contains("brick n1 (")
    expect send("ann", "done") == "ann is done. Waiting for bob.\n"
    expect send("bob", "done").contains("== The bills for 1697 ==")
  })
}

test "a `done` that comes eleven seconds late is for the next year" with scenarios {
  with_server(() => {
    let_ann_run_out_of_time()
    _ = send("bob", "levy 1 3 7")
    wait(10s)
    expect send("ann", "done").ends_with("ann is done. Waiting for bob.\n")
  })
}

test "a late `done` is refused in the same words before the next tax is levied" with scenarios {
  with_server(() => {
    let_ann_run_out_of_time()
    expect send("ann", "done\ndone") == "{too_late}! Wait until the tax is levied.\n"
  })
}
