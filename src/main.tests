// These tests run the real main on a simulated network and clock.
import clock { FakeRandom }
import tasks
import server/scenarios { checkpoint, close, send_sigterm, wait, write_bytes }
import ./audit { audit_game }
import ./replies { invite_hint, no_seat, too_late }
import ./wire { final_scores, receive, rejoin_line, send, start_game }

pub fn with_server(scenario: fn()) {
  scenarios.run(main, settings: ["--listen", "127.0.0.1:8090"], scenario)
}

pub fn with_turn_seconds(seconds: Int, scenario: fn()) {
  settings: List<Text> = ["--listen", "127.0.0.1:8090", "--turn-seconds", "{seconds}"]
  scenarios.run(main, settings: settings, scenario)
}

test "players in a town see each other come and go, and other towns don't" with scenarios {
  with_server(() => {
    expect receive("ann").starts_with("THE WINDOW TAX\n")
    expect send("ann", "join Ann\r")
      .contains("ann moves to london. In town: ann. Waiting for company.\n")
    expect send("cat", "join cat bath")
      .contains("cat moves to bath. In town: cat. Waiting for company.\n")
    _ = send("bob", "join bob")
    expect receive("ann") == "bob moves to london. In town: ann, bob. Say `start` to play.\n"
    close("bob")
    expect receive("ann") == "bob leaves. In town: ann. Waiting for company.\n{invite_hint}"
    expect receive("cat") == ""
  })
}

test "a mistake is explained, and the connection stays open until `quit`" with scenarios {
  with_server(() => {
    _ = send("ann", "join ann")
    expect send("ann", "dance").starts_with("! That isn't a command.")
    expect send("ann", "join ann bath") == "! You're already in a town.\n"
    expect send("ann", "") == ""

    reply = write_bytes("ann", "quit\n", 1s)
    expect reply.bytes() == "Goodbye.\n" and reply.is_closed()
  })
}

test "a line that's too long closes the connection" with scenarios {
  with_server(() => {
    _ = receive("ann")
    expect send("ann", "x".repeat(300)) == "That line is too long. Goodbye.\n"
  })
}

test "of those who join at once, one gets each name and six get seats" with scenarios {
  with_server(() => {
    simulate(only: [], () => {
      twins = tasks.map_index(3, i => send("twin{i}", "join ann"))
      expect twins.count(reply => reply.contains("! That name is taken.")) == 2
      crowd = tasks.map_index(7, i => send("guest{i}", "join guest{i}"))
      expect crowd.count(reply => reply.contains("! That town is full.")) == 2
    })
  })
}

test "when many send lines at once, each gets every reply, in order" with scenarios {
  with_server(() => {
    lines = List.filled_by(30, index => "dismiss n{index}")
    replies = List.filled_by(30, index => "! No computer player here is called n{index}.\n")
    heard = tasks.map_index(100, i => send("v{i}", "join ann town{i}\n{lines.join("\n")}"))
    expect heard.all(text => text.ends_with(invite_hint + replies.join("")))
  })
}

test "a silent stranger is dropped, but a player may wait for friends" with scenarios {
  with_server(() => {
    _ = receive("stranger")
    _ = send("ann", "join ann")
    wait(11m)
    expect receive("stranger") == "You've been quiet for too long. Goodbye.\n"
    expect send("bob", "join bob").contains("In town: ann, bob.")
  })
}

test "a shutdown doesn't wait for an idle player" with scenarios {
  with_server(() => {
    _ = send("ann", "join ann")
    since = checkpoint()
    send_sigterm()
    expect since.exit_codes() == [0]
    expect checkpoint().at - since.at < 1000
    expect receive("ann") == "The server is shutting down.\n"
  })
}

test "two players play six years, and then can play again" with scenarios {
  with_server(() => {
    start_game(["ann", "bob"])
    expect send("cat", "join cat").contains("! That town is in a game.")
    expect send("bob", "start") == "! The game has already started.\n"
    for year in 1696..=1701 {
      (assessor, other) = if year % 2 == 0 { ("ann", "bob") } else { ("bob", "ann") }
      expect send(other, "levy 1 3 7").ends_with("! You aren't this year's assessor.\n")
      expect send(assessor, "levy 1 3 7").contains("of 6: {assessor}'s tax ==")
      expect send(other, "done").ends_with("{other} is done. Waiting for {assessor}.\n")
      expect send(assessor, "done").contains("== The bills for {year} ==")
    }

    expect receive("ann").contains("The tax is repealed")
    expect send("ann", "start").contains("== 1696, year 1 of 6")
  })
}

test "every printed figure is what a player would work out from the cards and plans"
    with scenarios {
  var played = Set<Text>()
  for seed, (players, years) in [(2, 6), (3, 6), (4, 8), (5, 5), (6, 6)] {
    with Random = FakeRandom { seed: u64(seed + 1) } {
      with_server(() => {
        names: [Str; 6] = ["ann", "bob", "cat", "dan", "eve", "fay"]
        played.extend(audit_game(names[..players], years, seed))
      })
    }
  }

  expect played.size == 5 + 12 + 8  // Every counting card, bracket and exemption came up.
}

test "a game needs a town, company and a start" with scenarios {
  with_server(() => {
    expect send("ann", "start").ends_with("! First say `join NAME`.\n")
    _ = send("ann", "join ann")
    expect send("ann", "start") == "! A game needs at least two players.\n"
    expect send("ann", each("done", "house")).starts_with("! The game hasn't started.")
  })
}

test "when all are done at once, the year ends once" with scenarios {
  with_server(() => {
    names = ["ann", "bob", "cat"]
    start_game(names)
    _ = send("ann", "levy 1 3 7")
    heard =
      simulate(only: [], () => tasks.map(names, name => send(name, "done\ndone") + receive(name)))
    expect heard.all(text => text.count("== The bills") == 1 and text.contains("year 2 of 6"))
  })
}

test "a silent assessor levies the first cards, and unfinished remodeling is built" with scenarios {
  with_server(() => {
    start_game(["ann", "bob"])
    wait(4m)
    expect receive("bob") == ""
    wait(35s)
    expect receive("bob") == "30 seconds left. Waiting for ann.\n"
    wait(30s)
    heard = receive("bob")
    expect heard.starts_with("The town can't wait any longer for ann.\n")
    expect heard.contains("ann's tax ==") and heard.ends_with("This turn ends in 5:00.\n")

    _ = send("bob", "brick n1\nopen n1")
    wait(5m)
    review = receive("ann")
    expect review.contains("open n1.\n") and review.contains("bob is writing the tax")
  })
}

test "a game ends even if nobody plays" with scenarios {
  with_server(() => {
    start_game(["ann", "bob"])
    for _ in 0..61 { wait(1m) }  // In one long wait, the clock would jump past the deadlines.
    expect receive("ann").ends_with("In town: ann, bob. Say `start` to play.\n")
  })
}

test "the game waits two minutes for a player who has left, and then not at all" with scenarios {
  with_server(() => {
    start_game(["ann", "bob"])
    close("ann")
    wait(115s)
    expect receive("bob") == "ann has gone away.\n"
    wait(10s)
    expect receive("bob").contains("ann's tax ==")
    for year in 1696..=1701 {
      if year % 2 == 1 { _ = send("bob", "levy 1 3 7") }
      wait(1s)
      expect send("bob", "done").contains("== The bills for {year} ==")
    }

    expect send("bob", "look") == "In town: bob. Waiting for company.\n{invite_hint}"
  })
}

test "a town that everyone has left is closed" with scenarios {
  with_server(() => {
    start_game(["ann", "bob"])
    close("ann")
    close("bob")
    expect send("cat", "join cat").contains("! That town is in a game.")
    wait(125s)
    expect send("cat", "join cat").contains("In town: cat.")
  })
}

type Ploy = rejoin | leave_and_rejoin | ask | order_and_undo | talk_nonsense

test "a turn ends on time, whatever the player who holds it up does" with scenarios {
  with_server(() => {
    rejoin = start_game(["ann", "bob"])[0]
    ploy = each(Ploy.all)
    var ann = "ann"
    for next_turn in ["ann's tax ==", "you are the assessor =="] {
      began = checkpoint().at
      for round in 0..4 {
        wait(70s)
        match ploy {
          :rejoin | :leave_and_rejoin => {
            if ploy is :leave_and_rejoin { close(ann) }
            ann = "ann{began}-{round}"
            expect send(ann, rejoin).contains("ann is back.")
          }
          :ask => _ = send(ann, "look\ntry 1 3 7\nbill\npay")
          :order_and_undo => _ = send(ann, "brick n1\nopen n1\nundo")
          :talk_nonsense => _ = send(ann, "levy 1\nstart\ndance")
        }
      }

      wait(Duration.from_ms(began + 298_000 - checkpoint().at))
      expect not receive("bob").contains(next_turn)
      wait(3s)
      expect receive("bob").contains(next_turn)
    }
  })
}

test "a player who stops reading is dropped after a minute, and the game goes on" with scenarios {
  with_server(() => {
    start_game(["ann", "bob"])
    _ = write_bytes("ann", "house\n".repeat(200), 0s)
    expect send("bob", "scores").contains("daylight")
    wait(175s)
    expect receive("bob") == "ann has gone away.\n"
    wait(10s)
    expect receive("bob").contains("ann's tax ==")
  })
}

test "every town keeps the time that `--turn-seconds` sets" with scenarios {
  with_turn_seconds(20, () => {
    for seat in 0..6 { _ = send("big{seat}", "join p{seat} york") }
    for seat in 0..2 { _ = send("small{seat}", "join p{seat} bath") }
    for name in ["big1", "small1"] {
      expect send(name, "start").ends_with("This turn ends in 0:20.\n")
    }

    wait(18s)
    expect receive("big1") == "" and receive("small1") == ""
    wait(3s)
    expect receive("big1").contains("p0's tax ==") and receive("small1").contains("p0's tax ==")
  })
}

test "a stranger can read the commands and the rules" with scenarios {
  with_server(() => {
    expect send("ann", "help").ends_with("rules, help, quit\n")
    expect send("ann", "rules").contains("1 to brick up a bay, 3 to open one, and 2 to")
  })
}

// In 1696 bob says `done`, and ann's time runs out. Returns within two seconds of that.
fn let_ann_run_out_of_time() {
  start_game(["ann", "bob"])
  _ = send("ann", "levy 1 3 7")
  _ = send("bob", "done")
  wait(301s)
  for name in ["ann", "bob"] {
    expect receive(name).contains("can't wait any longer for ann.")
  }
}

test "a `done` that comes just too late doesn't give up the next year" with scenarios {
  with_server(() => {
    let_ann_run_out_of_time()
    _ = send("bob", "levy 1 3 7")
    wait(2s)
    _ = receive("ann")
    expect send("ann", "done") == too_late
    expect receive("bob") == ""
    expect send("ann", "open n1\nbrick n1").contains("brick n1 (")
    expect send("ann", "done") == "ann is done. Waiting for bob.\n"
    expect send("bob", "done").contains("== The bills for 1697 ==")
  })
}

test "a `done` that comes eleven seconds late is for the next year" with scenarios {
  with_server(() => {
    let_ann_run_out_of_time()
    _ = send("bob", "levy 1 3 7")
    wait(10s)
    expect send("ann", "done").ends_with("ann is done. Waiting for bob.\n")
  })
}

test "a late `done` is refused in the same words before the next tax is levied" with scenarios {
  with_server(() => {
    let_ann_run_out_of_time()
    expect send("ann", "done\ndone") == "{too_late}! Wait until the tax is levied.\n"
  })
}

test "someone who is alone is told about `invite`, and can invite and dismiss" with scenarios {
  with_server(() => {
    expect send("ann", "join ann bath").ends_with(invite_hint)
    expect send("ann", "invite hard")
      == "wren (hard) moves to bath. In town: ann, wren (hard). Say `start` to play.\n"
    expect send("bob", "join bob bath").contains("In town: ann, wren (hard), bob.")
    expect send("bob", "invite").starts_with("hooke (easy) moves to bath.")
    _ = receive("ann")

    news = "wren leaves. In town: ann, bob, hooke (easy). Say `start` to play.\n"
    expect send("bob", "dismiss wren") == news and receive("ann") == news
    expect send("ann", "invite").contains("In town: ann, bob, hooke (easy), wren (easy).")
    help = send("ann", "help")
    expect help.contains("invite [easy|hard]") and help.contains("dismiss NAME")
  })
}

test "a computer player's name is its own, and it comes and goes only between games"
    with scenarios {
  with_server(() => {
    _ = send("wren", "join wren")
    expect send("wren", "invite").starts_with("hooke (easy) moves to london.")
    expect send("wren", "invite clever") == "! Say `invite easy` or `invite hard`.\n"
    for name in ["wren", "swift"] {
      expect send("wren", "dismiss {name}") == "! No computer player here is called {name}.\n"
    }

    expect send("other", "join hooke").ends_with("! That name is taken.\n")
    _ = send("wren", "start")
    expect send("wren", "invite\ndismiss hooke") == "! The game has already started.\n".repeat(2)
  })
}

test "a person who joins a full town takes the last computer player's place" with scenarios {
  with_server(() => {
    _ = send("ann", "join ann\n{"invite\n".repeat(5)}")
    expect send("ann", "invite") == "! That town is full.\n"
    expect send("other", "join {each("ann", "locke")}").ends_with("! That name is taken.\n")
    four = "In town: ann, wren (easy), hooke (easy), pepys (easy), defoe (easy)"
    expect send("ann", "look") == "{four}, locke (easy). Say `start` to play.\n"

    news = "locke leaves. {four}. Say `start` to play.\n"
      + "bob moves to london. {four}, bob. Say `start` to play.\n"
    expect send("bob", "join bob").ends_with(news) and receive("ann") == news
  })
}

test "when people join and invite at once, there are six seats, and people get them"
    with scenarios {
  with_server(() => {
    simulate(only: [], () => {
      _ = tasks.map_index(4, i => send("guest{i}", "join guest{i}\ninvite\ninvite hard"))
      _ = receive("guest0")
      roll = send("guest0", "look")
      expect roll.count("guest") == 4 and roll.count("(") == 2
    })
  })
}

test "computer players leave with the last person" with scenarios {
  with_server(() => {
    _ = send("ann", "join ann bath\ninvite")
    _ = send("bob", "join bob bath")
    _ = send("ann", "quit")
    expect receive("bob") == "ann leaves. In town: wren (easy), bob. Say `start` to play.\n"
    _ = send("bob", "quit")
    expect send("ann2", "join ann bath").contains("In town: ann. Waiting for company.")
  })
}

test "one person plays a whole game against a computer player, which stays in the result"
    with scenarios {
  with_server(() => {
    _ = send("ann", "join ann bath\ninvite hard")
    var heard = send("ann", "start")
    for year in 1696..=1701 {
      if year % 2 == 0 { heard = send("ann", "levy 1 3 7") }
      expect heard.contains(
        "{year - 1695} of 6: {if year % 2 == 0 { "ann" } else { "wren" }}'s tax =="
      )
      expect heard.ends_with("wren is done. Waiting for ann.\n")
      heard = send("ann", "done")
      expect heard.contains("== The bills for {year} ==") and not heard.contains("can't wait")
    }

    expect heard.contains("wren wins!")
    expect heard.ends_with("In town: ann, wren (hard). Say `start` to play.\n")
    questions = "scores\nbill wren\nhouse wren"
    answers = send("ann", questions)
    expect answers.starts_with("{final_scores(heard, 1701)}wren's bill for 1701:\n")
    expect answers.contains("wren's house, with")
    expect send("ann", "dismiss wren").starts_with("wren leaves.")
    expect send("ann", questions) == answers
    expect send("ann", "start") == "! A game needs at least two players.\n"
  })
}

test "a computer player that arrived first levies as soon as the game starts" with scenarios {
  with_server(() => {
    _ = send("ann", "join ann\ninvite")
    _ = send("bob", "join bob")
    close("ann")
    heard = send("bob", "start")
    expect heard.contains("wren's tax ==") and heard.ends_with("wren is done. Waiting for bob.\n")
  })
}

test "a game against a computer player waits two minutes for its one person" with scenarios {
  with_server(() => {
    rejoin = rejoin_line(send("ann", "join ann bath\ninvite\nstart\nlevy 1 3 7\ndone"))
    _ = send("ann", "open n1\nbrick n1")
    close("ann")
    if each(false, true) {
      wait(1m)
      heard = send("ann2", rejoin)
      expect heard.contains("== 1697, year 2 of 6") and heard.contains("brick n1 (")
    } else {
      wait(3m)
      expect send("ann2", rejoin).ends_with(no_seat)
      expect send("ann3", "join ann bath").contains("In town: ann. Waiting for company.")
    }
  })
}

test "a last year that its one person leaves is finished, and the computer player goes home"
    with scenarios {
  with_server(() => {
    rejoin = rejoin_line(send("ann", "join ann bath\ninvite hard\nstart"))
    for _ in 0..2 { _ = send("ann", "levy 1 3 7\ndone\ndone") }
    expect send("ann", "levy 1 3 7\ndone").contains("year 6 of 6: wren's tax")
    close("ann")
    wait(125s)
    expect send("ann2", rejoin).ends_with("wren wins!\n")
    expect send("ann2", "join ann bath").contains("In town: ann. Waiting for company.")
  })
}
