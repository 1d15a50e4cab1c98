// Inviting computer players, and playing against them.
import tasks
import server/scenarios { close, wait }
import ../main { with_server }
import ../replies { invite_hint, no_seat }
import ../wire { final_scores, receive, rejoin_line, send, start_game }

test "someone who is alone is told about `invite`, and can invite and dismiss" with scenarios {
  with_server(() => {
    expect send("ann", "join ann bath").ends_with(invite_hint)
    expect send("ann", "invite hard")
      == "wren (hard) moves to bath. In town: ann, wren (hard). Say `start` to play.\n"
    expect send("bob", "join bob bath").contains("In town: ann, wren (hard), bob.")
    expect send("bob", "invite").starts_with("hooke (easy) moves to bath.")
    _ = receive("ann")

    news = "wren leaves. In town: ann, bob, hooke (easy). Say `start` to play.\n"
    expect send("bob", "dismiss wren") == news and receive("ann") == news
    expect send("ann", "invite").contains("In town: ann, bob, hooke (easy), wren (easy).")
    help = send("ann", "help")
    expect help.contains("invite [easy|hard]") and help.contains("dismiss NAME")
  })
}

test "a computer player's name is its own, and it comes and goes only between games"
    with scenarios {
  with_server(() => {
    _ = send("wren", "join wren")
    expect send("wren", "invite").starts_with("hooke (easy) moves to london.")
    expect send("wren", "invite clever") == "! Say `invite easy` or `invite hard`.\n"
    for name in ["wren", "swift"] {
      expect send("wren", "dismiss {name}") == "! No computer player here is called {name}.\n"
    }

    expect send("other", "join hooke").ends_with("! That name is taken.\n")
    _ = send("wren", "start")
    expect send("wren", "invite\ndismiss hooke") == "! The game has already started.\n".repeat(2)
  })
}

test "during a game, a level or a name that can't be read is refused as a mistake" with scenarios {
  with_server(() => {
    start_game(["ann", "bob"])
    expect send("ann", "invite clever") == "! Say `invite easy` or `invite hard`.\n"
    expect send("ann", "dismiss wren!") == "! A name is up to 12 letters and digits.\n"
    expect send("ann", "invite hard") == "! The game has already started.\n"
    expect receive("bob") == ""
  })
}

test "a person who joins a full town takes the last computer player's place" with scenarios {
  with_server(() => {
    _ = send("ann", "join ann\n{"invite\n".repeat(5)}")
    expect send("ann", "invite") == "! That town is full.\n"
    expect send("other", "join {each("ann", "locke")}").ends_with("! That name is taken.\n")
    four = "In town: ann, wren (easy), hooke (easy), pepys (easy), defoe (easy)"
    expect send("ann", "look") == "{four}, locke (easy). Say `start` to play.\n"

    news = "locke leaves. {four}. Say `start` to play.\n"
      + "bob moves to london. {four}, bob. Say `start` to play.\n"
    expect send("bob", "join bob").ends_with(news) and receive("ann") == news
  })
}

test "when people join and invite at once, there are six seats, and people get them"
    with scenarios {
  with_server(() => {
    simulate(only: [], () => {
      _ = tasks.map_index(4, i => send("guest{i}", "join guest{i}\ninvite\ninvite hard"))
      _ = receive("guest0")
      roll = send("guest0", "look")
      expect roll.count("guest") == 4 and roll.count("(") == 2
    })
  })
}

test "computer players leave with the last person" with scenarios {
  with_server(() => {
    _ = send("ann", "join ann bath\ninvite")
    _ = send("bob", "join bob bath")
    _ = send("ann", "quit")
    expect receive("bob") == "ann leaves. In town: wren (easy), bob. Say `start` to play.\n"
    _ = send("bob", "quit")
    expect send("ann2", "join ann bath").contains("In town: ann. Waiting for company.")
  })
}

test "one person plays a whole game against a computer player, which stays in the result"
    with scenarios {
  with_server(() => {
    _ = send("ann", "join ann bath\ninvite hard")
    var heard = send("ann", "start")
    for year in 1696..=1701 {
      if year % 2 == 0 { heard = send("ann", "levy 1 3 7") }
      expect heard.contains(
        "{year - 1695} of 6: {if year % 2 == 0 { "ann" } else { "wren" }}'s tax =="
      )
      expect heard.ends_with("wren is done. Waiting for ann.\n")
      heard = send("ann", "done")
      expect heard.contains("== The bills for {year} ==") and not heard.contains("can't wait")
    }

    expect heard.contains("wren wins!")
    expect heard.ends_with("In town: ann, wren (hard). Say `start` to play.\n")
    questions = "scores\nbill wren\nhouse wren"
    answers = send("ann", questions)
    expect answers.starts_with("{final_scores(heard, 1701)}wren's bill for 1701:\n")
    expect answers.contains("wren's house, with")
    expect send("ann", "dismiss wren").starts_with("wren leaves.")
    expect send("ann", questions) == answers
    expect send("ann", "start") == "! A game needs at least two players.\n"
  })
}

test "a computer player that arrived first levies as soon as the game starts" with scenarios {
  with_server(() => {
    _ = send("ann", "join ann\ninvite")
    _ = send("bob", "join bob")
    close("ann")
    heard = send("bob", "start")
    expect heard.contains("wren's tax ==") and heard.ends_with("wren is done. Waiting for bob.\n")
  })
}

test "a game against a computer player waits two minutes for its one person" with scenarios {
  with_server(() => {
    rejoin = rejoin_line(send("ann", "join ann bath\ninvite\nstart\nlevy 1 3 7\ndone"))
    _ = send("ann", "open n1\nbrick n1")
    close("ann")
    if each(false, true) {
      wait(1m)
      heard = send("ann2", rejoin)
      expect heard.contains("== 1697, year 2 of 6") and heard.contains("brick n1 (")
    } else {
      wait(3m)
      expect send("ann2", rejoin).ends_with(no_seat)
      expect send("ann3", "join ann bath").contains("In town: ann. Waiting for company.")
    }
  })
}

test "a last year that its one person leaves is finished, and the computer player goes home"
    with scenarios {
  with_server(() => {
    rejoin = rejoin_line(send("ann", "join ann bath\ninvite hard\nstart"))
    for _ in 0..2 { _ = send("ann", "levy 1 3 7\ndone\ndone") }
    expect send("ann", "levy 1 3 7\ndone").contains("year 6 of 6: wren's tax")
    close("ann")
    wait(125s)
    expect send("ann2", rejoin).ends_with("wren wins!\n")
    expect send("ann2", "join ann bath").contains("In town: ann. Waiting for company.")
  })
}
