// Joining a town, and playing a game from its start to its end.
import clock { FakeRandom }
import tasks
import server/scenarios { close }
import ../audit { audit_game }
import ../main { with_server }
import ../replies { invite_hint }
import ../wire { receive, send, start_game }

test "players in a town see each other come and go, and other towns don't" with scenarios {
  with_server(() => {
    expect receive("ann").starts_with("THE WINDOW TAX\n")
    expect send("ann", "join Ann\r")
      .contains("ann moves to london. In town: ann. Waiting for company.\n")
    expect send("cat", "join cat bath")
      .contains("cat moves to bath. In town: cat. Waiting for company.\n")
    _ = send("bob", "join bob")
    expect receive("ann") == "bob moves to london. In town: ann, bob. Say `start` to play.\n"
    close("bob")
    expect receive("ann") == "bob leaves. In town: ann. Waiting for company.\n{invite_hint}"
    expect receive("cat") == ""
  })
}

test "of those who join at once, one gets each name and six get seats" with scenarios {
  with_server(() => {
    simulate(only: [], () => {
      twins = tasks.map_index(3, i => send("twin{i}", "join ann"))
      expect twins.count(reply => reply.contains("! That name is taken.")) == 2
      crowd = tasks.map_index(7, i => send("guest{i}", "join guest{i}"))
      expect crowd.count(reply => reply.contains("! That town is full.")) == 2
    })
  })
}

test "a game needs a town, company and a start" with scenarios {
  with_server(() => {
    expect send("ann", "start").ends_with("! First say `join NAME`.\n")
    _ = send("ann", "join ann")
    expect send("ann", "start") == "! A game needs at least two players.\n"
    expect send("ann", each("done", "house")).starts_with("! The game hasn't started.")
  })
}

test "two players play six years, and then can play again" with scenarios {
  with_server(() => {
    start_game(["ann", "bob"])
    expect send("cat", "join cat").contains("! That town is in a game.")
    expect send("bob", "start") == "! The game has already started.\n"
    for year in 1696..=1701 {
      (assessor, other) = if year % 2 == 0 { ("ann", "bob") } else { ("bob", "ann") }
      expect send(other, "levy 1 3 7").ends_with("! You aren't this year's assessor.\n")
      expect send(assessor, "levy 1 3 7").contains("of 6: {assessor}'s tax ==")
      expect send(other, "done").ends_with("{other} is done. Waiting for {assessor}.\n")
      expect send(assessor, "done").contains("== The bills for {year} ==")
    }

    expect receive("ann").contains("The tax is repealed")
    expect send("ann", "start").contains("== 1696, year 1 of 6")
  })
}

test "when all are done at once, the year ends once" with scenarios {
  with_server(() => {
    names = ["ann", "bob", "cat"]
    start_game(names)
    _ = send("ann", "levy 1 3 7")
    heard =
      simulate(only: [], () => tasks.map(names, name => send(name, "done\ndone") + receive(name)))
    expect heard.all(text => text.count("== The bills") == 1 and text.contains("year 2 of 6"))
  })
}

test "every printed figure is what a player would work out from the cards and plans"
    with scenarios {
  var played = Set<Text>()
  for seed, (players, years) in [(2, 6), (3, 6), (4, 8), (5, 5), (6, 6)] {
    with Random = FakeRandom { seed: u64(seed + 1) } {
      with_server(() => {
        names: [Str; 6] = ["ann", "bob", "cat", "dan", "eve", "fay"]
        played.extend(audit_game(names[..players], years, seed))
      })
    }
  }

  expect played.size == 5 + 12 + 8  // Every counting card, bracket and exemption came up.
}
