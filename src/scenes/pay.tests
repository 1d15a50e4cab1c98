// What `pay` and `try` show of the assessor's pay.
import clock { FakeRandom }
import server/scenarios
import ../main { with_server }
import ../replies { not_started }
import ../wire { play_to_last_turn, receive, send, start_game }

const not_levied = "! Wait until the tax is levied.\n"
const caveat = "This leaves out your neighbors' jobs, which are secret.\n"

const figures_with_no_jobs = """
  The town would pay 76 in tax, and its houses average 60 daylight.
  As assessor, ann would get 50%: 38.

  """

const pay_with_no_jobs = figures_with_no_jobs + caveat

// Deals ann and bob houses with 9 and 10 openings outside the north wall. Her cards 1, 4 and 7
// count every opening, charge 4 on each and exempt that wall.
fn with_known_game(scenario: fn()) {
  with Random = FakeRandom { seed: 1869 } {
    with_server(() => {
      start_game(["ann", "bob"])
      scenario()
    })
  }
}

// Sends a line, and skips all that ann and bob hear of it.
fn move(name: Str, line: Str) {
  expect not send(name, line).contains("! ")
  for each in ["ann", "bob"] { _ = receive(each) }
}

test "`try` lists the bills, and ends with what the assessor would be paid" with scenarios {
  with_known_game(() => {
    expect send("ann", "try 1 4 7") == """
        counting   Every opening is a window, merged or not.
        bracket    A house with 1 or more taxed windows pays 4 on each.
        exemption  Windows wholly in the north wall are exempt.
      If nobody remodeled, that would raise:
        ann: 9 taxed windows at 4                                  36
        bob: 10 taxed windows at 4                                 40
      {figures_with_no_jobs}
      """
  })
}

test "`pay` is in the help, and needs a town and a game that's going on" with scenarios {
  with_server(() => {
    expect send("ann", "help").contains("\npay ")
    expect send("ann", "pay") == "! First say `join NAME`.\n"
    _ = send("ann", "join ann")
    expect send("ann", "pay") == not_started
    _ = send("bob", "join bob\nstart")
    play_to_last_turn(["ann", "bob"])
    for name in ["ann", "bob"] { move(name, "done") }
    expect send("ann", "pay") == not_started
  })
}

test "`pay` waits for the levy, and then answers just the player who asks" with scenarios {
  with_known_game(() => {
    (asker, other) = each(("ann", "bob"), ("bob", "ann"))
    expect send(asker, "pay") == not_levied
    move("ann", "levy 1 4 7")
    expect send(asker, "pay") == pay_with_no_jobs
    expect receive(other) == ""
  })
}

test "a job shows in `pay` as soon as it's ordered or undone" with scenarios {
  with_known_game(() => {
    move("ann", "levy 1 4 7")
    expect send("bob", "brick e1 e6").contains("Daylight 51 - tax 32 ")
    expect send("bob", "pay") == """
      The town would pay 68 in tax, and its houses average 55 daylight.
      As assessor, ann would get only 40%: 27.
      {caveat}
      """
    move("bob", "undo\nundo")
    expect send("bob", "pay") == pay_with_no_jobs
  })
}

test "`pay` works after `done`, and matches the accounts if nobody else remodels" with scenarios {
  with_known_game(() => {
    move("ann", "levy 1 4 7")
    expect send("ann", "open s1").contains("Daylight 67 - tax 40 ")
    expected = """
      The town would pay 80 in tax, and its houses average 63 daylight.
      As assessor, ann would get 50%: 40.
      {caveat}
      """
    expect send("ann", "pay") == expected
    move("ann", "done")
    expect send("ann", "pay") == expected
    expect send("bob", "done").contains("""
      The town paid 80 in tax, and its houses average 63 daylight.
      As assessor, ann gets 50%: 40.
      """)
    for name in ["bob", "ann"] { expect send(name, "pay").ends_with(not_levied) }
  })
}

test "`pay` leaves out a neighbor's jobs, even once they're done" with scenarios {
  with_known_game(() => {
    move("ann", "levy 1 4 7")
    for line in ["brick e1 e6", "done"] {
      move("bob", line)
      expect send("ann", "pay") == pay_with_no_jobs
    }

    expect send("ann", "done").contains("As assessor, ann gets only 40%: 27.")
  })
}

test "`pay` leaves out a computer player's jobs" with scenarios {
  with Random = FakeRandom {} {
    with_server(() => {
      _ = send("ann", "join ann\ninvite {each("easy", "hard")}\nstart")
      forecast = send("ann", "try 1 3 7")
      expect send("ann", "levy 1 3 7").ends_with("wren is done. Waiting for ann.\n")
      reply = send("ann", "pay")
      figures = reply.strip_suffix(caveat) else panic("no caveat in: {reply}")
      expect figures.starts_with("The town would pay ") and forecast.ends_with(figures)
      expect not send("ann", "done").contains("wren: no work.")
    })
  }
}

test "`pay` goes by earlier years' remodeling, and a dark town pays nothing" with scenarios {
  with_known_game(() => {
    move("ann", "levy 1 4 7")
    expect send("ann", "brick e1 e3 e4 e5 s4").contains("Daylight 30 ")
    expect send("bob", "brick e1 e2 e6 w4").contains("Daylight 41 ")
    for assessor in ["bob", "ann", "bob"] {
      for name in ["ann", "bob"] { move(name, "done") }
      move(assessor, "levy 1 3 7")
    }

    (name, tax) = each(("ann", 8), ("bob", 12))
    situation = send(name, "look")
    expect situation.contains("== 1699, ") and situation.contains(" - tax {tax} (")
    expect send(name, "pay") == """
      The town would pay 20 in tax, and its houses average 35 daylight.
      As assessor, bob would get only 0%: 0.
      {caveat}
      """
  })
}
