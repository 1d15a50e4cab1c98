// Nobody sees a player's remodeling before the year ends.
import clock { FakeRandom }
import server/scenarios { close, wait }
import ../main { with_server }
import ../replies { too_late }
import ../wire { receive, send, start_game }

// Runs a server with the same houses and cards each time. In the second year, ann types `secrets`,
// and then all that can happen before a year ends does. Returns what everyone but her was sent.
fn overheard(secrets: [Str]) -> List<Text> {
  var heard = List<Text>()
  with Random = FakeRandom {} {
    with_server(() => {
      others = ["bob", "cat", "dan", "neighbor", "stranger"]
      _ = send("neighbor", "join eve bath")
      rejoins = start_game(["ann", "bob", "cat", "dan"])
      _ = send("ann", "levy 1 3 7\nbrick n1\nopen n1")
      for name in ["ann", "bob", "cat", "dan"] { _ = send(name, "done") }
      expect send("bob", "levy 1 3 7").contains("year 2 of 8: bob's tax")

      questions =
        "look\nhouse\nhouse ann\nbill\nbill ann\nscores\npay\ntry 1 3 7\nlevy 1 3 7\nstart"
      for secret in secrets {
        _ = send("ann", secret)
        for name in others { heard.push(send(name, questions)) }
      }

      heard.push(send("bob", "brick n1\nopen n1\nmerge n1 n2\nundo\nundo\nundo"))
      heard.push(send("cat", "done"))
      close("ann")
      expect send("ann2", rejoins[0]).contains("(0 of 5 jobs)")
        == secrets.all(line => line == "help")
      close("bob")
      heard.push(send("bob", rejoins[1]))
      expect send("ann2", "done").contains("ann is done.")
      heard.push(send("stranger", "join ann"))
      wait(270s)
      for name in others { heard.push(send(name, questions)) }
    })
  }

  heard
}

// In 1696 ann types `orders`, and then her time runs out. Returns wren's line in the bills.
fn wrens_jobs(level: Str, orders: Str) -> Text {
  var jobs = ""
  with Random = FakeRandom {} {
    with_server(() => {
      _ = send("ann", "join ann\ninvite {level}\nstart")
      dealt = send("ann", "house wren")
      expect send("ann", "levy 1 3 7").ends_with("wren is done. Waiting for ann.\n")
      _ = send("ann", orders)
      expect send("ann", "house wren") == dealt
      expect send("ann", "bill wren") == "! No bills have been sent yet.\n"

      wait(301s)
      heard = receive("ann")
      expect heard.contains("== 1697, year 2 of 6: wren's tax ==")
      wait(1s)
      expect send("ann", "done") == too_late
      jobs = heard.lines().first_where(line => line.starts_with("wren: ")) else panic("{heard}")
    })
  }

  jobs
}

test "nobody hears of another player's remodeling, however they ask" with scenarios {
  with_server(() => {
    start_game(["ann", "bob"])
    _ = send("ann", "levy 1 3 7")
    _ = receive("bob")
    questions = "look\nhouse ann\nbill ann\nbill\nscores\npay"
    before = send("bob", questions)
    expect send("ann", "brick n1\nopen n1").contains("Ordered: ")
    expect send("bob", questions) == before
  })
}

test "nothing that others are sent depends on a draft, until the year ends" with scenarios {
  secrets = [
    "brick n1\nopen n1",
    "open s1\nopen s2\nmerge s1 s2",
    "undo",
    "brick e1 e2 e3 e4 e5 e6",
    "bill\nhouse\nlook\npay",
  ]
  heard = overheard(secrets)
  expect heard == overheard(secrets.map(_ => "help"[..]))
  expect heard.any(text => text.contains("30 seconds left."))
}

test "a computer player's jobs are secret, and are the same whatever a person orders"
    with scenarios {
  level = each("easy", "hard")
  jobs = wrens_jobs(level, "look")
  expect jobs != "wren: no work."
  expect wrens_jobs(level, "brick n1\nopen n1\nopen s1\nbrick s1\nundo") == jobs
}
