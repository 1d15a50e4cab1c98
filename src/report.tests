import ./draft { Draft }
import ./samples { bay_called, house_with, sample_plan }
import ./tax { Bracket }

fn sample_tax() -> Tax {
  Tax { counting: :frames, brackets: [Bracket { from: 3, rate: 5 }], exemptions: [:room(:dairy)] }
}

expect cards_of(sample_tax()) == """
    counting   Merged openings are one window.
    bracket    A house with 3 or more taxed windows pays 5 on each.
    exemption  Windows wholly in the dairy are exempt.
  """

test "an exemption frees the windows that its words describe" {
  (card, words, freed) = each(
    (Exemption.room(:dairy), "Windows wholly in the dairy are exempt.", "e1 exempt: dairy 0"),
    (
      Exemption.wall(:west),
      "Windows wholly in the west wall are exempt.",
      "w2+w3 exempt: west wall 0",
    ),
    (
      Exemption.grand,
      "Windows of three or more openings are exempt.",
      "n3+n4+n5 exempt: three or more 0",
    ),
  )
  levied = Tax { ..sample_tax(), exemptions: [card] }
  bill = itemized(year_end.account(levied, Draft(house_with("n3+n4+n5 e1 s1 w2+w3"))))
  expect wording(:exemption(card)) == words
  expect bill.lines()
      .filter(line => line.contains("exempt"))
      .map(line => line.words().list().join(" "))
    == [freed]
}

test "a window in the dairy is exempt whatever else it lights, unless it reaches the pantry" {
  var plan = sample_plan()
  plan.purposes = [
    :parlor,
    :dairy,
    :pantry,
    :library,
    :hall,
    :kitchen,
    :bedroom,
    :nursery,
    :workshop,
  ]
  for edit door in plan.doors { door.is_open = true }
  var draft = Draft(House(plan, house_with("n3 n4 n5 s1 s3").is_open))
  draft.order([:merge(bay_called("n4"))])
  lines = itemized(year_end.account(sample_tax(), draft))
    .lines()[..2]
    .map(line => line.words().list().join(" "))
  expect lines == ["n3 exempt: dairy 0", "n4+n5 dairy, pantry 5"]
}

test "a bill has a line for each window, and then the totals" {
  var draft = Draft(house_with("n2 n3 n5+n6 s1 s3 w3"))
  draft.order([:merge(bay_called("n2")), :brick(bay_called("s1"))])
  expect itemized(year_end.account(sample_tax(), draft)) == """
        n2+n3              parlor, kitchen                        5
        n5+n6              exempt: dairy                          0
        s3                 nursery                                5
        w3                 library                                5
      Tax: 3 taxed windows at 5                                  15
      Builder: 2 jobs                                             3
      Daylight                                                   27
      Daylight less spending                                      9
    """
}

fn player(name: Str, daylight: Int, spent: Int, earned: Int) -> Player {
  Player { name, home: house_with(""), daylight, spent, earned }
}

test "the best score comes first, and a tie is shared" {
  (ann, bob, cat) = (player("ann", 50, 60, 0), player("bob", 40, 30, 5), player("cat", 15, 0, 0))
  expect scores([ann, bob]) == """
                    daylight   spent  earned   score
      bob                 40      30       5      15
      ann                 50      60       0     -10
    """
  expect verdict([ann, bob]) == "The tax is repealed, and bob wins!"
  expect verdict([ann, bob, cat]) == "The tax is repealed, and bob and cat share the win!"
}

fn neighbors() -> List<Player> {
  [
    Player { name: "ann", home: house_with("n1 n3 e3 s1 s3 s4 s5 w1 w3") },
    Player { name: "bob", home: house_with("n1 n5 e3 e5 s1 s2 s3 s4 w1 w2 w4") },
  ]
}

expect forecast(neighbors(), sample_tax()) == """
    ann: 9 taxed windows at 5                                  45
    bob: 10 taxed windows at 5                                 50
  """

test "the year's summary gives each player's own figures, the town's tax and the assessor's cut" {
  var drafts = neighbors().map(each => Draft(each.home))
  drafts[0].order([:merge(bay_called("s3")), :open(bay_called("e1"))])
  past = PastYear {
    year: 1697,
    assessor: 1,
    levied: sample_tax(),
    end: year_end.settle(sample_tax(), drafts),
  }

  expect town_accounts(neighbors(), past) == """
    ann: merge s3+s4, open e1.
      Daylight 56 - tax 40 (8 taxed windows at 5) - builder 5 = 11.
    bob: no work.
      Daylight 62 - tax 50 (10 taxed windows at 5) - builder 0 = 12.
    The town paid 90 in tax, and its houses average 59 daylight.
    As assessor, bob gets only 48%: 43.
    """
}
