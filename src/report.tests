import ./draft { Draft }
import ./samples { bay_called, house_with }
import ./tax { Bracket }

fn sample_tax() -> Tax {
  Tax { counting: :frames, brackets: [Bracket { from: 3, rate: 5 }], exemptions: [:room(:dairy)] }
}

expect cards_of(sample_tax()) == """
    counting   Merged openings are one window.
    bracket    A house with 3 or more taxed windows pays 5 on each.
    exemption  Windows that light only the dairy are exempt.
  """

test "a bill has a line for each window, and then the totals" {
  var draft = Draft(house_with("n2 n3 n5+n6 s1 s3 w3"))
  draft.order([:merge(bay_called("n2")), :brick(bay_called("s1"))])
  expect itemized(year_end.account(sample_tax(), draft)) == """
        n2+n3              parlor, kitchen                        5
        n5+n6              exempt: dairy                          0
        s3                 nursery                                5
        w3                 library                                5
      Tax: 3 taxed windows at 5                                  15
      Builder: 2 jobs                                             3
      Daylight                                                   27
      Daylight less spending                                      9
    """
}

fn player(name: Str, daylight: Int, spent: Int, earned: Int) -> Player {
  Player { name, home: house_with(""), daylight, spent, earned }
}

test "the best score comes first, and a tie is shared" {
  (ann, bob, cat) = (player("ann", 50, 60, 0), player("bob", 40, 30, 5), player("cat", 15, 0, 0))
  expect scores([ann, bob]) == """
                    daylight   spent  earned   score
      bob                 40      30       5      15
      ann                 50      60       0     -10
    """
  expect verdict([ann, bob]) == "The tax is repealed, and bob wins!"
  expect verdict([ann, bob, cat]) == "The tax is repealed, and bob and cat share the win!"
}
