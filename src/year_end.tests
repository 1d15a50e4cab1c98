import ./samples { house_with }
import ./tax { Bracket }

test "the assessor gets less when a neighbor bricks up to duck the tax" {
  levied = Tax { counting: :panes, brackets: [Bracket { from: 9, rate: 5 }], exemptions: [] }
  home = house_with("n1 n2 n3 n5 e2 e3 e5 s1 s2 s3 s4 w3")
  var drafts = [Draft(home), Draft(home)]
  bright = settle(levied, drafts)
  expect (bright.revenue, bright.average_daylight, bright.pay) == (120, 59, 57)

  drafts[1].order([:brick(12), :brick(13), :brick(14), :brick(15)])
  dark = settle(levied, drafts)
  expect (dark.revenue, dark.average_daylight, dark.pay) == (60, 45, 12)
  expect dark.accounts.map(each => each.net()) == [59 - 60, 32 - 4]
}
