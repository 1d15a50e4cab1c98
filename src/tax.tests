import ./samples { house_with }

fn tax_with(exemptions: [Exemption], counting: Counting = :frames) -> Tax {
  brackets = [
    Bracket { from: 4, rate: 6 },
    Bracket { from: 2, rate: 3 },
    Bracket { from: 5, rate: 5 },
  ]
  Tax { counting, brackets: copy brackets[..], exemptions: copy exemptions }
}

fn charges(tax: Tax, openings: Str) -> List<Int> {
  tax.bill(house_with(openings)).items.map(item => Int(item.charge))
}

test "the highest rate that's reached applies to every taxed window" {
  tax = tax_with([])
  expect charges(tax, "") == []
  expect charges(tax, "n1") == [0]
  expect charges(tax, "n1 n2") == [3, 3]
  expect charges(tax, "n1 n2 n3+n4 s1") == [6, 6, 6, 6]
  expect tax.bill(house_with("n1 n2 n3 n4 s1")).total == 30
}

test "an exempt window is free, and doesn't count toward a bracket" {
  expect charges(tax_with([:room(:dairy)]), "n1 n2 n5 e1 s1") == [3, 3, 0, 0, 3]
  expect charges(tax_with([:wall(:north), :grand]), "n1 e1+e2 s1+s2+s3 w1") == [0, 3, 0, 3]
}

test "one card has to cover the whole window" {
  expect charges(tax_with([:room(:dairy), :room(:kitchen)]), "n4+n5 s1") == [3, 3]
  expect charges(tax_with([:room(:dairy)], :partitions), "n4+n5 s1") == [3, 0, 3]
  expect charges(tax_with([:wall(:north)], :rooms), "n1 n3 w1 s1") == [3, 0, 3]
}

test "a tax needs each kind of card, and only one way of counting" {
  bracket: Card = :bracket(Bracket { from: 1, rate: 2 })
  expect Tax.of([:exemption(:grand), bracket, :counting(:rooms)]).counting == :rooms
  expect Tax.of([bracket, :exemption(:grand)]) fails Refusal { .. }
  expect Tax.of([:counting(:rooms), :exemption(:grand)]) fails Refusal { .. }
  expect Tax.of([:counting(:rooms), bracket]) fails Refusal { .. }
  expect Tax.of([:counting(:rooms), :counting(:panes), bracket, :exemption(:grand)]) fails Refusal {
    ..,
  }
}
