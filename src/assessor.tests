import random
import ./deal
import ./draft { Draft }
import ./house { Door, Job, Plan }
import ./samples { house_with, sample_plan }
import ./tax { Bracket }
import ./year_end { settle }

// By the real accounts of a year in which nobody remodels. It's in sixtieths of a shilling, which
// any number of other players divides.
pub fn real_worth(levied: Tax, homes: [House], seat: Int) -> Int {
  end = settle(levied, homes.map(home => Draft(home)))
  var others = end.accounts.map(account => Int(account.bill.total))
  own = others.remove(seat)
  60 * end.pay - 60 * own + 60 * others.sum() / others.size
}

fn tax_of(hand: [Card], numbers: [Int]) -> Tax { Tax.of(numbers.map(number => hand[number - 1])) }

// Tries each of the 210 legal choices from a dealt hand.
pub fn best_real_worth(hand: [Card], homes: [House], seat: Int) -> Int {
  var worths = List<Int>()
  for choice in 0..1 << 9 {
    numbers = [1, 2, 3, 4, 5, 6, 7, 8, 9].filter(number => (choice >> (number - 1)) % 2 == 1)
    worths.push(real_worth(tax_of(hand, numbers) catch _ { continue }, homes, seat))
  }

  expect worths.size == 2 * 15 * 7
  worths.max() else panic("no choice is legal")
}

type Players = Int where 2 <= it <= 6

test "no legal choice of cards is worth more than a hard assessor's" (seed: u64, players: Players) {
  var rng = random.new(seed)
  var homes = List.filled_by(players, _ => deal.new_house(edit rng))
  for edit home in homes {
    for _ in 0..rng.below(30) {
      bay = rng.below(24)
      home.remodel([Job.brick(bay), :brick(bay), :open(bay), :merge(bay)][rng.below(4)]) catch _ {}
    }
  }

  (hand, seat) = (deal.hand(edit rng), rng.below(players))
  levied = tax_of(hand, best_cards(hand, homes, seat))
  expect real_worth(levied, homes, seat) == best_real_worth(hand, homes, seat)
}

test "a hard assessor raises less, if the others would pay most of it" {
  doors = [
    (0, 1),
    (1, 2),
    (3, 4),
    (4, 5),
    (0, 3),
    (1, 4),
    (2, 5),
    (3, 6),
    (4, 7),
    (5, 8),
    (6, 7),
    (7, 8),
  ]
  plan = Plan {
    ..sample_plan(),
    doors: doors.map(((from, to)) => Door { from, to, is_open: true }),
  }

  homes = ["n3", "n1 n3 n5", "n1 n3 n4 n5"].map(
    north => House(plan, house_with("{north} s1 s3 s4 s5").is_open)
  )
  hand: List<Card> = [
    :counting(:panes),
    :bracket(Bracket { from: 1, rate: 10 }),
    :exemption(:wall(:north)),
    :exemption(:wall(:south)),
  ]

  expect real_worth(tax_of(hand, [1, 2, 3]), homes, 0) == 60 * 60  // The bills are 40, 40 and 40.
  expect real_worth(tax_of(hand, [1, 2, 4]), homes, 0) == 60 * 65  // They're 10, 30 and 40.
  expect best_cards(hand, homes, 0) == [1, 2, 4]
}
