// Deals houses and hands of cards.
import random { Rng }
import ./counting { Counting }
import ./daylight
import ./house { Door, House, Plan, Purpose, bay_count, room_count }
import ./tax { Bracket, Card, Exemption }

pub const starting_daylight = 60
const starting_openings = 12
const shut_doors = 2
const middle_room = 4

// The lower a bracket starts, the harder it is to duck under, so the highest rates start later.
const brackets: List<Bracket> = [
  (1, 2),
  (1, 3),
  (1, 4),
  (3, 5),
  (4, 4),
  (4, 6),
  (5, 5),
  (6, 4),
  (6, 7),
  (7, 6),
  (8, 5),
  (9, 8),
].map(((from, rate)) => Bracket { from, rate })

const exemptions: List<Exemption> = [
  :room(:dairy),
  :room(:kitchen),
  :room(:workshop),
  :room(:nursery),
  :wall(:north),
  :wall(:east),
  :wall(:west),
  :grand,
]

// The first card of each kind in a hand, by number.
pub const default_cards: List<Int> = [1, 3, 7]

// Returns two counting cards, four brackets and three exemptions, in that order.
pub fn hand(edit rng: Rng) -> List<Card> {
  var cards = List<Card>()
  for rule in rng.sample(Counting.all, 2) { cards.push(:counting(rule)) }
  for bracket in rng.sample(brackets, 4).sorted_by(each => (each.from, each.rate)) {
    cards.push(:bracket(bracket))
  }

  for exemption in rng.sample(exemptions, 3) { cards.push(:exemption(exemption)) }
  cards
}

// Houses differ, but all start with the same daylight. About one try in ten has it.
pub fn new_house(edit rng: Rng) -> House {
  loop {
    var is_open = [false; bay_count]
    for bay in 0..starting_openings { is_open[bay] = true }
    rng.shuffle(edit is_open)
    home = House(Plan { purposes: purposes(edit rng), doors: doors(edit rng) }, is_open)
    if daylight.in_house(home) == starting_daylight { return home }
  }
}

// The hall goes in the middle, so that every room that a card can exempt has an outer wall.
fn purposes(edit rng: Rng) -> [Purpose; room_count] {
  var chosen = [Purpose.hall; room_count]
  for room, purpose in Purpose.all { chosen[room] = purpose }
  rng.shuffle(edit chosen)
  chosen.swap(middle_room, chosen.find(:hall) else panic("every house has a hall"))
  chosen
}

// Returns just enough doors to connect all the rooms, with a few of them shut.
fn doors(edit rng: Rng) -> List<Door> {
  var candidates = List<Door>()
  for from in 0..room_count {
    if from % 3 < 2 { candidates.push(Door { from, to: from + 1, is_open: true }) }
    if from < 6 { candidates.push(Door { from, to: from + 3, is_open: true }) }
  }

  rng.shuffle(edit candidates)
  var chosen = List<Door>(), groups = List.filled_by(room_count, room => room)
  for door in candidates {
    (kept, absorbed) = (groups[door.from], groups[door.to])
    if kept == absorbed { continue }
    groups = groups.map(group => if group == absorbed { kept } else { group })
    chosen.push(Door { ..door, is_open: chosen.size >= shut_doors })
  }

  chosen
}
