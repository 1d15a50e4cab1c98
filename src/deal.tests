import ./tax { Tax }

test "every house starts on equal terms, and can be walked through" {
  var rng = random.new(each(0..50))
  home = new_house(edit rng)
  expect daylight.in_house(home) == 60 and home.is_open.count(is_open => is_open) == 12
  expect home.plan.purposes[4] == :hall
    and Purpose.all.all(purpose => home.plan.purposes.has(purpose))
  expect home.plan.doors.count(door => not door.is_open) == 2

  var reached = Set.of([0])
  for _ in 0..room_count {
    for door in home.plan.doors {
      if reached.has(door.from) or reached.has(door.to) { reached.extend([door.from, door.to]) }
    }
  }

  expect reached.size == room_count
}

test "houses differ" {
  var rng = random.new(1696)
  first = new_house(edit rng)
  expect new_house(edit rng).plan != first.plan
}

test "a hand has nine different cards, and can always make a tax" {
  var rng = random.new(each(0..50))
  cards = hand(edit rng)
  expect cards.size == 9 and cards.all(card => cards.count(other => other == card) == 1)
  expect Tax.of(default_cards.map(number => cards[number - 1])).brackets.size == 1
  levied = Tax.of(cards[1..])
  expect levied.brackets.size == 4 and levied.exemptions.size == 3
}
