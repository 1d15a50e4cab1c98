import ./house { bay_count }

fn game_of(count: Int) -> Game { Game(List.filled_by(count, seat => "player{seat}"), 1696) }

fn first_opening(home: House) -> Job { :brick(home.is_open.find(true) else panic("no openings")) }

test "everyone is the assessor equally often" {
  (count, years) = each((2, 6), (3, 6), (4, 8), (5, 5), (6, 6))
  var game = game_of(count), terms = List.filled(count, 0)
  while not game.is_over() {
    terms[game.assessor()] += 1
    game.levy(game.assessor(), [1, 3, 7])
    for seat in 0..count { game.finish(seat) }
  }

  expect terms == List.filled(count, years / count)
  expect game.players.all(player => player.daylight == 60 * years)
  expect game.levy(0, [1, 3, 7]) fails Refusal { .. }
}

test "only the assessor levies, only once, and only from the hand" {
  var game = game_of(2)
  expect game.view(1) == :awaiting_tax
  expect game.levy(1, [1, 3, 7]) fails Refusal { reason: "You aren't this year's assessor." }
  expect game.levy(0, [1, 3, 7, each(0, 10)]) fails Refusal { .. }
  expect game.finish(0) fails Refusal { reason: "Wait until the tax is levied." }
  game.levy(0, [7, 3, 3, 1])
  expect game.view(1) is :remodeling(levied, _) and levied.brackets.size == 1
  expect game.levy(0, [2, 4, 8]) fails Refusal { reason: "The tax has already been levied." }
}

test "remodeling shows only when the last player is done, and can't change after `done`" {
  var game = game_of(2)
  before = game.players[0].home
  game.levy(0, [1, 3, 7])
  game.order(0, [first_opening(before)])
  game.finish(0)
  expect game.undo(0) fails Refusal { reason: "You've finished for this year." }
  expect game.players[0].home == before
  game.finish(1)
  expect game.players[0].home.is_open.count(is_open => is_open) == 11
  expect game.year() == 1697 and game.assessor() == 1
}

// The claims would also hold if every choice were refused.
test "any choice of one counting card, some brackets and some exemptions can be levied" {
  start = game_of(2)
  :assessing(hand) = start.view(0) else panic("nobody is assessing")
  for choice in 0..1 << 9 {
    numbers = [1, 2, 3, 4, 5, 6, 7, 8, 9].filter(number => (choice >> (number - 1)) % 2 == 1)
    var game = copy start
    if numbers.count(number => number <= 2) == 1
        and numbers.any(number => 3 <= number <= 6)
        and numbers.any(number => number >= 7) {
      game.levy(0, numbers.reversed())
      :remodeling(levied, _) = game.view(1) else panic("nobody is remodeling")
      expect cards_in(levied) == numbers.map(number => hand[number - 1])
    } else {
      expect game.levy(0, numbers) fails Refusal { .. }
    }
  }
}

fn cards_in(levied: Tax) -> List<Card> {
  [Card.counting(levied.counting)]
    + levied.brackets.map(bracket => Card.bracket(bracket))
    + levied.exemptions.map(exemption => Card.exemption(exemption))
}
