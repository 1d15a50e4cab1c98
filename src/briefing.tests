fn new_game() -> Game { Game(["ann", "bob"], 1696) }

test "only the assessor sees the hand, or can try it out" {
  game = new_game()
  expect answer(game, 0, :look).contains("  9  exemption")
  expect not answer(game, 1, :look).contains("exemption")
  expect answer(game, 0, :forecast([1, 3, 7])).contains("  bob: ")
  expect answer(game, 1, :forecast([1, 3, 7])) fails Refusal { .. }
}

test "a player sees their own remodeling, and the neighbors see it when the year ends" {
  var game = new_game()
  game.levy(0, [1, 3, 7])
  before = answer(game, 1, :house("ann"))
  game.order(0, [:brick(game.players[0].home.is_open.find(true) else panic("no openings"))])
  expect not answer(game, 0, :house(none)).contains("with 60 daylight")
  expect answer(game, 0, :bill("ann")).contains("Builder: 1 job ")
  expect answer(game, 1, :house("ann")) == before
  expect answer(game, 1, :bill("ann")) fails Refusal { reason: "No bills have been sent yet." }

  for seat in 0..2 { game.finish(seat) }
  expect answer(game, 1, :house("ann")) != before
  expect answer(game, 1, :bill("ann")).starts_with("ann's bill for 1696:\n")
  expect answer(game, 1, :bill("ann")).contains("Builder: 1 job ")
}

expect answer(new_game(), 0, :house("cat")) fails Refusal { reason: "Nobody here is called cat." }

test "the dairy's card says the same in the hand, in `try` and in the levied tax" {
  var game = Game(["ann", "bob"], 1)
  for seed in 2..100 {
    if not answer(game, 0, :look).contains("dairy") { game = Game(["ann", "bob"], u64(seed)) }
  }

  card = "exemption  Windows wholly in the dairy are exempt.\n"
  expect answer(game, 0, :look).contains(card)
  expect answer(game, 0, :forecast([1, 3, 7, 8, 9])).contains(card)
  game.levy(0, [1, 3, 7, 8, 9])
  expect answer(game, 1, :look).contains(card)
}
