// Computer players. One decides from its own view of the game and the houses that anyone can ask to
// see, and its moves are then played as a person's are.
import ./assessor
import ./deal
import ./game { Game, Move, is_private_to }
import ./remodeler

pub type Level = easy | hard

// There are as many as a town has seats, so one is free whenever a seat is.
pub const names: List<Text> = ["wren", "hooke", "pepys", "defoe", "locke", "swift"]

// Returns all that this seat does in a turn that's waiting for it.
pub fn moves(level: Level, game: Game, seat: Int) -> List<Move> {
  match game.view(seat) {
    :assessing(hand) => [
      :levy(match level {
        :easy => copy deal.default_cards
        :hard => assessor.best_cards(hand, game.players.map(player => player.home), seat)
      }),
    ]
    :remodeling(levied, draft) => [
      :order(match level {
        :easy => remodeler.easy_jobs(levied, draft.home)
        :hard => remodeler.hard_jobs(levied, draft.home)
      }),
      :done,
    ]
    :awaiting_tax | :over => []
  }
}

// Whatever another player has ordered or undone, a computer player makes the same moves. Nothing
// calls this. It's here to be proved.
pub fn moves_ignore_drafts(level: Level, before: Game, after: Game, owner: Int, seat: Int) -> Bool {
  proved require is_private_to(owner, before, after), 0 <= seat < before.players.size, seat != owner
  claim result

  moves(level, after, seat) == moves(level, before, seat)
}
