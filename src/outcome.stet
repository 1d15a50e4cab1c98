// The result of a finished game, which its players can look back at. They're known by their keys,
// since their seats and names may have gone to others.
import sha256
import ./game { Game }

const keeping_time = 10m  // How long a result is kept for a player who has no seat.

pub type Outcome {
  pub readonly game: Game,
  pub readonly keys: List<Text?>,  // in the order of the game's players. A computer has none.
  pub readonly ended: MonotonicTime,
  // Those of `keys` that were in a later game, which was abandoned. Nothing else here ever changes.
  pub readonly keys_in_abandoned_games: List<Text> = [],
}
  claim @game.is_over() and @keys.size == @game.players.size

pub fn Outcome.new(take game: Game, take keys: List<Text?>, ended: MonotonicTime) -> Outcome {
  proved require game.is_over(), keys.size == game.players.size

  Outcome { game, keys, ended }
}

// Returns the same result, with a note of which of its players were in a later, abandoned game.
pub fn Outcome.after_abandoned_game(self, its_keys: [Text?]) -> Outcome {
  var noted = copy @keys_in_abandoned_games
  for each in its_keys {
    if each is some(key) and @keys.has(key) { noted.push(key) }
  }

  Outcome { ..self, keys_in_abandoned_games: noted }
}

pub fn Outcome.is_recent(self, now: MonotonicTime) -> Bool { now - @ended < keeping_time }

// Returns the place in the game of the player who had this key.
pub fn Outcome.player_with(self, key: Str) -> Int? {
  claim if result is some(player) {
    0 <= player < @keys.size and @keys[player] == key
  } else {
    not @keys.has(key)
  }

  @keys.find_where(each => each is some(own) and sha256.constant_time_eq(own, key))
}
