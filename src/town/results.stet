// How a game ends, finished or abandoned, and who is shown its result afterward.
part of town

const abandoned_warning =
  "Your last game was abandoned, and has no result. This is the one before it.\n"

// Announces the winner, keeps the result, and leaves the town ready for another game.
fn Town.finish_game(edit self) {
  require @game is some(ending) and ending.is_over()

  game = @game else panic("there's no game")
  @tell_all(briefing.situation(game, 0))
  @outcome = Frozen.of(Outcome(game, @seats.map(seat => seat.key), Clock.monotonic()))
  @game = none
  @reset_seats()
  @tell_all(@roll_call())
}

fn Town.abandon_game(edit self) {
  claim notes_abandoned_game(old self, self)

  if @outcome is some(latest) {
    @outcome = Frozen.of(latest.after_abandoned_game(@seats.map(seat => seat.key)))
  }

  @game = none
  @seats.clear()
}

// Returns the final scores, if this is the key of one of their players who no longer has a seat.
// They come after a warning if that player's last game was a later one.
pub fn Town.scores_for(self, key: Str, now: MonotonicTime) -> Text? {
  claim (result is not none)
    == (@outcome is some(latest)
      and latest.keys.has(key)
      and now - latest.ended < 10m
      and every seat in @seats { seat.key != key })
  claim if result is some(scores) {
    @outcome is some(latest)
      and scores
        == if latest.keys_in_abandoned_games.has(key) {
          abandoned_warning + briefing.final_scores(latest.game)
        } else {
          briefing.final_scores(latest.game)
        }
  }

  outcome = try @outcome
  if @seat_with(key) is not none or outcome.player_with(key) is none or not outcome.is_recent(now) {
    return none
  }

  scores = briefing.final_scores(outcome.game)
  if outcome.keys_in_abandoned_games.has(key) { abandoned_warning + scores } else { scores }
}

// Whether there's nothing left that anyone could come back for.
pub fn Town.can_close(self, now: MonotonicTime) -> Bool {
  @seats.is_empty() and not (@outcome is some(outcome) and outcome.is_recent(now))
}
