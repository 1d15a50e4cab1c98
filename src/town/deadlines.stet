// What a town does as time passes: it reminds players, moves for those whom it has waited for long
// enough, and abandons a game that everyone has left. Each look at the time is called a tick.
part of town

const absence_limit = 2m  // After this, the game stops waiting for a player who has gone away.
const reminder_time = 30s

pub fn Town.needs_tick(self, now: MonotonicTime) -> Bool {
  claim if @game is not none and not is_stuck(self) and now >= @deadline { result }
  claim if @game is not none
      and not is_stuck(self)
      and not awaits_computer(self)
      and has_lost_its_people(self, now) {
    result
  }

  @can_close(now) or @needs_reminder(now) or @overdue_seat(now) is not none
}

// Does whatever has fallen due.
pub fn Town.tick(edit self, now: MonotonicTime) {
  // A turn whose deadline has passed is ended.
  claim if old @game is some(was)
      and not was.is_over()
      and now >= old @deadline
      and @game is some(game) {
    turns_taken(game) > turns_taken(was)
  }

  // Until then, a player who is connected keeps their turn and their draft.
  claim if now < old @deadline { keeps_waiting(old self, self) }

  // Nobody's remodeling is ended without a note of it, which stops their `done` from giving up the
  // next year.
  claim records_who_was_cut_short(old self, self, now)

  // Computer players alone keep no game going.
  claim if old @game is not none
      and not is_stuck(old self)
      and not awaits_computer(old self)
      and has_lost_its_people(old self, now) {
    @game is none
  }

  // Before its last year, such a game is abandoned. The earlier result stays, with a note of this
  // game's keys.
  claim if old @game is some(was)
      and not was.is_last_year()
      and has_lost_its_people(old self, now) {
    notes_abandoned_game(old self, self)
  }

  // If a deserted game were played out, years that nobody played would replace the town's result.
  if @game is some(game) and not game.is_last_year() and @is_deserted(now) { @abandon_game() }

  while @overdue_seat(now) is some(seat) {
    // These carry the claims above, and the town's, from one overdue player to the next.
    invariant holds_throughout_tick(old self, self, now) and gives_full_turns(old self, self)

    // Computer players answer each forced move before the next overdue player is looked for.
    invariant awaits_computer(old self) or not awaits_computer(self)

    // As in `act`, each stage is proved apart.
    spec waiting = self
    @stop_waiting_for(seat, now)
    proof forced_move_continues_tick(seat, old self, waiting, self, now)
    spec moved = self
    @play_computers()
    proof computers_continue_tick(old self, moved, self, now)
  }

  if @needs_reminder(now) and @game is some(game) {
    @tell_all("{reminder_time.seconds()} seconds left. {briefing.waiting_for(game)}")
    @has_reminded = true
  }
}

// An assessor levies the first cards, and a remodeler's jobs so far are built.
fn Town.stop_waiting_for(edit self, seat: Int, now: MonotonicTime) {
  claim gives_full_turns(old self, self)
  claim holds_after_forced_move(seat, old self, self, now)

  is_assessing = @game?.view(seat) is some(:assessing(_))
  if not is_assessing { @seats[seat].cut_short = now }
  @tell_all("The town can't wait any longer for {@seats[seat].name}.")
  @play(seat, if is_assessing { :levy(copy deal.default_cards) } else { :done }) catch _ {
    panic("the game refused the move that it was waiting for")
  }
}

// Returns a player whom the game has waited for long enough.
fn Town.overdue_seat(self, now: MonotonicTime) -> Int? {
  claim if result is some(seat) {
    0 <= seat < @seats.size and (now >= @deadline or @seats[seat].presence is :away(_))
  }

  claim if @game is some(game) and not game.is_over() and now >= @deadline { result is not none }
  claim if @game is some(game)
      and not game.is_over()
      and not awaits_computer(self)
      and has_lost_its_people(self, now) {
    result is not none
  }

  game = try @game
  proof game_can_go_on(game)
  spec next = next_to_move(game)
  prove if not game.is_over() and not awaits_computer(self) { not @seats[next].is_computer() }
  prove if not game.is_over() and not awaits_computer(self) and has_lost_its_people(self, now) {
    @seats[next].is_abandoned(now)
  }

  for index, seat in @seats {
    invariant every earlier in 0..index {
      not (game.is_waiting_for(earlier) and (now >= @deadline or @seats[earlier].is_abandoned(now)))
    }

    if game.is_waiting_for(index) and (now >= @deadline or seat.is_abandoned(now)) { return index }
  }

  none
}

fn Town.needs_reminder(self, now: MonotonicTime) -> Bool {
  @game is not none and not @has_reminded and @deadline - now <= reminder_time
}

fn Town.is_deserted(self, now: MonotonicTime) -> Bool {
  @seats.all(seat => seat.is_computer() or seat.is_abandoned(now))
}

fn Seat.is_abandoned(self, now: MonotonicTime) -> Bool {
  @presence is :away(since) and now - since >= absence_limit
}
