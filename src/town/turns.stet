// Starting a game, and playing the moves of people and of computer players.
part of town

const late_done_time = 10s  // How long after being cut short a `done` is taken to be for that year.

fn Town.start(edit self) fails Refusal {
  @check_is_between_games()
  if @seats.size < min_players {
    fail Refusal { reason: "A game needs at least two players." }
  }

  game = Game(@seats.map(seat => seat.name), u64(Random.below(Int.max_value())))
  for seat in @listeners() { @tell(seat, briefing.answer(game, seat, :house(none))) }
  @game = game
  @begin_turn()
}

// Starts the turn's time, and tells everyone what happens next.
fn Town.begin_turn(edit self) {
  @deadline = Clock.monotonic() + @turn_time
  @has_reminded = @turn_time <= reminder_time
  for seat in @listeners() { @tell(seat, @situation(seat)) }
}

fn Town.say_done(edit self, seat: Int) fails Refusal {
  claim if is_late((old @seats)[seat]) {
    succeeds and is_turned_away(seat, old self, self)
  } else {
    succeeds == is_remodeling(old self, seat) and not is_remodeling(self, seat)
  }

  if @seats[seat].cut_short.take() is some(since) and Clock.monotonic() - since < late_done_time {
    // This mustn't fail, which would put `cut_short` back and refuse the next `done` as well.
    @tell(seat, Refusal { reason: "That year has already ended." }.line())
  } else {
    @play(seat, :done)
  }
}

fn Town.play(edit self, seat: Int, move: Move) fails Refusal {
  edit game = @game else fail not_started()
  match move {
    :levy(cards) => {
      game.levy(seat, cards)
      @begin_turn()
    }
    :order(jobs) => {
      game.order(seat, jobs)
      @tell(seat, briefing.progress(game, seat))
    }
    :undo => {
      game.undo(seat)
      @tell(seat, briefing.progress(game, seat))
    }
    :done => {
      year = game.year()
      game.finish(seat)
      if game.year() == year {
        @tell_all("{@seats[seat].name} is done. {briefing.waiting_for(game)}")
      } else {
        is_over = game.is_over()
        @send_bills()
        if is_over { @finish_game() } else { @begin_turn() }
      }
    }
  }
}

fn Town.send_bills(edit self) {
  game = @game else panic("there's no game")
  past = game.last_year else panic("no year has ended")
  for seat in @listeners() { @tell(seat, briefing.year_in_review(game, seat, past)) }
}

// Returns a computer player that the game is waiting for.
fn Town.computer_to_move(self) -> (Int, Level)? {
  claim if result is some((seat, _)) { 0 <= seat < @seats.size and @seats[seat].is_computer() }
  claim (result is not none) == awaits_computer(self)

  game = try @game
  for index, seat in @seats {
    if seat.presence is :computer(level) and game.is_waiting_for(index) { return (index, level) }
  }

  none
}

// Computer players move as soon as they may, in the change that gave them the turn. So their time
// never runs out, however busy the server is, and they remodel before any person has.
fn Town.play_computers(edit self) {
  claim holds_after_computer_moves(old self, self)
  claim gives_full_turns(old self, self)
  claim not awaits_computer(self)

  while @computer_to_move() is some((seat, level)) and @game is some(game) {
    invariant holds_after_computer_moves(old self, self)

    for move in computer.moves(level, game, seat) {
      // As in `act`, each stage is proved apart.
      spec waiting = self
      @play(seat, move) catch _ { panic("the game refused a computer player's move") }
      prove holds_after_computer_moves(waiting, self)
      proof computers_play_on(old self, waiting, self)
    }
  }
}
