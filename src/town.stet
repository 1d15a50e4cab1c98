// A town is one group of players. It decides who is told what, and leaves the sending to its
// caller.
part town/seating, town/turns, town/results, town/mail, town/terms, town/proofs

import codec
import sha256
import ./briefing { Question }
import ./computer { Level }
import ./deal
import ./game {
  Game, Move, has_yet_to_finish, keeps_turn, is_private_to, next_to_move, turns_taken,
  unfinished_draft, game_can_go_on,
}
import ./outcome { Outcome }
import ./refusal { Refusal }

const absence_limit = 2m  // After this, the game stops waiting for a player who has gone away.
const reminder_time = 30s

// Identifies a connection, and is never reused.
pub type ClientId = Int

pub type Action = invite(Level) | dismiss(name: Text) | start | ask(Question) | play(Move)

pub type Town {
  name: Text,
  pub readonly number: Int,  // A town that was founded later has a higher one.
  turn_time: Duration,
  pub readonly deadline: MonotonicTime,  // when the turn ends, if there's a game
  has_reminded: Bool = false,
  seats: List<Seat> = [],
  game: Game? = none,
  outcome: Frozen<Outcome>? = none,  // of the latest game to finish
  mail: List<Message> = [],
}
  // During a game, the seats are in the order of its players.
  claim if @game is some(game) {
    @seats.size == game.players.size
      and every index, seat in @seats { seat.name == game.players[index].name }
  }
  // `rejoin` can't give a computer player's seat, since no key fits it.
  claim every seat in @seats { (seat.key is none) == seat.is_computer() }
  // Nobody is kept waiting for a computer player, and its turn can't run out.
  claim every pub method { awaits_computer(old self) or not awaits_computer(self) }
  // Between games, nobody has a seat unless a person is connected.
  claim every pub method { is_held_by_nobody(old self) or not is_held_by_nobody(self) }
  // Nothing that a player does puts off the end of a turn. `tick` then ends it.
  claim every pub method { keeps_time(old self, self) }
  claim every pub method {
    @deadline == old @deadline or is_one_turn_away(@deadline, @turn_time)
  }
  // Every turn gets its full time, however long the last one took.
  claim every pub method {
    if @game is some(game)
        and not (old @game is some(was) and turns_taken(was) == turns_taken(game)) {
      is_one_turn_away(@deadline, @turn_time)
    }
  }
  // A result stays as it is until another game finishes, and then has that game's players and keys.
  claim every pub method { keeps_result(old self, self) }

pub fn Town.new(name: Str, number: Int, turn_time: Duration) -> Town {
  claim result.game is none and result.seats.is_empty() and result.turn_time == turn_time
  claim result.outcome is none

  Town { name, number, turn_time, deadline: Clock.monotonic() }
}

fn Seat.is_abandoned(self, now: MonotonicTime) -> Bool {
  @presence is :away(since) and now - since >= absence_limit
}

fn Town.is_deserted(self, now: MonotonicTime) -> Bool {
  @seats.all(seat => seat.is_computer() or seat.is_abandoned(now))
}

pub fn Town.act(edit self, client: ClientId, action: Action) fails Refusal {
  // A question, an order or an undo is answered on that connection alone, and changes nothing but
  // that player's draft.
  claim if action is :ask(_) | :play(:order(_) | :undo) { is_unnoticed(client, old self, self) }

  // A question doesn't even change that.
  claim if action is :ask(_) { identical(@game, old @game) }

  // Nor can any other move touch the draft of a neighbor who is still remodeling, or end their
  // turn.
  claim keeps_neighbors_drafts(client, old self, self)

  // Only the assessor's own connection can levy the tax.
  claim if succeeds and action is :play(:levy(_)) {
    old @game is some(was) and (old @seats)[was.assessor()].presence == :here(client)
  }

  seat = @seat_of(client)
  match action {
    :invite(level) => @invite(level)
    :dismiss(name) => @dismiss(name)
    :start => @start()
    :ask(:look) => @tell(seat, @situation(seat))
    :ask(question) => @tell(seat, @answer(seat, question))
    :play(:done) => @say_done(seat)
    :play(move) => @play(seat, move)
  }

  if action is :start | :play(:levy(_) | :done) {
    // The two stages are proved apart, since the search for one proof of both takes many minutes.
    spec moved = self
    prove holds_after_persons_move(client, old self, self)

    @play_computers()
    proof computers_follow_a_person(client, old self, moved, self)
  }
}

// Between games, a question is about the last one, for those who played in it.
fn Town.answer(self, seat: Int, question: Question) -> Text fails Refusal {
  claim if succeeds and @game is none {
    @outcome is some(latest) and any player, key in latest.keys {
      key == @seats[seat].key and result == briefing.answer(latest.game, player, question)
    }
  }

  if @game is some(game) { return briefing.answer(game, seat, question) }
  if question is :forecast(_) | :pay { fail not_started() }
  outcome = @outcome else fail not_started()
  key = @seats[seat].key else panic("a computer player asks no questions")
  player = outcome.player_with(key) else fail not_started()
  briefing.answer(outcome.game, player, question)
}

fn not_started() -> Refusal {
  Refusal { reason: "The game hasn't started. Anyone can say `start`." }
}

fn Town.check_is_between_games(self) fails Refusal {
  if @game is not none { fail Refusal { reason: "The game has already started." } }
}

fn Town.situation(self, seat: Int) -> Text {
  game = @game else return @roll_call()
  seconds = max((@deadline - Clock.monotonic()).ms(), 0).ceil_div(1000)
  "{briefing.situation(game, seat)}\nThis turn ends in {seconds / 60}:{(seconds % 60).zero_pad(2)}."
}

// Returns a player whom the game has waited for long enough.
fn Town.overdue_seat(self, now: MonotonicTime) -> Int? {
  claim if result is some(seat) {
    0 <= seat < @seats.size and (now >= @deadline or @seats[seat].presence is :away(_))
  }

  claim if @game is some(game) and not game.is_over() and now >= @deadline { result is not none }
  claim if @game is some(game)
      and not game.is_over()
      and not awaits_computer(self)
      and has_lost_its_people(self, now) {
    result is not none
  }

  game = try @game
  proof game_can_go_on(game)
  spec next = next_to_move(game)
  prove if not game.is_over() and not awaits_computer(self) { not @seats[next].is_computer() }
  prove if not game.is_over() and not awaits_computer(self) and has_lost_its_people(self, now) {
    @seats[next].is_abandoned(now)
  }

  for index, seat in @seats {
    invariant every earlier in 0..index {
      not (game.is_waiting_for(earlier) and (now >= @deadline or @seats[earlier].is_abandoned(now)))
    }

    if game.is_waiting_for(index) and (now >= @deadline or seat.is_abandoned(now)) { return index }
  }

  none
}

fn Town.needs_reminder(self, now: MonotonicTime) -> Bool {
  @game is not none and not @has_reminded and @deadline - now <= reminder_time
}

pub fn Town.needs_tick(self, now: MonotonicTime) -> Bool {
  claim if @game is not none and not is_stuck(self) and now >= @deadline { result }
  claim if @game is not none
      and not is_stuck(self)
      and not awaits_computer(self)
      and has_lost_its_people(self, now) {
    result
  }

  @can_close(now) or @needs_reminder(now) or @overdue_seat(now) is not none
}

// An assessor levies the first cards, and a remodeler's jobs so far are built.
fn Town.stop_waiting_for(edit self, seat: Int, now: MonotonicTime) {
  claim gives_full_turns(old self, self)
  claim holds_after_forced_move(seat, old self, self, now)

  is_assessing = @game?.view(seat) is some(:assessing(_))
  if not is_assessing { @seats[seat].cut_short = now }
  @tell_all("The town can't wait any longer for {@seats[seat].name}.")
  @play(seat, if is_assessing { :levy(copy deal.default_cards) } else { :done }) catch _ {
    panic("the game refused the move that it was waiting for")
  }
}

// Does whatever has fallen due.
pub fn Town.tick(edit self, now: MonotonicTime) {
  // A turn whose deadline has passed is ended.
  claim if old @game is some(was)
      and not was.is_over()
      and now >= old @deadline
      and @game is some(game) {
    turns_taken(game) > turns_taken(was)
  }

  // Until then, a player who is connected keeps their turn and their draft.
  claim if now < old @deadline { keeps_waiting(old self, self) }

  // Nobody's remodeling is ended without a note of it, which stops their `done` from giving up the
  // next year.
  claim records_who_was_cut_short(old self, self, now)

  // Computer players alone keep no game going.
  claim if old @game is not none
      and not is_stuck(old self)
      and not awaits_computer(old self)
      and has_lost_its_people(old self, now) {
    @game is none
  }

  // Before its last year, such a game is abandoned. The earlier result stays, with a note of this
  // game's keys.
  claim if old @game is some(was)
      and not was.is_last_year()
      and has_lost_its_people(old self, now) {
    notes_abandoned_game(old self, self)
  }

  // If a deserted game were played out, years that nobody played would replace the town's result.
  if @game is some(game) and not game.is_last_year() and @is_deserted(now) { @abandon_game() }

  while @overdue_seat(now) is some(seat) {
    // These carry the claims above, and the town's, from one overdue player to the next.
    invariant holds_throughout_tick(old self, self, now) and gives_full_turns(old self, self)

    // Computer players answer each forced move before the next overdue player is looked for.
    invariant awaits_computer(old self) or not awaits_computer(self)

    // As in `act`, each stage is proved apart.
    spec waiting = self
    @stop_waiting_for(seat, now)
    proof forced_move_continues_tick(seat, old self, waiting, self, now)
    spec moved = self
    @play_computers()
    proof computers_continue_tick(old self, moved, self, now)
  }

  if @needs_reminder(now) and @game is some(game) {
    @tell_all("{reminder_time.seconds()} seconds left. {briefing.waiting_for(game)}")
    @has_reminded = true
  }
}
