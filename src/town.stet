// A town is one group of players. It decides who is told what, and leaves the sending to its
// caller. This file has its state, the claims that all of its parts keep, and a player's actions.
part town/seating, town/turns, town/deadlines, town/results, town/mail, town/terms, town/proofs

import codec
import sha256
import ./briefing { Question }
import ./computer { Level }
import ./deal
import ./game {
  Game, Move, has_yet_to_finish, keeps_turn, is_private_to, next_to_move, turns_taken,
  unfinished_draft, game_can_go_on,
}
import ./outcome { Outcome }
import ./refusal { Refusal }

// Identifies a connection, and is never reused.
pub type ClientId = Int

pub type Action = invite(Level) | dismiss(name: Text) | start | ask(Question) | play(Move)

pub type Town {
  name: Text,
  pub readonly number: Int,  // A town that was founded later has a higher one.
  turn_time: Duration,
  pub readonly deadline: MonotonicTime,  // when the turn ends, if there's a game
  has_reminded: Bool = false,
  seats: List<Seat> = [],
  game: Game? = none,
  outcome: Frozen<Outcome>? = none,  // of the latest game to finish
  mail: List<Message> = [],
}
  // During a game, the seats are in the order of its players.
  claim if @game is some(game) {
    @seats.size == game.players.size
      and every index, seat in @seats { seat.name == game.players[index].name }
  }
  // `rejoin` can't give a computer player's seat, since no key fits it.
  claim every seat in @seats { (seat.key is none) == seat.is_computer() }
  // Nobody is kept waiting for a computer player, and its turn can't run out.
  claim every pub method { awaits_computer(old self) or not awaits_computer(self) }
  // Between games, nobody has a seat unless a person is connected.
  claim every pub method { is_held_by_nobody(old self) or not is_held_by_nobody(self) }
  // Nothing that a player does puts off the end of a turn. `tick` then ends it.
  claim every pub method { keeps_time(old self, self) }
  claim every pub method {
    @deadline == old @deadline or is_one_turn_away(@deadline, @turn_time)
  }
  // Every turn gets its full time, however long the last one took.
  claim every pub method {
    if @game is some(game)
        and not (old @game is some(was) and turns_taken(was) == turns_taken(game)) {
      is_one_turn_away(@deadline, @turn_time)
    }
  }
  // A result stays as it is until another game finishes, and then has that game's players and keys.
  claim every pub method { keeps_result(old self, self) }

pub fn Town.new(name: Str, number: Int, turn_time: Duration) -> Town {
  claim result.game is none and result.seats.is_empty() and result.turn_time == turn_time
  claim result.outcome is none

  Town { name, number, turn_time, deadline: Clock.monotonic() }
}

pub fn Town.act(edit self, client: ClientId, action: Action) fails Refusal {
  // A question, an order or an undo is answered on that connection alone, and changes nothing but
  // that player's draft.
  claim if action is :ask(_) | :play(:order(_) | :undo) { is_unnoticed(client, old self, self) }

  // A question doesn't even change that.
  claim if action is :ask(_) { identical(@game, old @game) }

  // Nor can any other move touch the draft of a neighbor who is still remodeling, or end their
  // turn.
  claim keeps_neighbors_drafts(client, old self, self)

  // Only the assessor's own connection can levy the tax.
  claim if succeeds and action is :play(:levy(_)) {
    old @game is some(was) and (old @seats)[was.assessor()].presence == :here(client)
  }

  seat = @seat_of(client)
  match action {
    :invite(level) => @invite(level)
    :dismiss(name) => @dismiss(name)
    :start => @start()
    :ask(:look) => @tell(seat, @situation(seat))
    :ask(question) => @tell(seat, @answer(seat, question))
    :play(:done) => @say_done(seat)
    :play(move) => @play(seat, move)
  }

  if action is :start | :play(:levy(_) | :done) {
    // The two stages are proved apart, since the search for one proof of both takes many minutes.
    spec moved = self
    prove holds_after_persons_move(client, old self, self)

    @play_computers()
    proof computers_follow_a_person(client, old self, moved, self)
  }
}

// Between games, a question is about the last one, for those who played in it.
fn Town.answer(self, seat: Int, question: Question) -> Text fails Refusal {
  claim if succeeds and @game is none {
    @outcome is some(latest) and any player, key in latest.keys {
      key == @seats[seat].key and result == briefing.answer(latest.game, player, question)
    }
  }

  if @game is some(game) { return briefing.answer(game, seat, question) }
  if question is :forecast(_) | :pay { fail not_started() }
  outcome = @outcome else fail not_started()
  key = @seats[seat].key else panic("a computer player asks no questions")
  player = outcome.player_with(key) else fail not_started()
  briefing.answer(outcome.game, player, question)
}

fn not_started() -> Refusal {
  Refusal { reason: "The game hasn't started. Anyone can say `start`." }
}

fn Town.check_is_between_games(self) fails Refusal {
  if @game is not none { fail Refusal { reason: "The game has already started." } }
}

fn Town.situation(self, seat: Int) -> Text {
  game = @game else return @roll_call()
  seconds = max((@deadline - Clock.monotonic()).ms(), 0).ceil_div(1000)
  "{briefing.situation(game, seat)}\nThis turn ends in {seconds / 60}:{(seconds % 60).zero_pad(2)}."
}
