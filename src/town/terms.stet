// The terms that the town's claims are written in. They never run. Each states its rule apart from
// the code, even a limit such as two minutes, so that one slip can't change both.
part of town

// Whether the same players have the same seats, keys and connections.
spec fn keeps_seats(before: Town, after: Town) -> Bool {
  after.seats.size == before.seats.size and every index, was in before.seats {
    now = after.seats[index]
    now.name == was.name and now.key == was.key and now.presence == was.presence
  }
}

// Whether every person still has their seat.
spec fn keeps_people(before: Town, after: Town) -> Bool {
  every seat in before.seats { seat.presence is :computer(_) or after.seats.has(seat) }
}

// Whether seats are taken between games, though no person is connected.
spec fn is_held_by_nobody(town: Town) -> Bool {
  town.game is none
    and not town.seats.is_empty()
    and every seat in town.seats { seat.presence is not :here(_) }
}

// Whether the deadline is one turn's time after the clock was read in this call.
spec fn is_one_turn_away(deadline: MonotonicTime, turn_time: Duration) -> Bool {
  any Clock.monotonic() returned now { deadline == now + turn_time }
}

// Whether a turn that's still going on has the deadline that it had, and no turn is played again.
spec fn keeps_time(before: Town, after: Town) -> Bool {
  after.turn_time == before.turn_time
    and (is_stuck(before) or not is_stuck(after))
    and if before.game is some(was) and after.game is some(now) {
      turns_taken(now) > turns_taken(was)
        or (turns_taken(now) == turns_taken(was) and after.deadline == before.deadline)
    }
}

// Whether any turn that has begun in the same game was given its full time.
spec fn gives_full_turns(before: Town, after: Town) -> Bool {
  after.turn_time == before.turn_time
    and (after.deadline == before.deadline or is_one_turn_away(after.deadline, after.turn_time))
    and if after.game is some(now) {
      before.game is some(was)
        and (turns_taken(now) == turns_taken(was)
          or is_one_turn_away(after.deadline, after.turn_time))
    }
}

// A finished game waits for nobody, so a town that kept one would never move on.
spec fn is_stuck(town: Town) -> Bool { town.game is some(game) and game.is_over() }

// Whether each connected player who had yet to move still has, with the same hand or draft.
spec fn keeps_waiting(before: Town, after: Town) -> Bool {
  every index, seat in before.seats {
    if seat.presence is :here(_) and before.game is some(was) and was.is_waiting_for(index) {
      keeps_seats(before, after)
        and after.seats[index] == seat
        and after.game is some(now)
        and turns_taken(now) == turns_taken(was)
        and now.is_waiting_for(index)
        and now.view(index) == was.view(index)
    }
  }
}

// Whether every person has been away for two minutes.
spec fn has_lost_its_people(town: Town, now: MonotonicTime) -> Bool {
  every seat in town.seats {
    seat.presence is :computer(_) or (seat.presence is :away(since) and now - since >= 2m)
  }
}

// Whether the game was waiting for this player's remodeling.
spec fn is_remodeling(town: Town, seat: Int) -> Bool {
  town.game is some(game) and unfinished_draft(game, seat) is not none
}

// Whether nobody but this client was told anything, and nothing changed that another could see.
spec fn is_unnoticed(client: ClientId, before: Town, after: Town) -> Bool {
  identical(after, Town { ..before, game: after.game, mail: after.mail })
    and before.mail.is_prefix_of(after.mail)
    and (every message in after.mail[before.mail.size..] { message.to == client })
    and match (before.game, after.game) {
      (some(was), some(now)) => any seat in 0..before.seats.size {
        before.seats[seat].presence == :here(client) and is_private_to(seat, was, now)
      }
      (none, none) => true
      else => false
    }
}

// Whether every other person who was remodeling still is, with the same draft.
spec fn keeps_neighbors_drafts(client: ClientId, before: Town, after: Town) -> Bool {
  every index, seat in before.seats {
    if seat.presence != :here(client)
        and not seat.is_computer()
        and before.game is some(was)
        and unfinished_draft(was, index) is some(draft) {
      after.game is some(now) and unfinished_draft(now, index) == draft
    }
  }
}

// Whether each person whose remodeling has been ended, in a game that goes on, has `now` as the
// time when they were cut short.
spec fn records_who_was_cut_short(before: Town, after: Town, now: MonotonicTime) -> Bool {
  every seat in 0..before.seats.size {
    if not before.seats[seat].is_computer()
        and is_remodeling(before, seat)
        and before.game is some(was)
        and after.game is some(game) {
      (is_remodeling(after, seat) and turns_taken(game) == turns_taken(was))
        or after.seats.get(seat)?.cut_short == now
    }
  }
}

// Whether this player was cut short within ten seconds of this call, and hasn't said `done` since.
spec fn is_late(seat: Seat) -> Bool {
  seat.cut_short is some(since) and every Clock.monotonic() returned now { now - since < 10s }
}

// Whether just this player was told that they were late, and is no longer taken to be.
spec fn is_turned_away(seat: Int, before: Town, after: Town) -> Bool {
  identical(after, Town { ..before, seats: after.seats, mail: after.mail })
    and after.seats.size == before.seats.size
    and (every index, was in before.seats {
      after.seats[index] == if index == seat { Seat { ..was, cut_short: none } } else { was }
    })
    and if before.seats[seat].presence is :here(client) {
      after.mail == before.mail + [Message { to: client, text: "! That year has already ended." }]
    }
}

// Whether the game is waiting for a computer player.
spec fn awaits_computer(town: Town) -> Bool {
  town.game is some(game) and any index, seat in town.seats {
    seat.presence is :computer(_) and game.is_waiting_for(index)
  }
}

// Whether each person who had yet to finish the year has lost no move, connected or not.
spec fn leaves_people_their_turns(before: Town, after: Town) -> Bool {
  every index, seat in before.seats {
    if seat.presence is not :computer(_)
        and before.game is some(was)
        and has_yet_to_finish(was, index) {
      after.game is some(now) and keeps_turn(index, was, now)
    }
  }
}

// Whether a game that ended has left its result, and nothing else has changed the result. Only a
// game with nobody connected may be dropped without one, and then its players are noted.
spec fn keeps_result(before: Town, after: Town) -> Bool {
  if before.game is none or after.game is not none {
    return identical(after.outcome, before.outcome)
  }

  (notes_abandoned_game(before, after)
      and every seat in before.seats { seat.presence is not :here(_) })
    or (after.outcome is some(outcome)
      and is_result_for(before.seats, outcome)
      and outcome.keys_in_abandoned_games.is_empty())
}

// Whether the result has the names and keys of these seats, in order.
spec fn is_result_for(seats: [Seat], outcome: Outcome) -> Bool {
  outcome.keys.size == seats.size and every index, seat in seats {
    outcome.keys[index] == seat.key and outcome.game.players[index].name == seat.name
  }
}

// Whether any result is as it was, except that the keys that were in both it and this game have
// been noted, and no others.
spec fn notes_abandoned_game(before: Town, after: Town) -> Bool {
  opaque
  was = before.outcome else return after.outcome is none
  now = after.outcome else return false
  identical(now.game, was.game)
    and now.keys == was.keys
    and now.ended == was.ended
    and every key: Text {
      now.keys_in_abandoned_games.has(key)
        == (was.keys_in_abandoned_games.has(key)
          or (was.keys.has(key) and any seat in before.seats { seat.key == key }))
    }
}
