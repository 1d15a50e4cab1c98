// The stages by which `act` and `tick` are proved, and the lemmas that join them. `act` is a
// person's move, and then the computer players'. `tick` forces a move for each overdue player, and
// the computer players follow each one. A `holds_…` function says what one such stage keeps true.
part of town

// What holds after any number of moves in one game, whoever makes them: the town's claims about
// time and results, and that the seats stay the same while the game lasts.
spec fn holds_after_any_moves(before: Town, after: Town) -> Bool {
  keeps_time(before, after)
    and keeps_result(before, after)
    and (is_held_by_nobody(before) or not is_held_by_nobody(after))
    and (after.game is none or (before.game is not none and keeps_seats(before, after)))
}

// What holds after a person has started a game, levied or said `done`.
spec fn holds_after_persons_move(client: ClientId, before: Town, after: Town) -> Bool {
  keeps_neighbors_drafts(client, before, after)
    and (after.game is none
      or if before.game is none { is_just_started(after) } else { keeps_seats(before, after) })
    and keeps_time(before, after)
    and keeps_result(before, after)
}

// Whether a connected person has yet to finish the year, so computer players can't end the game.
spec fn is_just_started(town: Town) -> Bool {
  town.game is some(game) and any index, seat in town.seats {
    seat.presence is :here(_) and has_yet_to_finish(game, index)
  }
}

// What holds after any number of moves by computer players. Beyond what all moves keep, no person
// has lost a turn, and no seat has changed at all.
spec fn holds_after_computer_moves(before: Town, after: Town) -> Bool {
  opaque
  holds_after_any_moves(before, after)
    and leaves_people_their_turns(before, after)
    and (after.game is none or after.seats == before.seats)
}

// What holds after the town has made one move for this seat, having waited long enough. If its
// player is away, nobody who is connected has lost a turn. A seat changes only to record `now`.
spec fn holds_after_forced_move(seat: Int, before: Town, after: Town, now: MonotonicTime) -> Bool {
  opaque
  holds_after_any_moves(before, after)
    and (before.seats.get(seat)?.presence is some(:here(_)) or keeps_waiting(before, after))
    and records_who_was_cut_short(before, after, now)
    and if after.game is not none {
      every index, was in before.seats {
        after.seats[index] == was or after.seats[index].cut_short == now
      }
    }
}

// What holds from the start of a tick to any point in it, after any number of forced moves and
// computer moves. Before the deadline, nobody who is connected has lost a turn.
spec fn holds_throughout_tick(before: Town, after: Town, now: MonotonicTime) -> Bool {
  opaque
  holds_after_any_moves(before, after)
    and (now >= before.deadline or keeps_waiting(before, after))
    and records_who_was_cut_short(before, after, now)
}

proof fn computers_play_on(first: Town, second: Town, third: Town) {
  require holds_after_computer_moves(first, second), holds_after_computer_moves(second, third)

  claim holds_after_computer_moves(first, third)
}

proof fn computers_follow_a_person(client: ClientId, first: Town, second: Town, third: Town) {
  require holds_after_persons_move(client, first, second), holds_after_computer_moves(second, third)

  claim keeps_neighbors_drafts(client, first, third)
  claim keeps_time(first, third)
  claim keeps_result(first, third)
  claim is_held_by_nobody(second) or not is_held_by_nobody(third)
}

proof fn forced_move_continues_tick(
  seat: Int,
  first: Town,
  second: Town,
  third: Town,
  now: MonotonicTime,
) {
  require holds_throughout_tick(first, second, now),
    holds_after_forced_move(seat, second, third, now)
  require now >= second.deadline or second.seats.get(seat)?.presence is some(:away(_))

  claim holds_throughout_tick(first, third, now)
}

proof fn computers_continue_tick(first: Town, second: Town, third: Town, now: MonotonicTime) {
  require holds_throughout_tick(first, second, now), holds_after_computer_moves(second, third)

  claim holds_throughout_tick(first, third, now)
}
