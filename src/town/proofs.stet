// The stages by which `act` and `tick` are proved, and the lemmas that join them.
part of town

// What holds after any number of moves in one game, whoever makes them.
spec fn is_played_on(before: Town, after: Town) -> Bool {
  keeps_time(before, after)
    and keeps_result(before, after)
    and (is_held_by_nobody(before) or not is_held_by_nobody(after))
    and (after.game is none or (before.game is not none and keeps_seats(before, after)))
}

// What holds after a person has started a game, levied or said `done`.
spec fn is_persons_move(client: ClientId, before: Town, after: Town) -> Bool {
  keeps_neighbors_drafts(client, before, after)
    and (after.game is none
      or if before.game is none { is_just_started(after) } else { keeps_seats(before, after) })
    and keeps_time(before, after)
    and keeps_result(before, after)
}

spec fn is_just_started(town: Town) -> Bool {
  town.game is some(game) and any index, seat in town.seats {
    seat.presence is :here(_) and has_yet_to_finish(game, index)
  }
}

spec fn is_computers_work(before: Town, after: Town) -> Bool {
  opaque
  is_played_on(before, after)
    and leaves_people_their_turns(before, after)
    and (after.game is none or after.seats == before.seats)
}

spec fn is_cut_short(seat: Int, before: Town, after: Town, now: MonotonicTime) -> Bool {
  opaque
  is_played_on(before, after)
    and (before.seats.get(seat)?.presence is some(:here(_)) or keeps_waiting(before, after))
    and notes_cut_short(before, after, now)
    and if after.game is not none {
      every index, was in before.seats {
        after.seats[index] == was or after.seats[index].cut_short == now
      }
    }
}

// What holds at each stage of a tick.
spec fn is_ticking(before: Town, after: Town, now: MonotonicTime) -> Bool {
  opaque
  is_played_on(before, after)
    and (now >= before.deadline or keeps_waiting(before, after))
    and notes_cut_short(before, after, now)
}

proof fn computers_play_on(first: Town, second: Town, third: Town) {
  require is_computers_work(first, second), is_computers_work(second, third)

  claim is_computers_work(first, third)
}

proof fn computers_follow_a_person(client: ClientId, first: Town, second: Town, third: Town) {
  require is_persons_move(client, first, second), is_computers_work(second, third)

  claim keeps_neighbors_drafts(client, first, third)
  claim keeps_time(first, third)
  claim keeps_result(first, third)
  claim is_held_by_nobody(second) or not is_held_by_nobody(third)
}

proof fn tick_goes_on(seat: Int, first: Town, second: Town, third: Town, now: MonotonicTime) {
  require is_ticking(first, second, now), is_cut_short(seat, second, third, now)
  require now >= second.deadline or second.seats.get(seat)?.presence is some(:away(_))

  claim is_ticking(first, third, now)
}

proof fn computers_follow_a_tick(first: Town, second: Town, third: Town, now: MonotonicTime) {
  require is_ticking(first, second, now), is_computers_work(second, third)

  claim is_ticking(first, third, now)
}
