test "a streak ends with a second's pause, and not with a wait in the queue" {
  var now = Clock.monotonic(), streak = new_streak()
  for (gap, length) in [(0s, 0), (0s, 1), (999ms, 2), (1s, 0), (0s, 1), (1m, 0)] {
    now += gap
    expect streak.length(now) == length
    streak.add(now, now + 5s)
    now += 5s
  }
}

type Crowd = Int where 0 <= it <= 150
type Length = Int where 0 <= it <= 3

test "lines are called 64 at a time, by turns for the shortest streak and the longest wait" (
  arrivals: List<(Crowd, Length)>,
) {
  var queue = new(), issued = List<Ticket>(), waiting = List<(Ticket, Int)>()
  for (crowd, streak) in arrivals {
    for client in 0..crowd {
      ticket = queue.enter(client, streak)
      issued.push(ticket)
      waiting.push((ticket, streak))
    }

    queue.call_next()
    for turn in 0..64 {
      shortest = waiting.find_min_by(line => line.1) else break
      _ = waiting.remove(if turn % 2 == 0 { shortest } else { 0 })
    }

    expect issued.filter(ticket => queue.is_waiting(ticket)) == waiting.map(line => line.0)
    expect queue.has_anyone() == not waiting.is_empty()
  }
}
