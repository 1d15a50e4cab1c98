// Looks at every town once a second, and ticks those that have something due.
//
// A tick takes far longer for each hard player that it sets thinking, and a visitor can have
// thousands of such games run out of time together. So the towns are divided into groups, each with
// a clock of its own, and none waits for the others' ticks.
import shared_state
import tasks
import ./state { Shared, State }
import ./town { Town, max_players }

const tick_time = 1s
const max_ticks_at_once = 32  // Lines and other clocks wait while these run.

// A town is vacant if nobody is connected to it.
type Group = occupied(hard_players: Int) | vacant

// A person has one of an occupied town's seats, so hard players never have them all.
const groups: List<Group> = List.filled_by(max_players, count => Group.occupied(count)) + [:vacant]

fn group_of(town: Town) -> Group {
  if town.has_anyone_here() { :occupied(town.hard_players()) } else { :vacant }
}

// Ends overdue turns and closes deserted towns, until the server stops.
pub fn keep_time() {
  tasks.each_index(groups.size, index => run_clock(groups[index]))
}

fn run_clock(group: Group) {
  var rest = tick_time
  while tasks.sleep(rest) is :woke {
    now = Clock.monotonic()
    due = shared_state.read(Shared, server => due_towns(server, group, now))

    // An isolated call waits for a round of the other tasks, so several are made at once.
    tasks.each_index(due.size, max_tasks: max_ticks_at_once, index => tick_town(due[index]))
    rest = max(now + tick_time - Clock.monotonic(), 0s)
  }
}

// The most overdue come first.
fn due_towns(server: State, group: Group, now: MonotonicTime) -> List<Text> {
  server.towns
    .keys_where((_, town) => town.needs_tick(now) and group_of(town) == group)
    .sorted_by(name => server.towns.at(name).deadline)
}

// A panic here holds up no other town.
fn tick_town(town: Str) {
  tasks.isolated(
    () => shared_state.change(Shared, (server, tx) => server.tick(edit tx, town))
  ) catch why {
    Log.line("a town's turn couldn't be ended: {why}")
  }
}
