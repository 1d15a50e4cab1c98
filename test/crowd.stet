// Times turns on the built server while it's crowded. A simulation can't show this, since work
// takes no time there, and its tasks don't queue for the core as real ones do.
import tasks
import ./harness { Player, found_town, start_game, with_server }

const turn_time = 5s

// The server looks at its clock once a second. The rest is for a slow machine.
const max_overrun = 4s

const abandoned_games = 8000
const busy_games = 200
const watched_games = 40

// Asks questions as fast as the server answers them, until it's canceled.
fn pester(player: Player) {
  questions = "look\nhouse\n".repeat(100)
  tasks.cancel_when(
    () => {
      while player.socket.next() is not none {}
    } catch _ {},
    () => {
      loop { player.say(questions) }
    } catch _ {},
  )
}

// Starts a game in which nobody moves, and times a turn of each kind: to levy, and to remodel.
fn check_turns(edit player: Player) {
  asked = Clock.monotonic()
  player.say("start")
  _ = player.read_to("This turn ends in")
  for turn in 1..=2 {
    began = Clock.monotonic()
    _ = player.read_to("This turn ends in")
    took = Clock.monotonic() - began
    if took > turn_time + max_overrun { panic("a turn of {turn_time} lasted {took}") }

    // `began` can be late, since it's when the news arrived, but `asked` can't.
    if Clock.monotonic() - asked < turn_time * turn { panic("turn {turn} ended early") }
  }
}

fn main() {
  with_server(["--turn-seconds", "{turn_time.seconds()}"], port => {
    // The watched towns are founded at intervals, so that they're spread among the others.
    var watched = List<List<Player>>()
    for batch in 0..watched_games {
      tasks.each_index(abandoned_games / watched_games, max_tasks: 50, game => {
        _ = start_game(port, "left{batch}x{game}")
      })

      watched.push(found_town(port, "watched{batch}"))
    }

    var busy = List<Player>()
    for game in 0..busy_games { busy.append(start_game(port, "busy{game}")) }

    tasks.cancel_when(
      () => tasks.each(edit watched, (_, players) => {
        _ = tasks.sleep(1ms * Random.below(turn_time.ms()))
        check_turns(edit players[0])
      }),
      () => tasks.each_index(busy.size, index => pester(busy[index])),
    )
  })
}
