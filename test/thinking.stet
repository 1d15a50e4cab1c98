// Times turns on the built server while visitors keep many hard computer players thinking.
import net
import tasks
import ./harness { Player, check_turns, found_town, join, with_server }

const turn_time = 5s
const max_overrun = 2s
const max_time_to_join = 5s

const visitors = 200
const watched_games = 10

fn invite_five(port: net.Port, town: Str) -> Player {
  player = join(port, "ann", town)
  player.say("invite hard\n".repeat(5))
  player
}

// Plays game after game without waiting for replies, until it's canceled. Returns how many ended.
fn play_flat_out(port: net.Port, visitor: Int) -> Int {
  var player = invite_five(port, "busy{visitor}"), games = 0
  game = "start\nlevy 1 3 7\n{"done\n".repeat(6)}"
  {
    player.say(game)
    loop {
      player.say(game)
      _ = player.read_to("The tax is repealed")
      games += 1
    }
  } catch why {
    if not tasks.is_canceled() { panic("a visitor was cut off: {why}") }
  }

  games
}

// People arrive while the server is busy, and then stay silent.
fn watch_turns(port: net.Port) {
  tasks.each_index(watched_games, game => {
    _ = tasks.sleep(2s + 1ms * Random.below(turn_time.ms()))
    :whole(town) = tasks.within(max_time_to_join, () => found_town(port, "watched{game}"))
      else panic("two people couldn't join")
    var players = town
    check_turns(edit players[0], turn_time, max_overrun)
  })
}

fn main() {
  with_server(["--turn-seconds", "{turn_time.seconds()}"], port => {
    (_, games) = tasks.race(
      () => watch_turns(port) catch why { panic("a silent player was cut off: {why}") },
      () => tasks.map_index(visitors, visitor => play_flat_out(port, visitor)) catch why {
        panic("a visitor was refused: {why}")
      },
    )
    if games.has(0) { panic("a visitor never finished a game") }
  })
}
