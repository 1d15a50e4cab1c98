// People can join, and their turns end on time, while visitors keep many hard computer players
// thinking.
import net
import tasks
import ./harness { Player, check_turns, connect, found_town, with_server }

const turn_time = 5s
const max_overrun = 2s
const max_time_to_join = 5s

const visitors = 200
const abandoned_games = 10_000
const watched_games = 10

// Returns a visitor who has started a game against five hard players.
fn start_against_five(port: net.Port, town: Str) -> Player {
  var player = connect(port)
  player.say("join ann {town}\n{"invite hard\n".repeat(5)}start")
  _ = player.read_to("This turn ends in")
  player
}

// Plays game after game without waiting for replies, until it's canceled. Returns how many ended.
fn play_flat_out(port: net.Port, visitor: Int) -> Int {
  var player = start_against_five(port, "busy{visitor}"), games = 0
  game = "levy 1 3 7\n{"done\n".repeat(6)}start"
  {
    player.say(game)
    loop {
      player.say(game)
      _ = player.read_to("The tax is repealed")
      games += 1
    }
  } catch why {
    if not tasks.is_canceled() { panic("a visitor was cut off: {why}") }
  }

  games
}

// People arrive while the server is busy, and then stay silent. Half of them invite a computer
// player.
fn watch_turns(port: net.Port, prefix: Str) {
  tasks.each_index(watched_games, game => {
    _ = tasks.sleep(2s + 1ms * Random.below(turn_time.ms()))
    :whole(town) = tasks.within(max_time_to_join, () => found_town(port, "{prefix}{game}"))
      else panic("two people couldn't join")
    var players = town
    if game % 2 == 1 { players[0].say("invite hard") }
    check_turns(edit players[0], turn_time, max_overrun)
  })
}

// Fills the server with games that are left to run out of time together, and waits to be canceled.
fn leave_games(port: net.Port) {
  tasks.each_index(abandoned_games, max_tasks: 200, game => {
    _ = start_against_five(port, "left{game}")
  }) catch why {
    if not tasks.is_canceled() { panic("a visitor was cut off: {why}") }
  }

  _ = tasks.sleep(forever)
}

fn main() {
  with_server(["--turn-seconds", "{turn_time.seconds()}"], port => {
    (_, games) = tasks.race(
      () => watch_turns(port, "early") catch why { panic("a silent player was cut off: {why}") },
      () => tasks.map_index(visitors, visitor => play_flat_out(port, visitor)) catch why {
        panic("a visitor was refused: {why}")
      },
    )
    if games.has(0) { panic("a visitor never finished a game") }

    tasks.cancel_when(() => watch_turns(port, "late"), () => leave_games(port))
  })
}
