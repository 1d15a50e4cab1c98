// People can join, and their turns end on time, while visitors keep many hard computer players
// thinking.
import net
import tasks
import ./harness {
  Player, TimeLimits, must_stay_connected, seat_against_five, watch_turns, with_server,
}

const limits = TimeLimits { turn_time: 5s, max_overrun: 2s, max_time_to_join: 5s }
const visitors = 200
const abandoned_games = 10_000

// Ten games are watched, and half of them have a computer player.
const invitations: List<Text> =
  List.filled_by(10, game => if game % 2 == 1 { "invite hard" } else { "" })

fn start_against_five(port: net.Port, town: Str) -> Player {
  var player = seat_against_five(port, town, then: "start")
  _ = player.read_to("This turn ends in")
  player
}

// Plays game after game without waiting for replies, until it's canceled. Returns how many ended.
fn play_flat_out(port: net.Port, visitor: Int) -> Int {
  var player = start_against_five(port, "busy{visitor}"), games = 0
  game = "levy 1 3 7\n{"done\n".repeat(6)}start"
  must_stay_connected("a visitor", () => {
    player.say(game)
    loop {
      player.say(game)
      _ = player.read_to("The tax is repealed")
      games += 1
    }
  })

  games
}

// Fills the server with games that are left to run out of time together, and waits to be canceled.
fn leave_games(port: net.Port) {
  must_stay_connected("a visitor", () => tasks.each_index(abandoned_games, max_tasks: 200, game => {
    _ = start_against_five(port, "left{game}")
  }))

  _ = tasks.sleep(forever)
}

fn main() {
  with_server(["--turn-seconds", "{limits.turn_time.seconds()}"], port => {
    (_, games) = tasks.race(
      () => must_stay_connected("a silent player", () => {
        watch_turns(port, "early", invitations, limits)
      }),
      () => tasks.map_index(visitors, visitor => play_flat_out(port, visitor)) catch why {
        panic("a visitor was refused: {why}")
      },
    )
    if games.has(0) { panic("a visitor never finished a game") }

    tasks.cancel_when(() => watch_turns(port, "late", invitations, limits), () => leave_games(port))
  })
}
