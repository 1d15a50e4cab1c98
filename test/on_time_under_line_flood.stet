// People can join, and their turns end on time, while 9,000 connections flood the server with
// lines. Each of those is in a game against five hard players.
import io
import net
import settings
import tasks
import unix
import ./harness {
  Player, TimeLimits, must_stay_connected, seat_against_five, watch_turns, with_server,
}

const limits = TimeLimits { turn_time: 5s, max_overrun: 3s, max_time_to_join: 10s }
const visitors = 9000

fn seat_visitors(port: net.Port) -> List<Player> {
  var players = tasks.map_index(visitors, max_tasks: 100, town => {
    var player = seat_against_five(port, "busy{town}", then: "")
    _ = player.read_to("locke (hard) moves")
    player
  })

  tasks.each(edit players, max_tasks: 100, (_, player) => {
    player.say("start\nlevy 1 3 7")
    _ = player.read_to("locke is done")
  })

  players
}

// What a visitor keeps doing. Each takes a different way through the server.
type Habit = ask_pay | play_flat_out | play_in_bursts | read_rules | make_mistakes | press_enter

// Sends more than the server can get through, until it's canceled.
fn indulge(player: Player, habit: Habit) {
  game = "start\nlevy 1 3 7\n" + "done\n".repeat(6)
  _ = tasks.all(
    () => player.ignore_replies(),
    () => must_stay_connected("a visitor", () => {
      match habit {
        :ask_pay => player.say("pay\n".repeat(2000))
        :play_flat_out => player.say(game.repeat(200))
        :play_in_bursts => while tasks.sleep(3s) is :woke { player.say(game) }
        :read_rules => player.say("rules\n".repeat(2000))
        :make_mistakes => player.say("dance\nundo\n".repeat(1000))
        :press_enter => player.say("\n".repeat(8000))
      }
    }),
  )
}

fn check_under_load(habits: [Habit]) {
  invitations: List<Text> = ["", "invite easy", "invite hard", "invite hard\n".repeat(4)]
  with_server(["--turn-seconds", "{limits.turn_time.seconds()}"], port => {
    busy = seat_visitors(port)
    tasks.cancel_when(
      () => watch_turns(port, "quiet", invitations + invitations, limits),
      () => tasks.each_index(visitors, index => indulge(busy[index], habits[index % habits.size])),
    )
  })
}

fn main() {
  if Process.resource_limit(:files) is :ok(files, _) and files < 2 * visitors + 500 {
    io.save(settings.path("SKIP_FILE") else panic("SKIP_FILE isn't set"), "too few open files")
    return
  }

  check_under_load([:ask_pay])
  check_under_load(Habit.all)
}
