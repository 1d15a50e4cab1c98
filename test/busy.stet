// Times turns and joins on the built server while 9,000 connections, each in a game against five
// hard players, keep it busy.
import io
import net
import settings
import tasks
import unix
import ./harness { Player, check_turns, found_town, join, with_server }

const turn_time = 5s
const max_overrun = 3s
const max_time_to_join = 10s
const visitors = 9000

fn seat_visitors(port: net.Port) -> List<Player> {
  var players = tasks.map_index(visitors, max_tasks: 100, town => {
    var player = join(port, "v", "busy{town}")
    player.say("invite hard\n".repeat(5))
    _ = player.read_to("locke (hard) moves")
    player
  })

  tasks.each(edit players, max_tasks: 100, (_, player) => {
    player.say("start\nlevy 1 3 7")
    _ = player.read_to("locke is done")
  })

  players
}

// Sends more than the server can get through in this test, and reads the replies.
fn ask_pay(player: Player) {
  player.say("pay\n".repeat(2000))
  player.ignore_replies()
}

// Two people arrive, invite these computer players, start a game and stay silent.
fn watch_turns(port: net.Port, town: Str, invitations: Str) {
  :whole(seated) = tasks.within(max_time_to_join, () => found_town(port, town))
    else panic("two people couldn't join")
  var players = seated
  players[0].say(invitations)
  check_turns(edit players[0], turn_time, max_overrun)
}

fn main() {
  if Process.resource_limit(:files) is :ok(files, _) and files < 2 * visitors + 500 {
    io.save(settings.path("SKIP_FILE") else panic("SKIP_FILE isn't set"), "too few open files")
    return
  }

  with_server(["--turn-seconds", "{turn_time.seconds()}"], port => {
    busy = seat_visitors(port)
    tasks.cancel_when(
      () => {
        _ = tasks.sleep(2s)
        tasks.map(["", "invite easy"], invitations => {
          watch_turns(port, "quiet{invitations.size}", invitations)
        })
      },
      () => tasks.each_index(busy.size, index => ask_pay(busy[index])) catch why {
        panic("a visitor was cut off: {why}")
      },
    )
  })
}
