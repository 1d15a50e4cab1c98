// However a visitor uses a small server's memory, its players stay connected, and people can still
// join and rejoin. The visitor fills it with the largest towns, and then holds nearly all of its
// connections in each way that costs memory.
import net
import tasks
import ./harness {
  Player, connect, join, must_stay_connected, seat_against_five, start_game, while_asking_pay,
  with_server,
}

const megabytes = 32
const connections = 120  // The server takes four for each MB.
const abandoned_towns = 400

// What the visitor's connections do.
type Habit = play_flat_out | play_in_bursts | ask_flat_out | stop_reading | fall_behind

// Leaves a result and a game in its last year, with six houses that have every bay open.
fn leave_largest_town(port: net.Port, town: Str) {
  var players = List.filled_by(6, seat => join(port, "longestname{seat}", town))
  for year in 0..12 {
    if year % 6 == 0 { players[0].say("start") }
    _ = players[year % 6].read_to("you are the assessor")
    players[year % 6].say("levy 1 3 4 5 6 7 8 9")
    opens = ["n", "e", "s", "w"].map(wall => "open {wall}{year % 6 + 1}\n").join("")
    for edit player in players {
      _ = player.read_to("Then say `done`.")
      player.say("{opens}brick n1\nopen n1\n{if year < 11 { "done" } else { "pay" }}")
    }

    if year == 5 { _ = players[0].read_to("The tax is repealed") }
  }

  for edit player in players { _ = player.read_to("would get") }
}

// Five connections share a town. All but the first stop reading, and it then gives them just under
// 64 KB of news.
fn fall_behind(port: net.Port, town: Str) {
  players = List.filled_by(5, seat => join(port, "v{seat}", town))
  tasks.each_index(players.size, seat => {
    if seat > 0 { return players[seat].keep_saying("rules") }
    _ = tasks.sleep(3s)
    players[0].say("invite\ndismiss wren\n".repeat(400))
    players[0].ignore_replies()
  })
}

// Goes on until it's canceled.
fn indulge(port: net.Port, habit: Habit, visitor: Int) {
  town = "t{Int(habit)}x{visitor}"
  if habit is :fall_behind {
    if visitor % 5 == 0 { fall_behind(port, town) }
    return
  }

  player = seat_against_five(port, town, then: "start\nlevy 1 3 7")
  match habit {
    :play_flat_out => player.pester("start\nlevy 1 3 7\ndone")
    :play_in_bursts => tasks.cancel_when(
      () => {
        while tasks.sleep(2s) is :woke {
          player.say("done\n".repeat(6) + "start\nlevy 1 3 7\ndone")
        }
      },
      () => player.ignore_replies(),
    )
    :ask_flat_out => player.pester("look\nhouse\nrules")
    :stop_reading | :fall_behind => player.keep_saying("look")
  }
}

// Ann takes her seat from a new connection, and two people meet in a new town.
fn check_lets_people_in(port: net.Port, edit ann: Player, town: Str) {
  var again = connect(port)
  again.say(ann.rejoin_line)
  _ = again.read_to("This turn ends in")
  swap(edit ann.socket, edit again.socket)
  _ = start_game(port, town)
}

fn main() {
  with_server(["--turn-seconds", "3600"], megabytes: megabytes, port => {
    var london = start_game(port, "london")
    london[0].say("levy 1 3 7")
    while_asking_pay(edit london, () => tasks.each_index(abandoned_towns, max_tasks: 10, town => {
      leave_largest_town(port, "longtown{town.zero_pad(4)}")
    }))

    for habit in Habit.all {
      tasks.cancel_when(
        () => {
          while_asking_pay(edit london, () => { _ = tasks.sleep(6s) })
          check_lets_people_in(port, edit london[0], "new{Int(habit)}")
        },
        () => must_stay_connected("a visitor", () => {
          tasks.each_index(connections, visitor => indulge(port, habit, visitor))
        }),
      )
      _ = tasks.sleep(1s)
    }
  })
}
