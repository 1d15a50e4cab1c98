// With 256 MB, players stay connected, and people can still join and rejoin, while a visitor holds
// 950 connections, abandons 12,000 towns and then plays on the 950.
import net
import tasks
import ./harness { Player, connect, join, start_game, while_asking_pay, with_server }

const idle_connections = 950
const abandoned_towns = 12_000

// Leaves the town with both a result and a game, against five hard players.
fn play_on(edit player: Player) {
  player.invite_five_hard(then: "start\nlevy 1 3 7\n" + "done\n".repeat(6))
  player.say("start\nlevy 1 3 7\ndone\npay")
  _ = player.read_to("would get")
}

fn visit(port: net.Port) {
  var idle = tasks.map_index(idle_connections, max_tasks: 20, town => join(port, "v", "idle{town}"))
  tasks.each_index(abandoned_towns, max_tasks: 20, town => {
    var visitor = join(port, "v", "left{town}")
    play_on(edit visitor)
  })

  tasks.each(edit idle, (_, visitor) => play_on(edit visitor))
}

fn main() {
  with_server(["--turn-seconds", "3600"], megabytes: 256, port => {
    var london = start_game(port, "london"), cat = join(port, "cat", "bath")
    london[0].say("levy 1 3 7\nopen n1\nbrick n1")
    _ = london[0].read_to("brick n1 (")
    while_asking_pay(edit london, () => visit(port))

    rejoin = copy london[0].rejoin_line
    _ = london.remove(0)  // Ann is cut off as the visitor hangs up.
    _ = tasks.sleep(1s)
    var ann = connect(port)
    ann.say(rejoin)
    _ = ann.read_to("brick n1 (")
    _ = london[0].read_to("ann is back.")

    _ = join(port, "dan", "bath")
    _ = cat.read_to("In town: cat, dan.")
    _ = join(port, "eve", "york")
  })
}
