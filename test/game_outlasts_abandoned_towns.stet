// A game whose players are cut off is still there after a visitor has started and left more games
// than the server holds.
import net
import tasks
import ./harness { connect, start_game, with_server }

const abandoned_games = 10_500

// Has ann order a job, cuts both players off, and returns the lines that take their seats back.
fn interrupt_game(port: net.Port) -> List<Text> {
  var players = start_game(port, "bath")
  players[0].say("levy 1 3 7\nopen n1\nbrick n1")
  _ = players[0].read_to("brick n1 (")
  players.map(player => copy player.rejoin_line)
}

fn main() {
  with_server([], port => {
    rejoins = interrupt_game(port)
    tasks.each_index(abandoned_games, max_tasks: 50, game => { _ = start_game(port, "left{game}") })

    for seat, sign in ["brick n1 (", "bob is back."] {
      var player = connect(port)
      player.say(rejoins[seat])
      _ = player.read_to(sign)
    }
  })
}
