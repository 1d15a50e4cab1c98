// A player's last lines are run when they hang up without reading, though the replies can't be
// sent. A scene can't show this, since its writes wouldn't fail.
import ./harness { start_game, with_server }

fn main() {
  with_server([], port => {
    var seats = start_game(port, "bath")
    _ = seats[0].read_to("\n")
    seats[0].say("levy 1 3 7\nopen n1\nbrick n1\nopen n2\nbrick n2\nopen n2\ndone")
    _ = seats.remove(0)
    if not seats[0].read_to("ann has gone away.").contains("ann is done.") {
      panic("a move was lost")
    }
  })
}
