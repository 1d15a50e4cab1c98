// A player's last lines are run when they hang up without reading, though the replies can't be
// sent. A scene can't show this, since its writes wouldn't fail.
import net
import tasks
import ./harness { start_game, with_server }

// Ann starts a game, waits, sends these lines and `done`, and hangs up.
fn hang_up_after(port: net.Port, town: Str, pause: Duration, lines: Str) {
  var seats = start_game(port, town)
  _ = seats[0].read_to("\n")
  _ = tasks.sleep(pause)
  seats[0].say("{lines}done")
  _ = seats.remove(0)
  if not seats[0].read_to("ann has gone away.").contains("ann is done.") {
    panic("a move was lost in {town}")
  }
}

fn main() {
  with_server([], port => {
    hang_up_after(port, "bath", 0s, "levy 1 3 7\nopen n1\nbrick n1\nopen n2\nbrick n2\nopen n2\n")

    // After a second's pause, all of ten lines are run.
    hang_up_after(port, "york", 1.5s, "levy 1 3 7\n" + "pay\n".repeat(8))
  })
}
