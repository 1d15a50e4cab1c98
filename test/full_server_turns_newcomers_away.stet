// With 64 MB the server takes 256 connections. It turns the next away and keeps those that it has,
// until one of them leaves. A scene can't show this, since it has no memory limit.
import net
import tasks
import ./harness { join, with_server }

const connections = 256

// Returns all that a new connection is sent before the server closes it.
fn knock(port: net.Port) -> Text {
  socket = net.connect("127.0.0.1", port)
  var heard = ""
  while socket.next() is some(bytes) { heard.add(bytes.utf8_lossy()) }
  heard
}

fn main() {
  with_server([], megabytes: 64, port => {
    var players = List.filled_by(connections, town => join(port, "ann", "town{town}"))
    answer = knock(port)
    if answer != "The server is full. Try again later.\n" { panic("one too many got: {answer}") }

    for edit player in players {
      player.say("look")
      _ = player.read_to("In town: ann.")
    }

    players[0].say("quit")
    _ = players[0].read_to("Goodbye.\n")
    _ = players.remove(0)
    _ = tasks.sleep(1s)  // The server frees the place once it sees that this end has closed too.
    _ = join(port, "bob", "bath")
  })
}
