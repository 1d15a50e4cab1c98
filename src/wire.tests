// Talks to the server in a scene.
import server/scenarios { write_bytes }

// Sends a line on the named connection, which stays open, and returns what arrives.
pub fn send(connection: Str, line: Str) -> Text {
  write_bytes(connection, "{line}\n", 200ms).bytes().utf8_lossy()
}

pub fn receive(connection: Str) -> Text { write_bytes(connection, "", 200ms).bytes().utf8_lossy() }

// Seats the players in this order, starts a game, and reads all that they've been sent.
pub fn start_game(names: [Str]) {
  for name in names { _ = send(name, "join {name}") }
  _ = send(names[0], "start")
  for name in names { _ = receive(name) }
}
