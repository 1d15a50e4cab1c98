// Talks to the server in a scene.
import server/scenarios { write_bytes }

// Sends a line on the named connection, which stays open, and returns what arrives.
pub fn send(connection: Str, line: Str) -> Text {
  write_bytes(connection, "{line}\n", 200ms).bytes().utf8_lossy()
}

pub fn receive(connection: Str) -> Text { write_bytes(connection, "", 200ms).bytes().utf8_lossy() }

// Seats the players in this order, starts a game, and reads all that they've been sent.
pub fn start_game(names: [Str]) {
  for name in names { _ = send(name, "join {name}") }
  _ = send(names[0], "start")
  for name in names { _ = receive(name) }
}

// Returns the last table of scores and the winner, from what a player heard as a game ended.
pub fn final_scores(heard: Str) -> Text {
  last_year = after(heard, "== The bills for 1701 ==\n")
  rows = after(after(last_year, "As assessor"), "\n\n")
  "{rows.cut_text("!\n").0}!\n"
}

// Returns the player's own bill, from the same.
pub fn last_bill(heard: Str) -> Text {
  "{after(heard, "== The bills for 1701 ==\n").cut_text("\n\n").0}\n"
}

fn after(text: Str, marker: Str) -> Text {
  text.cut_text(marker).1 else panic("no `{marker}` in: {text}")
}
