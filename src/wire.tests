// Talks to the server in a scene.
import server/scenarios { write_bytes }

// Sends a line on the named connection, which stays open, and returns what arrives.
pub fn send(connection: Str, line: Str) -> Text {
  write_bytes(connection, "{line}\n", 200ms).bytes().utf8_lossy()
}

pub fn receive(connection: Str) -> Text { write_bytes(connection, "", 200ms).bytes().utf8_lossy() }

// Returns the line that takes a seat back, from what `join` said.
pub fn rejoin_line(welcome: Str) -> Text {
  (welcome.cut_text("come back with: ").1 else panic("no key")).cut('\n').0
}

// Founds a town with just these players, in this order, starts a game, and reads all that they've
// been sent. Returns the line that takes each one's seat back.
pub fn start_game(names: [Str], town: Str = "london") -> ignorable List<Text> {
  rejoins = names.map(name => rejoin_line(send(name, "join {name} {town}")))
  expect send(names[0], "start").contains("== 1696, year 1 of ")
  for name in names { _ = receive(name) }
  rejoins
}

// Plays a game of two or three until everyone is remodeling in its last year.
pub fn play_to_last_turn(names: [Str]) {
  for turn in 0..6 {
    expect send(names[turn % names.size], "levy 1 3 7").contains("year {turn + 1} of 6")
    if turn < 5 {
      for name in names { _ = send(name, "done") }
    }
  }
}

// Returns the last table of scores and the winner, from what a player heard as a game ended. A game
// of two, three or six ends in 1701, one of four in 1703, and one of five in 1700.
pub fn final_scores(heard: Str, last_year: Int) -> Text {
  rows = after(after(bills_for(heard, last_year), "As assessor"), "\n\n")
  "{rows.cut_text("!\n").0}!\n"
}

// Returns the player's own bill for a year, from what they heard as it ended.
pub fn own_bill(heard: Str, year: Int) -> Text { "{bills_for(heard, year).cut_text("\n\n").0}\n" }

fn bills_for(heard: Str, year: Int) -> Text { after(heard, "== The bills for {year} ==\n") }

fn after(text: Str, marker: Str) -> Text {
  text.cut_text(marker).1 else panic("no `{marker}` in: {text}")
}
