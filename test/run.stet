// Plays many full games at once on the built server, over real sockets, and checks each printed
// bill.
import net
import tasks
import ./harness { Player, join, start_game, with_server }

const towns = 50
const players = 6

fn last_number(line: Str) -> Int {
  (line.words().last() else "").to_int() else panic("no amount in: {line}")
}

// The items must add up to the tax, and list as many different openings as the house has.
fn check_bill(edit player: Player, year: Int, openings: Int) {
  _ = player.read_to("== The bills for {year} ==\n")
  items = player.read_to("  Tax: ")
  listed = items.lines().flat_map(line => (line.words().first() else "").split('+').list())
  if listed.size != openings or Set.of(listed.map(bay => "{bay}")).size != openings {
    panic("expected {openings} openings in: {items}")
  }

  if items.lines().sum(line => last_number(line)) != last_number(player.read_to("\n")) {
    panic("the items don't add up: {items}")
  }
}

// Opens a bay if it's bricked up, and returns whether it was.
fn open_bay(edit player: Player, bay: Str) -> Bool {
  player.say("open {bay}")
  _ = player.read_to(bay)
  not player.read_to("\n").contains("already open")
}

fn play_town(port: net.Port, town: Int) {
  var seats = List<Player>(), openings = List.filled(players, 12)
  for seat in 0..players { seats.push(join(port, "p{seat}", "town{town}")) }
  seats[0].say("start")
  for turn in 0..players {
    _ = seats[turn].read_to("you are the assessor")
    seats[turn].say("levy {1 + town % 2} 3 4 5 6 7 8 9")
    for seat in 0..players {
      _ = seats[seat].read_to("Then say `done`.")

      // By the last year, every bay of every house is open.
      for wall in ["n", "e", "s", "w"] {
        if open_bay(edit seats[seat], "{wall}{turn + 1}") { openings[seat] += 1 }
      }

      seats[seat].say("done")
    }

    for seat in 0..players { check_bill(edit seats[seat], 1696 + turn, openings[seat]) }
  }

  if openings.any(count => count != 24) { panic("some bays stayed bricked up") }
  for edit player in seats { _ = player.read_to("The tax is repealed") }
}

// A player's last lines count, though their replies can't be sent. A scene's writes wouldn't fail.
fn hang_up_after_moving(port: net.Port) {
  var seats = start_game(port, "bath")
  _ = seats[0].read_to("\n")
  seats[0].say("levy 1 3 7\nopen n1\nbrick n1\nopen n2\nbrick n2\nopen n2\ndone")
  _ = seats.remove(0)
  if not seats[0].read_to("ann has gone away.").contains("ann is done.") {
    panic("a move was lost")
  }
}

fn main() {
  with_server([], port => {
    hang_up_after_moving(port)
    tasks.each_index(towns, town => play_town(port, town))
  })
}
