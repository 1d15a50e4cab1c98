// Each printed bill adds up, and lists each opening once, while many full games are played at once.
import net
import tasks
import ./harness { Player, join, with_server }

const towns = 50
const players = 6

fn last_number(line: Str) -> Int {
  (line.words().last() else "").to_int() else panic("no amount in: {line}")
}

// The items must add up to the tax, and list as many different openings as the house has.
fn check_bill(edit player: Player, year: Int, openings: Int) {
  _ = player.read_to("== The bills for {year} ==\n")
  items = player.read_to("  Tax: ")
  listed = items.lines().flat_map(line => (line.words().first() else "").split('+').list())
  if listed.size != openings or Set.of(listed.map(bay => "{bay}")).size != openings {
    panic("expected {openings} openings in: {items}")
  }

  if items.lines().sum(line => last_number(line)) != last_number(player.read_to("\n")) {
    panic("the items don't add up: {items}")
  }
}

// Opens a bay if it's bricked up, and returns whether it was.
fn open_bay(edit player: Player, bay: Str) -> Bool {
  player.say("open {bay}")
  _ = player.read_to(bay)
  not player.read_to("\n").contains("already open")
}

fn play_town(port: net.Port, town: Int) {
  var seats = List<Player>(), openings = List.filled(players, 12)
  for seat in 0..players { seats.push(join(port, "p{seat}", "town{town}")) }
  seats[0].say("start")
  for turn in 0..players {
    _ = seats[turn].read_to("you are the assessor")
    seats[turn].say("levy {1 + town % 2} 3 4 5 6 7 8 9")
    for seat in 0..players {
      _ = seats[seat].read_to("Then say `done`.")

      // By the last year, every bay of every house is open.
      for wall in ["n", "e", "s", "w"] {
        if open_bay(edit seats[seat], "{wall}{turn + 1}") { openings[seat] += 1 }
      }

      seats[seat].say("done")
    }

    for seat in 0..players { check_bill(edit seats[seat], 1696 + turn, openings[seat]) }
  }

  if openings.any(count => count != 24) { panic("some bays stayed bricked up") }
  for edit player in seats { _ = player.read_to("The tax is repealed") }
}

fn main() {
  with_server([], port => tasks.each_index(towns, town => play_town(port, town)))
}
