// Plays many full games at once on the built server, over real sockets, and checks each printed
// bill. The program's path is in PROGRAM, and a free port is in PORT.
import exec
import net
import settings
import tasks
import unix

const towns = 50
const players = 6

unique type Player { socket: net.Conn, unread: Text = "" }

fn Player.say(self, line: Str) { @socket.add("{line}\n".bytes) }

// Returns what comes before the next `marker`, and skips the marker.
fn Player.read_to(edit self, marker: Str) -> Text {
  loop {
    text = copy @unread
    if text.cut_text(marker) is (before, some(after)) {
      @unread = after
      return before
    }

    @unread.add((@socket.next() else panic("no `{marker}` in: {text}")).utf8_lossy())
  }
}

fn last_number(line: Str) -> Int {
  (line.words().last() else "").to_int() else panic("no amount in: {line}")
}

// The items must add up to the tax, and list as many different openings as the house has.
fn check_bill(edit player: Player, year: Int, openings: Int) {
  _ = player.read_to("== The bills for {year} ==\n")
  items = player.read_to("  Tax: ")
  listed = items.lines().flat_map(line => (line.words().first() else "").split('+').list())
  if listed.size != openings or Set.of(listed.map(bay => "{bay}")).size != openings {
    panic("expected {openings} openings in: {items}")
  }

  if items.lines().sum(line => last_number(line)) != last_number(player.read_to("\n")) {
    panic("the items don't add up: {items}")
  }
}

// Opens a bay if it's bricked up, and returns whether it was.
fn open_bay(edit player: Player, bay: Str) -> Bool {
  player.say("open {bay}")
  _ = player.read_to(bay)
  not player.read_to("\n").contains("already open")
}

fn play_town(port: net.Port, town: Int) {
  var seats = List<Player>(), openings = List.filled(players, 12)
  for seat in 0..players {
    var player = Player { socket: net.connect("127.0.0.1", port) }
    _ = player.read_to("THE WINDOW TAX")
    player.say("join p{seat} town{town}")
    _ = player.read_to("In town")
    seats.push(player)
  }

  seats[0].say("start")
  for turn in 0..players {
    _ = seats[turn].read_to("you are the assessor")
    seats[turn].say("levy {1 + town % 2} 3 4 5 6 7 8 9")
    for seat in 0..players {
      _ = seats[seat].read_to("Then say `done`.")

      // By the last year, every bay of every house is open.
      for wall in ["n", "e", "s", "w"] {
        if open_bay(edit seats[seat], "{wall}{turn + 1}") { openings[seat] += 1 }
      }

      seats[seat].say("done")
    }

    for seat in 0..players { check_bill(edit seats[seat], 1696 + turn, openings[seat]) }
  }

  if openings.any(count => count != 24) { panic("some bays stayed bricked up") }
  for edit player in seats { _ = player.read_to("The tax is repealed") }
}

fn main() {
  program = Env.get("PROGRAM") else panic("PROGRAM isn't set")
  port = settings.port("PORT") else panic("PORT isn't set")
  command = exec.any_program(program, ["--listen", "127.0.0.1:{port}"])
  :started(server) = exec.start(command, exec.Start { output: :pipe, error: :inherit })
    else panic("the server didn't start")
  if Exec.stream(server, :output)?.next() is none { panic("the server didn't start") }

  _ = tasks.map_index(towns, town => play_town(port, town))

  // On Windows, :term is a kill.
  stopped = exec.stop(server, :term, 10s)
  if stopped is not :exited(0) and Process.system() is not :windows {
    panic("the server didn't stop cleanly")
  }
}
