// Turns end on time while the server is full, busy and churning. A simulation can't show this,
// since work takes no time there, and its tasks don't queue for the core as real ones do.
import net
import tasks
import ./harness {
  Player, check_turns, connect, found_town, must_stay_connected, start_game, with_server,
}

const turn_time = 5s

// The server looks at its clock once a second. The rest is for a slow machine.
const max_overrun = 4s

const abandoned_games = 10_000  // This fills the server.
const busy_games = 200
const watched_games = 40
const visitors = 50

// Starts and leaves one game after another, until it's canceled. Each displaces a town.
fn churn(port: net.Port, visitor: Int) {
  var games = 0
  must_stay_connected("a visitor", () => {
    loop {
      _ = start_game(port, "v{visitor}x{games}")
      games += 1
    }
  })
}

// On a full server, a game that has been left gives way to the next town.
fn check_is_full(port: net.Port) {
  players = start_game(port, "probe")
  for player in players {
    player.say("quit")
    while player.socket.next() is not none {}
  }

  _ = found_town(port, "usurper")
  var ann = connect(port)
  ann.say("{players[0].rejoin_line}\nquit")
  _ = ann.read_to("No seat has that key.")
}

fn main() {
  with_server(["--turn-seconds", "{turn_time.seconds()}"], port => {
    // The watched towns are founded at intervals, so that they're spread among the others.
    var watched = List<List<Player>>()
    for batch in 0..watched_games {
      tasks.each_index(abandoned_games / watched_games, max_tasks: 50, game => {
        _ = start_game(port, "left{batch}x{game}")
      })

      watched.push(found_town(port, "watched{batch}"))
    }

    var busy = List<Player>()
    for game in 0..busy_games { busy.append(start_game(port, "busy{game}")) }

    check_is_full(port)
    tasks.cancel_when(
      () => tasks.each(edit watched, (_, players) => {
        _ = tasks.sleep(1ms * Random.below(turn_time.ms()))
        check_turns(edit players[0], turn_time, max_overrun)
      }),
      () => tasks.cancel_when(
        () => tasks.each_index(busy.size, index => busy[index].pester("look\nhouse\npay")),
        () => tasks.each_index(visitors, visitor => churn(port, visitor)),
      ),
    )
  })
}
