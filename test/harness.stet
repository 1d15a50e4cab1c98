// Runs the built server for a script, and talks to it over real sockets. The program's path is in
// PROGRAM, and a free port is in PORT.
import exec
import net
import settings
import tasks
import unix

pub unique type Player {
  pub socket: net.Conn,
  pub readonly rejoin_line: Text = "",
  unread: Text = "",
}

pub fn connect(port: net.Port) -> Player {
  var player = Player { socket: net.connect("127.0.0.1", port) }
  _ = player.read_to("to meet your friends.\n")
  player
}

pub fn join(port: net.Port, name: Str, town: Str) -> Player {
  var player = connect(port)
  player.say("join {name} {town}")
  player.read_welcome(town)
  player
}

fn Player.read_welcome(edit self, town: Str) {
  welcome = @read_to("\n")
  @rejoin_line =
    welcome.cut_text("come back with: ").1 else panic("couldn't join {town}: {welcome}")
  _ = @read_to("In town")
}

// Invites five hard players, and sends the lines in `then` without waiting for them to arrive.
pub fn Player.invite_five_hard(self, then: Str) { @say("invite hard\n".repeat(5) + then) }

// Returns a visitor who has founded a town and done the same. Nothing waits for a reply until all
// of it has been sent, since on a busy server that would slow the visitor down.
pub fn seat_against_five(port: net.Port, town: Str, then: Str) -> Player {
  var player = connect(port)
  player.say("join eve {town}")
  player.invite_five_hard(then)
  player.read_welcome(town)
  player
}

pub fn found_town(port: net.Port, town: Str) -> List<Player> {
  [join(port, "ann", town), join(port, "bob", town)]
}

pub fn start_game(port: net.Port, town: Str) -> List<Player> {
  var players = found_town(port, town)
  players[0].say("start")
  _ = players[0].read_to("This turn ends in")
  players
}

pub fn Player.say(self, line: Str) { @socket.add("{line}\n".bytes) }

// Runs work that may be canceled. Any other failure means that the server cut this person off.
pub fn must_stay_connected<E: Shown>(who: Str, work: fn() fails E) {
  work() catch why {
    if not tasks.is_canceled() { panic("{who} was cut off: {why}") }
  }
}

// Repeats these lines without reading, until it's canceled or the server is far behind with them.
pub fn Player.keep_saying(self, lines: Str) {
  batch = "{lines}\n".repeat(100)
  loop {
    @socket.add(batch.bytes) catch why {
      if why.cause is :gone { panic("a seated visitor was cut off: {why}") }
      return
    }
  }
}

// Reads until it's canceled.
pub fn Player.ignore_replies(self) {
  while (@socket.next() catch _ { none }) is not none {}
  if not tasks.is_canceled() { panic("a seated visitor was cut off") }
}

// Repeats these lines as fast as the server answers them, until it's canceled.
pub fn Player.pester(self, lines: Str) {
  _ = tasks.all(() => @ignore_replies(), () => @keep_saying(lines))
}

// Returns what comes before the next `marker`, and skips the marker.
pub fn Player.read_to(edit self, marker: Str) -> Text {
  loop {
    text = copy @unread
    if text.cut_text(marker) is (before, some(after)) {
      @unread = after
      return before
    }

    @unread.add((@socket.next() else panic("no `{marker}` in: {text}")).utf8_lossy())
  }
}

// Starts a game in which nobody moves, and times a turn of each kind: to levy, and to remodel.
pub fn check_turns(edit player: Player, turn_time: Duration, max_overrun: Duration) {
  asked = Clock.monotonic()
  player.say("start")
  _ = player.read_to("This turn ends in")
  for turn in 1..=2 {
    began = Clock.monotonic()
    _ = player.read_to("This turn ends in")
    took = Clock.monotonic() - began
    if took > turn_time + max_overrun { panic("a turn of {turn_time} lasted {took}") }

    // `began` can be late, since it's when the news arrived, but `asked` can't.
    if Clock.monotonic() - asked < turn_time * turn { panic("turn {turn} ended early") }
  }
}

pub data TimeLimits { turn_time: Duration, max_overrun: Duration, max_time_to_join: Duration }

// In a town for each of these invitations, two people arrive at some point in a turn, send it,
// start a game and stay silent.
pub fn watch_turns(port: net.Port, prefix: Str, invitations: [Text], limits: TimeLimits) {
  tasks.each_index(invitations.size, town => {
    _ = tasks.sleep(2s + 1ms * Random.below(limits.turn_time.ms()))
    :whole(seated) = tasks.within(limits.max_time_to_join, () => found_town(port, "{prefix}{town}"))
      else panic("two people couldn't join")
    var players = seated
    players[0].say(invitations[town])
    check_turns(edit players[0], limits.turn_time, limits.max_overrun)
  })
}

// Runs `work` while these players, who are remodeling, ask for `pay` and have to be answered.
pub fn while_asking_pay<E>(edit players: List<Player>, work: fn() fails E) {
  tasks.cancel_when_with(edit players, work, askers => tasks.each(edit askers, (_, player) => {
    while tasks.sleep(200ms) is :woke {
      must_stay_connected("a seated player", () => {
        player.say("pay")
        _ = player.read_to("would get")
      })
    }
  }))
}

pub fn with_server<E>(flags: List<Text>, megabytes: Int? = none, script: fn(net.Port) fails E) {
  program = Env.get("PROGRAM") else panic("PROGRAM isn't set")
  port = settings.port("PORT") else panic("PORT isn't set")
  command = exec.any_program(program, flags + ["--listen", "127.0.0.1:{port}"])
  var env = List<exec.Variable>()
  if megabytes is some(size) {
    env.push(exec.Variable { name: "STET_MEMORY", value: "{size}M" })
  }

  :started(server) = exec.start(command, exec.Start { output: :pipe, error: :inherit, env })
    else panic("the server didn't start")
  if Exec.stream(server, :output)?.next() is none { panic("the server didn't start") }

  script(port)

  // On Windows, :term is a kill.
  stopped = exec.stop(server, :term, 10s)
  if stopped is not :exited(0) and Process.system() is not :windows {
    panic("the server didn't stop cleanly")
  }
}
