// Handles one connection: it reads each line, runs it, and sends what's in the client's outbox.
import net
import shared_state
import tasks
import server/listener
import ./budget
import ./command
import ./help
import ./refusal { Refusal }
import ./state { Shared }
import ./streak { Streak }
import ./town { ClientId, NoSuchSeat }
import ./usher { Usher }
import ./wakeup { wakeup_for }

const max_line_size = 256

// Replies are held back while more lines have arrived, so that a player who sends a year's moves
// and hangs up has them all run before a write fails. Holding more would exceed
// `budget.memory_per_connection`.
//
// That makes ten lines in all. The first eight have their replies held. The ninth's causes a write,
// which succeeds, since the server only learns of the hang-up from the reset that comes back. So
// the tenth is run too, and it's the write of its reply that fails.
const max_held_replies = 8
const pause_before_holding_again = 1s

pub const options: listener.Options = listener.Options {
  idle_timeout: 10m,
  read_timeout: 10m,
  shutdown_timeout: 4s,
  queues_new_callers: false,  // Or visitors who keep the server busy would shut everyone else out.
  memory_per_connection: budget.memory_per_connection,
  limits: tasks.Limits { cpu: :per_slice(10s), memory: 8 << 20 },
}

// However the connection ends, even in a panic, its Session is dropped, and that runs the cleanup.
unique type Session { client: ClientId } cleanup disconnect(client)

fn disconnect(client: ClientId) {
  shared_state.change(Shared, (server, tx) => server.disconnect(edit tx, client))
}

pub fn handle_connection(edit connection: listener.Connection) {
  session = Session { client: shared_state.change(Shared, (server, _) => server.connect()) }
  connection.send(help.greeting)
  var queue_streak = usher.new_streak(), reply_streak = Streak(pause_before_holding_again)
  while send_outbox(edit connection, session.client) {
    if reply_streak.length(Clock.monotonic()) > max_held_replies { connection.flush() }
    connection.mark_idle()
    line = connection.read_line_or(
      max_line_size,
      wakeup_for(session.client),
      () => has_output(session.client),
    ) else continue

    arrived = Clock.monotonic()
    if not wait_for_turn(edit connection, session.client, queue_streak.length(arrived)) { return }
    called = Clock.monotonic()
    queue_streak.add(arrived, called)
    reply_streak.add(arrived, called)

    goes_on = run_line(edit connection, session.client, line) catch Refusal(refusal) {
      connection.send("{refusal.line()}\n")
      true
    }

    if not goes_on { return }
  }
}

fn has_output(client: ClientId) -> Bool {
  shared_state.read(Shared, server => server.has_output(client))
}

// Returns false if the connection should end.
fn send_outbox(edit connection: listener.Connection, client: ClientId) -> Bool {
  outbox = shared_state.change(Shared, (server, _) => server.take_outbox(client))
  connection.send(outbox.text)
  not outbox.is_last
}

// The client is still sent its news meanwhile. Returns false if the connection should end.
fn wait_for_turn(edit connection: listener.Connection, client: ClientId, streak: Int) -> Bool {
  ticket = Usher.enter(client, streak)
  while Usher.is_waiting(ticket) {
    is_woken = wakeup_for(client)
      .wait_until(forever, () => not Usher.is_waiting(ticket) or has_output(client))
    if not is_woken { fail listener.EndReason.draining }
    if has_output(client) {
      if not send_outbox(edit connection, client) { return false }
      connection.flush()
    }
  }

  true
}

// Returns false if the connection should end.
fn run_line(edit connection: listener.Connection, client: ClientId, line: [u8]) -> Bool {
  match (command.parse(line) else return true) {
    :in_town(action) =>
      shared_state.change(Shared, (server, tx) => server.act(edit tx, client, action))
    :join(name, town) => {
      shared_state.change(Shared, (server, tx) => server.join(edit tx, client, name, town))
      connection.idle_timeout = forever  // A player may only listen. Keepalive drops a dead one.
    }
    :rejoin(town, key) => {
      is_seated = shared_state.change(
        Shared,
        (server, tx) => server.rejoin(edit tx, client, town, key),
      ) catch NoSuchSeat(_) {
        connection.send("! No seat has that key. Goodbye.\n")
        return false
      }

      if is_seated { connection.idle_timeout = forever }
    }
    :help => connection.send(help.commands)
    :rules => connection.send(help.rules)
    :quit => {
      connection.send("Goodbye.\n")
      return false
    }
  }

  true
}

// The listener calls this whenever a connection ends, unless handle_connection returned normally.
pub fn send_goodbye(socket: net.Conn, reason: listener.EndReason) {
  text = match reason {
    :full => "The server is full. Try again later.\n"
    :draining => "The server is shutting down.\n"
    :idle => "You've been quiet for too long. Goodbye.\n"
    :too_long => "That line is too long. Goodbye.\n"
    :stopped(_) | :closed | :aborted => return
  }

  _ = Net.write(socket, text)
}
