// Drives the server's state as its connections and clocks would, but with no network.
import shared_state { Tx }
import ./command { Command }
import ./refusal { Refusal }
import ./rollback { attempt }
import ./state { State }
import ./town { ClientId, NoSuchSeat }

// Stands for the refusal of a wrong key, which `talk` puts into words.
pub const no_seat = "no seat"

pub const no_room = "! There's no room for another town. Try again later.\n"

pub fn key_in(welcome: Str) -> Text { welcome.cut('\n').0.last_bytes(32) }

pub data TestServer { state: State }

pub fn TestServer.new(turn_time: Duration, max_towns: Int = 10_000) -> TestServer {
  TestServer { state: State(turn_time, max_towns) }
}

pub fn TestServer.connect(edit self) -> ClientId { @state.connect() }

pub fn TestServer.disconnect(edit self, client: ClientId) {
  var tx = Tx.for_test()
  @state.disconnect(edit tx, client)
}

pub fn TestServer.tick(edit self, town: Str) {
  var tx = Tx.for_test()
  @state.tick(edit tx, town)
}

pub fn TestServer.needs_tick(self) -> Bool {
  now = Clock.monotonic()
  @state.towns.any((_, town) => town.needs_tick(now))
}

// Returns what the client has been sent since the last call.
pub fn TestServer.heard_by(edit self, client: ClientId) -> Text { @state.take_outbox(client).text }

// Runs a command as a connection does, and returns the refusal if it fails.
pub fn TestServer.run(edit self, client: ClientId, given: Command) -> Text? {
  var tx = Tx.for_test()
  attempt(edit @state, draft => match given {
    :join(name, town) => draft.join(edit tx, client, name, town)
    :rejoin(town, key) => _ = draft.rejoin(edit tx, client, town, key)
    :in_town(action) => draft.act(edit tx, client, action)
    :help | :rules | :quit => panic("that command doesn't reach the state")
  }) catch failure {
    return match failure {
      Refusal(refusal) => "! {refusal.reason}\n"
      NoSuchSeat(_) => no_seat
    }
  }

  none
}

// The same, for a line that's a well-formed command.
pub fn TestServer.type_line(edit self, client: ClientId, line: Str) -> Text? {
  @run(client, (command.parse(line) catch _ { none }) else panic("not a command: {line}"))
}

// Returns the reply to a line, after anything else that the client had yet to be sent.
pub fn TestServer.say(edit self, client: ClientId, line: Str) -> Text {
  refusal = @type_line(client, line) else ""
  @heard_by(client) + refusal
}

// Types a line that has to be accepted.
pub fn TestServer.obey(edit self, client: ClientId, line: Str) {
  expect @type_line(client, line) is none
}

// Returns a new client, who has joined this town.
pub fn TestServer.seat(edit self, name: Str, town: Str) -> ClientId {
  client = @connect()
  @obey(client, "join {name} {town}")
  client
}

// Founds a town and starts a game between ann and bob in it, and returns the two.
pub fn TestServer.start_game(edit self, town: Str) -> List<ClientId> {
  clients: List<ClientId> = [@seat("ann", town), @seat("bob", town)]
  @obey(clients[0], "start")
  clients
}

// Returns the line that takes the seat back. The client's welcome mustn't have been read yet.
pub fn TestServer.cut_off(edit self, client: ClientId, town: Str) -> Text {
  key = key_in(@heard_by(client))
  @disconnect(client)
  "rejoin {town} {key}"
}
