// One town, bath, and beside it a plain record of where each person who has joined it should be.
// The models of results and of seating both build on this. No turn runs out.
import tasks
import ../test_server { TestServer, key_in }
import ../town { ClientId }

pub type Whereabouts = connected(ClientId) | away(since: MonotonicTime) | seatless

// Someone who has joined. If they join again, even under the same name, they're someone else.
pub data Guest { name: Text, key: Text, whereabouts: Whereabouts }

pub fn Guest.has_seat(self) -> Bool { @whereabouts is not :seatless }

pub data Roster {
  server: TestServer = TestServer(1000h),
  guests: List<Guest> = [],
  is_playing: Bool = false,
}

pub fn Roster.connected(self) -> List<ClientId> {
  @guests.filter_map(guest => if guest.whereabouts is :connected(client) { client } else { none })
}

// Returns the refusal, if there is one.
pub fn Roster.join(edit self, name: Str) -> Text? {
  client = @server.connect()
  if @server.type_line(client, "join {name} bath") is some(refusal) { return refusal }
  key = key_in(@server.heard_by(client))
  @guests.push(Guest { name, key, whereabouts: :connected(client) })
  none
}

pub fn Roster.leave(edit self, client: ClientId) {
  @server.disconnect(client)
  edit guest = @guests.first_where(each => each.whereabouts == :connected(client))
    else panic("nobody has that connection")
  guest.whereabouts = if @is_playing { :away(Clock.monotonic()) } else { :seatless }
}

// A game that everyone has left for two minutes is over.
pub fn Roster.wait(edit self, time: Duration) {
  _ = tasks.sleep(time)
  now = Clock.monotonic()
  if @server.needs_tick() { @server.tick("bath") }
  expect not @server.needs_tick()

  if @connected().is_empty()
      and not @guests.any(guest => guest.whereabouts is :away(since) and now - since < 2m) {
    @end_game()
  }
}

pub fn Roster.can_play_out(self) -> Bool { @is_playing and not @connected().is_empty() }

// Those who are connected play to the end, once the game has stopped waiting for the others.
// Returns all that each of them heard.
pub fn Roster.play_out(edit self) -> Map<ClientId, Text> {
  require @can_play_out()

  @wait(2m)
  var heard = Map<ClientId, Text>()

  // The longest game has sixteen turns. Any lines after its end are refused.
  for _ in 0..16 {
    for line in ["levy 1 3 7", "done"] {
      for client in @connected() { _ = @server.type_line(client, line) }
      @wait(0s)
    }

    for client in @connected() {
      heard.get_or_insert(client, "").add(@server.heard_by(client))
    }
  }

  expect heard.all((_, text) => text.contains("The tax is repealed"))
  @end_game()
  heard
}

fn Roster.end_game(edit self) {
  @is_playing = false
  for edit guest in @guests {
    if guest.whereabouts is :away(_) { guest.whereabouts = :seatless }
  }
}

pub fn Roster.skip_news(edit self) {
  for client in @connected() { _ = @server.heard_by(client) }
}
