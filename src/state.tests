import sim
import ./house { Bay, Job }

fn State.seat(edit self, edit tx: Tx, name: Str, town: Str) -> ClientId {
  client = @connect()
  @join(edit tx, client, name, town)
  client
}

test "a full server closes games that everyone has left, and no others" {
  var state = State { turn_time: 5m, max_towns: 1 }, tx = Tx.for_test()
  ann = state.seat(edit tx, "ann", "bath")
  bob = state.seat(edit tx, "bob", "bath")
  state.act(edit tx, ann, :start)
  state.disconnect(edit tx, ann)
  expect state.seat(edit tx, "cat", "york") fails Refusal { .. }
  state.disconnect(edit tx, bob)
  _ = state.seat(edit tx, "cat", "york")
  expect state.towns.keys() == ["york"]
}

test "a player who stops reading is cut off, and the others aren't" {
  var state = State { turn_time: 5m }, tx = Tx.for_test()
  ann = state.seat(edit tx, "ann", "bath")
  bob = state.seat(edit tx, "bob", "bath")
  for _ in 0..1000 {
    state.disconnect(edit tx, state.seat(edit tx, "cat", "bath"))
    expect not state.take_outbox(bob).is_last
  }

  outbox = state.take_outbox(ann)
  expect outbox.is_last and outbox.text.ends_with("You fell too far behind.\n")
  expect outbox.text.size < 65 << 10
}

type Who = Int where 0 <= it < 3

type Step =
  | act(Action)
  | levy
  | order(Job)
  | done
  | reconnect
  | rejoin
  | wait_a_minute
  | wait_a_turn

// Runs a change on a copy, which a refusal drops, as the server does.
fn State.attempt(edit self, change: fn(edit State) fails Refusal | NoSuchSeat) {
  var draft = copy self
  change(edit draft) catch _ { return }
  self = draft
}

test "no mix of moves, absences and delays breaks a town" (steps: List<(Who, Step)>) {
  var state = State { turn_time: 5m }, tx = Tx.for_test()
  var clients = List.filled_by(3, index => state.seat(edit tx, "p{index}", "bath"))
  keys = clients.map(client => state.take_outbox(client).text.cut('\n').0.last_bytes(32) + "")
  state.act(edit tx, clients[0], :start)
  for (who, step) in steps {
    client = clients[who]
    match step {
      :act(action) => state.attempt(draft => draft.act(edit tx, client, action))
      :levy => state.attempt(draft => draft.act(edit tx, client, :play(:levy([2, 4, 8]))))
      :order(job) => state.attempt(draft => draft.act(edit tx, client, :play(:order([job]))))
      :done => state.attempt(draft => draft.act(edit tx, client, :play(:done)))
      :reconnect => {
        state.disconnect(edit tx, client)
        clients[who] = state.connect()
      }
      :rejoin => state.attempt(draft => draft.rejoin(edit tx, client, "bath", keys[(who + 1) % 3]))
      :wait_a_minute => _ = tasks.sleep(1m)
      :wait_a_turn => _ = tasks.sleep(5m)
    }

    state.tick(edit tx, "bath")
    expect not state.towns.any((_, town) => town.needs_tick(Clock.monotonic()))
  }

  for client in clients { state.disconnect(edit tx, client) }
  _ = tasks.sleep(2m)
  state.tick(edit tx, "bath")
  expect state.towns.is_empty() and state.clients.is_empty()
}

test "a town closes as soon as its game ends with everyone away" {
  var state = State { turn_time: 1s }, tx = Tx.for_test()
  clients = ["ann", "bob"].map(name => state.seat(edit tx, name, "bath"))
  state.act(edit tx, clients[0], :start)
  for client in clients { state.disconnect(edit tx, client) }
  for _ in 0..12 {
    expect state.towns.has("bath")
    _ = tasks.sleep(1s)
    state.tick(edit tx, "bath")
  }

  expect state.towns.is_empty()
}

test "a tick that panics changes nothing, and other towns' turns still end" {
  var state = State { turn_time: 10s }, tx = Tx.for_test(), anns = List<ClientId>()
  for town in ["bath", "york", "hull"] {
    anns.push(state.seat(edit tx, "ann", town))
    bob = state.seat(edit tx, "bob", town)
    state.act(edit tx, bob, :start)
    if town == "york" { state.clients.remove(bob) }  // Delivering his mail will panic.
  }

  sim.allow_panics(3)
  with Shared = shared_state.new(state, State.visit_tables) {
    _ = tasks.within(12s, keep_time)
    heard = anns.map(ann => shared_state.change(Shared, (server, _) => server.take_outbox(ann)))
    expect heard.map(outbox => outbox.text.contains("ann's tax ==")) == [true, false, true]
  }
}

// A game of three, in which each player keeps to their own seat.
type Trio { state: State, clients: List<ClientId>, keys: List<Text> }

fn Trio.new() -> Trio {
  var state = State { turn_time: 5m }, tx = Tx.for_test()
  clients = ["ann", "bob", "cat"].map(name => state.seat(edit tx, name, "bath"))
  keys = clients.map(client => state.take_outbox(client).text.cut('\n').0.last_bytes(32) + "")
  state.act(edit tx, clients[0], :start)
  Trio { state, clients: copy clients[..], keys: copy keys[..] }
}

type Deed =
  | look
  | scores
  | house(Who)
  | bill(Who)
  | forecast
  | start
  | levy
  | order(Job)
  | undo
  | done
  | leave
  | rejoin
  | pause

// Returns the reason, if it's refused. As on the server, that then changes nothing.
fn Trio.perform(edit self, who: Who, deed: Deed) -> Text? {
  var draft = copy @state, tx = Tx.for_test()
  names: List<Text> = ["ann", "bob", "cat"]
  action: Action = match deed {
    :look => :ask(:look)
    :scores => :ask(:scores)
    :house(owner) => :ask(:house(names[owner]))
    :bill(owner) => :ask(:bill(names[owner]))
    :forecast => :ask(:forecast([1, 3, 7]))
    :start => :start
    :levy => :play(:levy([2, 4, 8]))
    :order(job) => :play(:order([job]))
    :undo => :play(:undo)
    :done => :play(:done)
    :leave | :rejoin => {
      @state.disconnect(edit tx, @clients[who])
      @clients[who] = @state.connect()
      if deed is :rejoin {
        @state.rejoin(edit tx, @clients[who], "bath", @keys[who]) catch _ { return "no seat" }
      }

      return none
    }
    :pause => return none
  }

  draft.act(edit tx, @clients[who], action) catch refusal { return refusal.reason }
  @state = draft
  none
}

fn Trio.heard_by(edit self, who: Who) -> Text { @state.take_outbox(@clients[who]).text }

fn Trio.tick(edit self) {
  var tx = Tx.for_test()
  @state.tick(edit tx, "bath")
}

test "bob and cat can't tell what ann has ordered, whatever anyone does" (
  bay: Bay,
  deeds: List<(Who, Deed)>,
) {
  var idle = Trio()
  _ = idle.perform(0, :levy)
  var busy = copy idle
  expect busy.perform(0, :order(:brick(bay))) is none or busy.perform(0, :order(:open(bay))) is none

  for (who, deed) in deeds {
    if who == 2 and deed is :leave { continue }  // Cat stays, to hear when the year ends.
    if deed is :pause { _ = tasks.sleep(135s) }
    refusal = busy.perform(who, deed)
    is_secret = who == 0 and deed is :order(_) | :undo
    if not is_secret { expect idle.perform(who, deed) == refusal }
    idle.tick()
    busy.tick()

    heard = (idle.heard_by(1), idle.heard_by(2))
    if heard.1.contains("== The bills") { return }
    expect (busy.heard_by(1), busy.heard_by(2)) == heard
  }
}
