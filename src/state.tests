import sim
import tasks
import ./clocks { keep_time }
import ./house { Job }
import ./test_server { TestServer, key_in, no_room, no_seat }

test "a full server closes games that everyone has left, and no others" {
  var server = TestServer(5m, max_towns: 1)
  ann = server.seat("ann", "bath")
  bob = server.seat("bob", "bath")
  server.obey(ann, "start")
  server.disconnect(ann)
  expect server.type_line(server.connect(), "join cat york") == no_room
  server.disconnect(bob)
  _ = server.seat("cat", "york")
  expect server.state.towns.keys() == ["york"]
}

test "computer players don't keep a full server from displacing their town" {
  var server = TestServer(5m, max_towns: 1)
  ann = server.seat("ann", "bath")
  for line in ["invite", "start"] { server.obey(ann, line) }
  expect server.type_line(server.connect(), "join cat york") == no_room
  server.disconnect(ann)
  _ = server.seat("cat", "york")
  expect server.state.towns.keys() == ["york"]
}

test "a new town on a full server closes just the newest that has nobody connected" {
  var server = TestServer(5m, max_towns: 5)
  towns = ["ely", "bath", "rye", "york", "hull"]
  players = towns.map(town => server.start_game(town))
  rejoins = [2, 3, 0].map(index => {
    server.disconnect(players[index][1])
    server.cut_off(players[index][0], towns[index])
  })

  _ = server.seat("cat", "kew")
  expect server.state.towns.keys().sorted() == ["bath", "ely", "hull", "kew", "rye"]
  expect rejoins.map(line => server.say(server.connect(), line).starts_with("ann is back."))
    == [true, false, true]
}

test "a game outlasts a visitor who founds and leaves more than the server holds" {
  var server = TestServer(5m, max_towns: 20)
  clients = server.start_game("bath")
  for line in ["levy 1 3 7", "open n1", "brick n1"] { _ = server.type_line(clients[0], line) }
  rejoins = clients.map(client => server.cut_off(client, "bath"))
  for game in 0..50 {
    for client in server.start_game("left{game}") { server.disconnect(client) }
  }

  expect server.say(server.connect(), rejoins[0]).contains("brick n1 (")
  expect server.say(server.connect(), rejoins[1]).starts_with("bob is back.")
}

test "a player who stops reading is cut off, and the others aren't" {
  var server = TestServer(5m)
  ann = server.seat("ann", "bath")
  bob = server.seat("bob", "bath")
  for _ in 0..1000 {
    server.disconnect(server.seat("cat", "bath"))
    expect not server.state.take_outbox(bob).is_last
  }

  outbox = server.state.take_outbox(ann)
  expect outbox.is_last and outbox.text.ends_with("You fell too far behind.\n")
  expect outbox.text.size < 65 << 10
}

type Who = Int where 0 <= it < 3

type Step =
  | act(Action)
  | levy
  | order(Job)
  | done
  | reconnect
  | rejoin
  | wait_a_minute
  | wait_a_turn

test "no mix of moves, absences and delays breaks a town" (steps: List<(Who, Step)>) {
  var server = TestServer(5m)
  var clients = List.filled_by(3, index => server.seat("p{index}", "bath"))
  keys = clients.map(client => key_in(server.heard_by(client)))
  server.obey(clients[0], "start")
  for (who, step) in steps {
    client = clients[who]
    match step {
      :act(action) => _ = server.run(client, :in_town(action))
      :levy => _ = server.run(client, :in_town(:play(:levy([2, 4, 8]))))
      :order(job) => _ = server.run(client, :in_town(:play(:order([job]))))
      :done => _ = server.run(client, :in_town(:play(:done)))
      :reconnect => {
        server.disconnect(client)
        clients[who] = server.connect()
      }
      :rejoin => _ = server.type_line(client, "rejoin bath {keys[(who + 1) % 3]}")
      :wait_a_minute => _ = tasks.sleep(1m)
      :wait_a_turn => _ = tasks.sleep(5m)
    }

    server.tick("bath")
    expect not server.needs_tick()
  }

  for client in clients { server.disconnect(client) }
  _ = tasks.sleep(2m)
  server.tick("bath")
  expect server.state.towns.get("bath")?.can_close(Clock.monotonic() + 10m) else true
  _ = tasks.sleep(10m)
  server.tick("bath")
  expect server.state.towns.is_empty() and server.state.clients.is_empty()
}

test "a town whose game ends with everyone away keeps just its result, for ten minutes" {
  var server = TestServer(1s)
  clients = ["ann", "bob"].map(name => server.seat(name, "bath"))
  server.obey(clients[0], "start")
  key = key_in(server.heard_by(clients[0]))
  for client in clients { server.disconnect(client) }
  for _ in 0..12 {
    expect server.state.towns.has("bath")
    _ = tasks.sleep(1s)
    server.tick("bath")
  }

  _ = tasks.sleep(599s)
  expect not server.state.towns.at("bath").needs_tick(Clock.monotonic())
  expect server.say(server.connect(), "rejoin bath {key}").contains("The tax is repealed")
  _ = tasks.sleep(1s)
  expect server.say(server.connect(), "rejoin bath {key}") == no_seat
  server.tick("bath")
  expect server.state.towns.is_empty()
}

test "a tick that panics changes nothing, and other towns' turns still end" {
  var server = TestServer(10s), anns = List<ClientId>()
  for town in ["bath", "york", "hull"] {
    anns.push(server.seat("ann", town))
    bob = server.seat("bob", town)
    server.obey(bob, "start")
    if town == "york" { server.state.clients.remove(bob) }  // Delivering his mail will panic.
  }

  sim.allow_panics(3)
  with Shared = shared_state.new(server.state, State.visit_tables) {
    _ = tasks.within(12s, keep_time)
    heard = anns.map(ann => shared_state.change(Shared, (state, _) => state.take_outbox(ann)))
    expect heard.map(outbox => outbox.text.contains("ann's tax ==")) == [true, false, true]
  }
}
