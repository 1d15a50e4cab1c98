import ./test_server { TestServer }

test "a turn ends on time with any number of hard players, whether or not anyone is connected" {
  (hard_players, stays) = (each(1..=5), each(false, true))
  var server = TestServer(10s)
  ann = server.seat("ann", "bath")
  for _ in 0..hard_players { server.obey(ann, "invite hard") }
  server.obey(ann, "start")
  if not stays { server.disconnect(ann) }

  deadline = server.state.towns.at("bath").deadline
  with Shared = shared_state.new(server.state, State.visit_tables) {
    _ = tasks.within(12s, keep_time)
    expect shared_state.read(Shared, state => state.towns.at("bath").deadline) >= deadline + 10s
  }
}
