// Checks which town gives way to a new one on a full server, against a plain list of the towns.
import tasks
import ../test_server { TestServer, key_in, no_room }
import ../town { ClientId }

type Place = Int where 0 <= it < 7
type Minutes = Int where 1 <= it <= 11

type DisplacementStep =
  | join(Place)
  | start(Place)
  | finish(Place)
  | one_leaves(Place)
  | all_leave(Place)
  | rejoin(Place)
  | wait(Minutes)

type DisplacementSteps = List<DisplacementStep> where it.size <= 40

// A server with room for four towns, and beside it a plain list of them, oldest first.
type DisplacementModel {
  server: TestServer = TestServer(5m, max_towns: 4),
  towns: List<Listing> = [],
}

data Listing { name: Text, connected: List<ClientId> = [], keys: List<Text> = [] }

fn DisplacementModel.join(edit self, town: Str) {
  client = @server.connect()
  welcome = @server.say(client, "join p{client} {town}")
  if not @towns.any(listing => listing.name == town) {
    if @towns.size == 4 {
      newest = @towns.find_last_where(listing => listing.connected.is_empty()) else {
        expect welcome == no_room
        return
      }

      _ = @towns.remove(newest)
    }

    expect welcome.contains("In town: p{client}.")
    @towns.push(Listing { name: town })
  }

  if not welcome.starts_with("! ")
      and edit @towns.first_where(listing => listing.name == town) is some(listing) {
    listing.connected.push(client)
    listing.keys.push(key_in(welcome))
  }
}

fn DisplacementModel.take_step(edit self, step: DisplacementStep) {
  place = match step {
    :join(at) | :start(at) | :finish(at) | :one_leaves(at) | :all_leave(at) | :rejoin(at) => at
    :wait(minutes) => {
      _ = tasks.sleep(1m * minutes)
      for listing in @towns { @server.tick(listing.name) }
      @forget_closed()
      return
    }
  }

  town = "town{place}"
  if step is :join(_) | :start(_) { @join(town) }
  if step is :start(_) { @join(town) }
  edit listing = @towns.first_where(each => each.name == town) else return
  match step {
    :start(_) => for client in listing.connected { _ = @server.type_line(client, "start") }
    :finish(_) => for _ in 0..8 {
      for line in ["levy 1 3 7", "done"] {
        for client in listing.connected { _ = @server.say(client, line) }
      }
    }
    :one_leaves(_) | :all_leave(_) => {
      while listing.connected.pop() is some(client) {
        @server.disconnect(client)
        if step is :one_leaves(_) { break }
      }

      @forget_closed()
    }
    :rejoin(_) => if listing.connected.is_empty() {
      // Someone who is only shown a result isn't connected to the town.
      client = @server.connect()
      reply = @server.say(client, "rejoin {town} {listing.keys[listing.keys.size - 1]}")
      if reply.contains(" is back.") { listing.connected.push(client) }
    }
    :join(_) | :wait(_) => {}
  }
}

// When an empty town closes by itself is tested with the results.
fn DisplacementModel.forget_closed(edit self) {
  open = @server.state.towns.keys()
  @towns.retain(listing => open.has(listing.name) or not listing.connected.is_empty())
}

test "a new town displaces just the one that a plain list says, whoever comes and goes" (
  steps: DisplacementSteps,
) {
  var model = DisplacementModel {}
  opening: List<DisplacementStep> = [
    :start(0),
    :start(1),
    :start(2),
    :start(3),
    :finish(1),
    :all_leave(1),
    :all_leave(0),
  ]
  closing: List<DisplacementStep> = List.filled_by(7, place => DisplacementStep.join(6 - place))
  for step in opening + steps + closing {
    model.take_step(step)
    expect model.server.state.towns.keys().sorted()
      == model.towns.map(listing => copy listing.name).sorted()
  }
}
