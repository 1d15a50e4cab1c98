// The state that all connections share: the towns, and what each client has yet to be sent. A
// change runs on a draft, so if it fails or panics, the state stays as it was.
import shared_state { SharedState, Table, Tx, Visitor }
import ./budget
import ./outbox { Outbox }
import ./refusal { Refusal }
import ./town { Action, ClientId, NoSuchSeat, Town }
import ./wakeup { wakeup_for }

pub shared port Shared = SharedState<State>

data Client { outbox: Outbox = Outbox {}, town: Text? = none }

pub type State {
  turn_time: Duration,
  max_towns: Int,
  pub readonly towns: Table<Text, Town> = Table(),
  // The towns with nobody connected, by number. Searching `towns` for each new one on a full server
  // would take long enough to hold up turns.
  vacant_towns: Table<Int, Text> = Table(),
  clients: Table<ClientId, Client> = Table(),
  next_client: ClientId = 0,
  next_town: Int = 0,
}

pub fn State.new(turn_time: Duration, max_towns: Int) -> State { State { turn_time, max_towns } }

pub fn State.visit_tables(edit self, edit visitor: Visitor) {
  @towns.visit(edit visitor)
  @vacant_towns.visit(edit visitor)
  @clients.visit(edit visitor)
}

pub fn new(turn_time: Duration) -> SharedState<State> {
  shared_state.new(State(turn_time, budget.max_towns()), State.visit_tables)
}

pub fn State.connect(edit self) -> ClientId {
  client = @next_client
  @next_client += 1
  @clients.put(client, Client {})
  client
}

pub fn State.disconnect(edit self, edit tx: Tx, client: ClientId) {
  town = copy @clients.at(client).town
  if town is some(name) {
    @towns.at_to_edit(name).leave(client)
    @deliver_mail(edit tx, name)
    @close_or_list_if_vacant(name)
  }

  @clients.remove(client)
}

fn State.check_is_stranger(self, client: ClientId) fails Refusal {
  if @clients.at(client).town is not none { fail Refusal { reason: "You're already in a town." } }
}

// The newest vacant town gives way, so a visitor who keeps founding towns displaces their own.
fn State.found_town(edit self, name: Str) fails Refusal {
  if @towns.size() >= @max_towns {
    newest = @vacant_towns.keys().max()
      else fail Refusal { reason: "There's no room for another town. Try again later." }
    @close_town(@vacant_towns.at(newest))
  }

  @towns.put(name, Town(name, @next_town, @turn_time))
  @next_town += 1
}

fn State.close_town(edit self, name: Str) {
  @vacant_towns.remove(@towns.at(name).number)
  @towns.remove(name)
}

// Follows anything that may have left a town with nobody connected. It's closed, unless it has a
// seat or a result that someone could come back for.
fn State.close_or_list_if_vacant(edit self, name: Str) {
  town = @towns.at(name)
  if town.has_anyone_here() { return }
  if town.can_close(Clock.monotonic()) {
    @close_town(name)
  } else {
    @vacant_towns.put(town.number, name)
  }
}

// Records that a town has just given this client a seat, and so isn't vacant, and sends the news.
fn State.move_in(edit self, edit tx: Tx, client: ClientId, town: Str) {
  @clients.at_to_edit(client).town = town
  @vacant_towns.remove(@towns.at(town).number)
  @deliver_mail(edit tx, town)
}

pub fn State.join(edit self, edit tx: Tx, client: ClientId, name: Str, town: Str) fails Refusal {
  @check_is_stranger(client)
  if not @towns.has(town) { @found_town(town) }
  @towns.at_to_edit(town).join(client, name)
  @move_in(edit tx, client, town)
}

// Returns whether the client now has a seat. A player who has lost theirs is just sent the result.
pub fn State.rejoin(edit self, edit tx: Tx, client: ClientId, town: Str, key: Str) -> Bool
    fails Refusal | NoSuchSeat {
  @check_is_stranger(client)
  if not @towns.has(town) { fail NoSuchSeat {} }
  if @towns.at(town).scores_for(key, Clock.monotonic()) is some(scores) {
    @send(edit tx, client, scores)
    return false
  }

  if @towns.at_to_edit(town).rejoin(client, key) is some(displaced) {
    @clients.at_to_edit(displaced).town = none
    @send(edit tx, displaced, "You've rejoined from somewhere else. Goodbye.", is_last: true)
  }

  @move_in(edit tx, client, town)
  true
}

pub fn State.act(edit self, edit tx: Tx, client: ClientId, action: Action) fails Refusal {
  town = @clients.at(client).town else fail Refusal { reason: "First say `join NAME`." }
  @towns.at_to_edit(town).act(client, action)
  @deliver_mail(edit tx, town)
}

// Does whatever has fallen due in a town, which may be to close it.
pub fn State.tick(edit self, edit tx: Tx, town: Str) {
  edit ticking = @towns.get_to_edit(town) else return  // Its last player may have just left.
  ticking.tick(Clock.monotonic())
  @deliver_mail(edit tx, town)
  @close_or_list_if_vacant(town)
}

pub fn State.has_output(self, client: ClientId) -> Bool { @clients.at(client).outbox.text != "" }

pub fn State.take_outbox(edit self, client: ClientId) -> Outbox {
  replace(edit @clients.at_to_edit(client).outbox, Outbox {})
}

fn State.deliver_mail(edit self, edit tx: Tx, town: Str) {
  for message in @towns.at_to_edit(town).take_mail() { @send(edit tx, message.to, message.text) }
}

fn State.send(edit self, edit tx: Tx, client: ClientId, text: Str, is_last: Bool = false) {
  edit outbox = @clients.at_to_edit(client).outbox
  if outbox.is_last { return }
  outbox.add(text, is_last)
  tx.wake_all(wakeup_for(client))
}
