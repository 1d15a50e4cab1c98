// Who sits in a town: joining, inviting, leaving and coming back.
part of town

const min_players = 2
pub const max_players = 6

// A player who leaves during a game keeps their seat until it ends.
type Presence = here(ClientId) | away(since: MonotonicTime) | computer(Level)

data Seat {
  name: Text,
  key: Text?,  // A computer player has none.
  presence: Presence,
  // When this game last stopped waiting for their remodeling, unless they've said `done` since.
  cut_short: MonotonicTime? = none,
}

pub data NoSuchSeat {}

fn Seat.is_computer(self) -> Bool { @presence is :computer(_) }

fn Seat.name_and_level(self) -> Text {
  if @presence is :computer(level) { "{@name} ({level.name})" } else { @name }
}

pub fn Town.has_anyone_here(self) -> Bool { @seats.any(seat => seat.presence is :here(_)) }

pub fn Town.hard_players(self) -> Int { @seats.count(seat => seat.presence == :computer(:hard)) }

fn Town.has_player_called(self, name: Str) -> Bool { @seats.any(seat => seat.name == name) }

fn Town.seat_of(self, client: ClientId) -> Int {
  @seats.find_where(seat => seat.presence == :here(client)) else panic("the client has no seat")
}

fn Town.seat_with(self, key: Str) -> Int? {
  @seats.find_where(seat => seat.key is some(own) and sha256.constant_time_eq(own, key))
}

pub fn Town.join(edit self, client: ClientId, name: Str) fails Refusal {
  claim if fails { @seats == old @seats } else { keeps_people(old self, self) }

  if @game is not none {
    fail Refusal { reason: "That town is in a game. Try `join NAME TOWN`." }
  }

  if @seats.count(seat => not seat.is_computer()) >= max_players { fail town_is_full() }
  if @has_player_called(name) { fail Refusal { reason: "That name is taken." } }

  var news = List<Text>()
  if @seats.size >= max_players
      and @seats.find_last_where(seat => seat.is_computer()) is some(last) {
    news.push(@unseat(last))
  }

  key = codec.hex(Random.bytes(16))
  @seats.push(Seat { name, key, presence: :here(client) })
  @tell(@seats.size - 1, "If you're cut off during a game, come back with: rejoin {@name} {key}")
  news.push(@arrival())
  for line in news { @tell_all(line) }
}

fn Town.invite(edit self, level: Level) fails Refusal {
  @check_is_between_games()
  if @seats.size >= max_players { fail town_is_full() }
  name = computer.names.first_where(name => not @has_player_called(name))
    else panic("there's a name for each seat")
  @seats.push(Seat { name, key: none, presence: :computer(level) })
  @tell_all(@arrival())
}

fn Town.dismiss(edit self, name: Str) fails Refusal {
  claim keeps_people(old self, self)

  @check_is_between_games()
  seat = @seats.find_where(seat => seat.is_computer() and seat.name == name)
    else fail Refusal { reason: "No computer player here is called {name}." }
  news = @unseat(seat)
  @tell_all(news)
}

pub fn Town.leave(edit self, client: ClientId) {
  claim identical(@game, old @game)

  seat = @seat_of(client)
  if @game is none {
    news = @unseat(seat)
    @tell_all(news)
    @send_computers_home_if_alone()
  } else {
    @seats[seat].presence = :away(Clock.monotonic())
    @tell_all("{@seats[seat].name} has gone away.")
  }
}

// Gives the seat that has this key to a new connection. Returns the one that still held it, if any,
// since a player often finds out that a connection is dead before the server does.
pub fn Town.rejoin(edit self, client: ClientId, key: Str) -> ClientId? fails NoSuchSeat {
  claim identical(@game, old @game)

  // A seat goes only to someone who has its key.
  claim succeeds == (old @seats).any(seat => seat.key == key)
  claim @seats.size == old @seats.size
    and every index, seat in old @seats { seat.key == key or @seats[index] == seat }

  seat = @seat_with(key) else fail NoSuchSeat {}
  previous = replace(edit @seats[seat].presence, :here(client))
  @tell_all("{@seats[seat].name} is back.")
  @tell(seat, @situation(seat))
  if previous is :here(displaced) { displaced } else { none }
}

// After a game, those who went away lose their seats, and nobody's `done` is late any more.
fn Town.reset_seats(edit self) {
  require @game is none

  @seats.retain(seat => seat.presence is not :away(_))
  @send_computers_home_if_alone()
  for edit seat in @seats { seat.cut_short = none }
}

// Removes a seat between games, and returns the news of it.
fn Town.unseat(edit self, seat: Int) -> Text {
  require @game is none

  left = @seats.remove(seat)
  "{left.name} leaves. {@roll_call()}"
}

// Between games, computer players stay only as long as a person does.
fn Town.send_computers_home_if_alone(edit self) {
  require @game is none

  if not @has_anyone_here() { @seats.clear() }
}

fn town_is_full() -> Refusal { Refusal { reason: "That town is full." } }

// Returns the news that the last seat has just been taken.
fn Town.arrival(self) -> Text {
  "{@seats[@seats.size - 1].name_and_level()} moves to {@name}. {@roll_call()}"
}

fn Town.roll_call(self) -> Text {
  next = if @seats.size < min_players {
    "Waiting for company.\nOr say `invite easy` or `invite hard` to add a computer player."
  } else {
    "Say `start` to play."
  }

  "In town: {@seats.map(seat => seat.name_and_level()).join(", ")}. {next}"
}
