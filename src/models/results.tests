// Checks that a result is what its players were told, and who is shown it, against a plain record
// of what each of them did and heard.
import ../replies { abandoned }
import ../test_server { no_seat }
import ../wire { final_scores, own_bill }
import ./roster { Guest, Roster }

type Who = Int where 0 <= it < 3
type Minutes = Int where 1 <= it <= 11

type ResultsStep = join(Who) | leave(u8) | rejoin(u8) | start | play_out | desert | wait(Minutes)
type ResultsSteps = List<ResultsStep> where it.size <= 12

// What the players were told when a game ended. Those who were connected got their bills, which are
// listed by key.
data Told { game: Int, keys: List<Text>, scores: Text, bills: Map<Text, Text>, at: MonotonicTime }

type ResultsModel {
  roster: Roster = Roster {},
  games: Int = 0,                      // Games are numbered as they start.
  last_games: Map<Text, Int> = Map(),  // the last game that each key was in
  latest: Told? = none,
}

fn ResultsModel.join(edit self, name: Str) {
  is_taken = @roster.guests.any(guest => guest.name == name and guest.has_seat())
  expect (@roster.join(name) is not none) == (@roster.is_playing or is_taken)
}

fn ResultsModel.seated_keys(self) -> List<Text> {
  @roster.guests.filter(guest => guest.has_seat()).map(guest => copy guest.key)
}

fn ResultsModel.start(edit self) {
  [starter, _, ..] = @roster.connected() else return
  _ = @roster.server.type_line(starter, "start")
  if not @roster.is_playing { @games += 1 }
  @roster.is_playing = true
  for key in @seated_keys() { @last_games[key] = @games }
}

// Every game here has two or three players, and so ends in 1701.
fn ResultsModel.play_out(edit self) {
  if not @roster.can_play_out() { return }
  keys = @seated_keys()
  heard = @roster.play_out()
  var scores = "", bills = Map<Text, Text>()
  for guest in @roster.guests {
    :connected(client) = guest.whereabouts else continue
    text = heard.get(client) else panic("{guest.name} heard nothing")
    (scores, bills[guest.key]) = (final_scores(text, 1701), own_bill(text, 1701))
  }

  @latest = Told { game: @games, keys, scores, bills, at: Clock.monotonic() }
}

fn ResultsModel.take_step(edit self, step: ResultsStep) {
  match step {
    :join(who) => @join("p{who}")
    :leave(pick) => {
      whereabouts = @roster.guests[Int(pick) % @roster.guests.size].whereabouts
      if whereabouts is :connected(client) { @roster.leave(client) }
    }
    :rejoin(pick) => {
      edit guest = @roster.guests[Int(pick) % @roster.guests.size]
      client = @roster.server.connect()
      _ = @roster.server.say(client, "rejoin bath {guest.key}")
      if guest.has_seat() { guest.whereabouts = :connected(client) }
    }
    :start => @start()
    :play_out => @play_out()
    :desert => {
      for client in @roster.connected() { @roster.leave(client) }
      @roster.wait(2m)
    }
    :wait(minutes) => @roster.wait(1m * minutes)
  }

  @roster.skip_news()
}

fn ResultsModel.check_key(self, guest: Guest) {
  var server = copy @roster.server
  stranger = server.connect()
  reply = server.say(stranger, "rejoin bath {guest.key}")
  if guest.has_seat() {
    expect reply.starts_with("{guest.name} is back.\n")
    return
  }

  if @latest is some(told) and told.keys.has(guest.key) and Clock.monotonic() - told.at < 10m {
    // Scores come alone only if they're those of the last game that this guest played.
    is_last_game = @last_games.get(guest.key) == told.game
    expect reply == if is_last_game { told.scores } else { abandoned + told.scores }
  } else {
    expect reply == no_seat
  }

  expect server.say(stranger, "scores") == "! First say `join NAME`.\n"
  expect @roster.connected().all(client => not server.state.has_output(client))
}

fn ResultsModel.check_questions(self, guest: Guest) {
  :connected(client) = guest.whereabouts else return
  var server = copy @roster.server
  if @roster.is_playing {
    expect not server.say(client, "scores").contains("repealed")
  } else if @latest is some(told) and told.keys.has(guest.key) {
    expect server.say(client, "scores") == told.scores
    expect server.say(client, "bill") == "Your bill for 1701:\n{told.bills.get(guest.key) else ""}"
    for other in @roster.guests {
      if other != guest and told.bills.get(other.key) is some(bill) {
        expect server.say(client, "bill {other.name}") == "{other.name}'s bill for 1701:\n{bill}"
      }
    }
  } else {
    for line in ["scores", "bill", "house", "bill p0", "house p0"] {
      expect server.say(client, line).starts_with("! The game hasn't started.")
    }
  }
}

fn ResultsModel.check(self) {
  for guest in @roster.guests {
    @check_key(guest)
    @check_questions(guest)
  }

  // A town is kept just for a seat or for a recent result.
  expect @roster.server.state.towns.has("bath")
    == (@roster.guests.any(guest => guest.has_seat())
      or (@latest is some(told) and Clock.monotonic() - told.at < 10m))
}

test "whoever comes and goes, a result is what its players were told, and is shown just to them" (
  before: ResultsSteps,
  between: ResultsSteps,
  after: ResultsSteps,
) {
  var model = ResultsModel {}
  opening: List<ResultsStep> = [:join(0), :join(1), :join(2), :start]

  // Other people's game, which is abandoned too, changes nothing for the earlier ones.
  closing: List<ResultsStep> = [:play_out, :start, :desert, :join(0), :join(1), :start, :desert]
  for step in opening + before + [:play_out] + between + [:start] + after + closing {
    model.take_step(step)
    model.check()
  }
}
