import tasks
import ./rollback { attempt }

const names: List<Text> = ["ann", "bob", "cat"]
const cat = 2  // She never leaves, so she hears all that's announced.

// Each player's connection has the same number as their name.
type Who = Int where 0 <= it < 3
type Seconds = Int where 1 <= it <= 11
type Years = Int where 0 <= it <= 5

type LateDoneStep =
  | done(Who)
  | ask_and_undo(Who)
  | levy
  | start
  | leave(Who)
  | rejoin(Who)
  | wait(Seconds)
  | wait_two_minutes
  | wait_a_turn

// A town, and beside it what can be told from its announcements about whose `done` would be late.
type LateDoneModel {
  town: Town,
  keys: List<Text> = [],
  is_remodeling: Bool = false,
  cut_short: Map<Text, MonotonicTime> = Map(),
}

fn LateDoneModel.listen(edit self) {
  for message in @town.take_mail() {
    if message.to != cat { continue }
    if message.text.contains("== The bills") { @is_remodeling = false }
    if message.text.contains("'s tax ==") { @is_remodeling = true }
    if message.text.contains("The tax is repealed") { @cut_short = Map() }
    if @is_remodeling
        and message.text.strip_prefix("The town can't wait any longer for ") is some(name) {
      @cut_short[name.trim_suffix(".")] = Clock.monotonic()
    }
  }
}

fn LateDoneModel.is_here(self, who: Who) -> Bool {
  @town.seats.any(seat => seat.presence == :here(who))
}

// Returns the reason, if it's refused.
fn LateDoneModel.act(edit self, who: Who, action: Action) -> Text? {
  if not @is_here(who) { return none }
  attempt(edit @town, draft => draft.act(who, action)) catch refusal { return refusal.reason }
  none
}

// The year, and each player's hand or draft, and whom they're waiting for.
fn standing(game: Game?) -> List<Text> {
  playing = game else return []
  List.filled_by(playing.players.size, seat => briefing.situation(playing, seat))
}

fn LateDoneModel.say_done(edit self, who: Who) {
  if not @is_here(who) { return }
  before = copy @town
  refusal = @act(who, :play(:done))
  if @cut_short.swap_remove(names[who]) is some(at) and Clock.monotonic() - at < 10s {
    expect @town.mail == [Message { to: who, text: "! That year has already ended." }]
    expect standing(@town.game) == standing(before.game) and @town.deadline == before.deadline
  } else if before.game is some(was) {
    var game = copy was
    game.finish(before.seat_of(who)) catch expected {
      expect refusal == expected.reason
      return
    }

    expect if game.is_over() { @town.game is none } else { standing(@town.game) == standing(game) }
  } else {
    expect refusal == not_started().reason
  }
}

fn LateDoneModel.wait(edit self, time: Duration) {
  _ = tasks.sleep(time)
  @town.tick(Clock.monotonic())
}

fn LateDoneModel.take_step(edit self, step: LateDoneStep) {
  match step {
    :done(who) => @say_done(who)
    :ask_and_undo(who) => {
      for question in [Question.scores, :pay] { _ = @act(who, :ask(question)) }
      _ = @act(who, :play(:undo))
    }
    :levy => for who in 0..3 { _ = @act(who, :play(:levy([1, 3, 7]))) }
    :start => _ = @act(cat, :start)
    :leave(who) => if who != cat and @is_here(who) { @town.leave(who) }
    :rejoin(who) => _ = @town.rejoin(who, @keys[who]) catch _ { none }
    :wait(seconds) => @wait(1s * seconds)
    :wait_two_minutes => @wait(2m)
    :wait_a_turn => @wait(@town.turn_time)
  }

  @listen()
}

test "a `done` counts unless it's the first within ten seconds of being cut short" (
  has_short_turns: Bool,
  years_played: Years,
  steps: List<LateDoneStep>,
) {
  var model = LateDoneModel { town: Town("bath", 0, if has_short_turns { 4s } else { 5m }) }
  for who, name in names { model.town.join(who, name) }
  model.keys = model.town.seats.filter_map(seat => seat.key)
  model.take_step(:start)
  for _ in 0..years_played {
    for step in [LateDoneStep.levy, :done(0), :done(1), :done(2)] { model.take_step(step) }
  }

  opening: List<LateDoneStep> = [:levy, :done(1), :wait_a_turn]
  for step in opening + steps {
    model.take_step(step)

    // What if any one of them said it now, twice?
    for who in 0..3 {
      var trial = copy model
      for _ in 0..2 { trial.take_step(:done(who)) }
    }
  }
}
