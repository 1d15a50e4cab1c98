// The turns of a game. Each year the assessor levies a tax, and then everyone remodels.
import random { Rng }
import ./daylight
import ./deal
import ./draft { Draft }
import ./house { House, Job }
import ./refusal { Refusal }
import ./tax { Card, Tax, has_card }
import ./year_end { Account, YearEnd, settle }

const first_year = 1696
const min_years = 5

// `daylight`, `spent` and `earned` are totals for the years that have ended.
pub data Player { name: Text, home: House, daylight: Int = 0, spent: Int = 0, earned: Int = 0 }

pub fn Player.score(self) -> Int { @daylight - @spent + @earned }

// What a player can do in their turn.
pub type Move = levy(cards: List<Int>) | order(List<Job>) | undo | done

type Phase = assessing(hand: List<Card>) | remodeling(levied: Tax, drafts: List<Draft>) | over

pub data PastYear { year: Int, assessor: Int, levied: Tax, end: YearEnd }

// Players are known by their seats, which are their places in `players`.
pub type Game {
  pub readonly players: List<Player>,
  pub readonly years_played: Size = 0,
  pub readonly last_year: PastYear? = none,
  is_done: List<Bool>,  // who has finished remodeling this year
  phase: Phase,
  rng: Rng,
}
  claim @players.size > 0 and @is_done.size == @players.size
  claim if @phase is :remodeling(_, drafts) { drafts.size == @players.size }
  // Each player remodels their own house.
  claim if @phase is :remodeling(_, drafts) {
    every seat, draft in drafts { draft.before == @players[seat].home }
  }
  // A game ends after its last year, and until then there's always someone to move.
  claim @years_played <= years_for(@players.size)
    and (@phase is :over) == (@years_played == years_for(@players.size))
  claim if @phase is :remodeling(_, _) { @is_done.has(false) }
  // No move changes the tax once it's levied, and only the end of a year changes a house or a
  // score.
  claim every method { is_same_year(old self, self) or is_settled(old self, self) }

pub fn Game.new(names: [Text], seed: u64) -> Game {
  require not names.is_empty()

  var rng = random.new(seed)
  players = names.map(name => Player { name, home: deal.new_house(edit rng) })
  phase = Phase.assessing(deal.hand(edit rng))
  Game { players, is_done: List.filled(names.size, false), phase, rng }
}

pub fn Game.year(self) -> Int { first_year + @years_played }

// Everyone is the assessor equally often.
fn years_for(players: Size) -> Int {
  require players > 0

  min_years.round_up(players)
}

pub fn Game.length(self) -> Int { years_for(@players.size) }

// How many turns have ended. A year has two: one to levy the tax, and one to remodel.
pub spec fn turns_taken(game: Game) -> Int {
  2 * game.years_played + if game.phase is :remodeling(_, _) { 1 } else { 0 }
}

pub fn Game.assessor(self) -> Int { @years_played % @players.size }

pub fn Game.is_last_year(self) -> Bool { @years_played + 1 == @length() }

pub fn Game.is_over(self) -> Bool { @phase is :over }

pub fn Game.is_waiting_for(self, seat: Int) -> Bool {
  match @phase {
    :assessing(_) => seat == @assessor()
    :remodeling(_, _) => not @is_done[seat]
    :over => false
  }
}

// Someone whose move the game needs, if it isn't over.
pub spec fn next_to_move(game: Game) -> Int {
  if game.phase is :assessing(_) { game.assessor() } else { game.is_done.find(false) else 0 }
}

// A game that isn't over is waiting for one of its players, and has only so many turns.
pub proof fn game_can_go_on(game: Game) {
  claim game.is_over()
    or (0 <= next_to_move(game) < game.players.size and game.is_waiting_for(next_to_move(game)))
  claim turns_taken(game) <= 2 * game.length()
}

// Whether the tax has each card of the hand that was named by its number, and no other card.
spec fn is_named_tax(tax: Tax, hand: [Card], numbers: [Int]) -> Bool {
  (every number in numbers { 1 <= number <= hand.size }) and every card: Card {
    has_card(tax, card)
      == any index in 0..hand.size { numbers.has(index + 1) and hand[index] == card }
  }
}

// Returns the tax that these cards would make. They're numbered from 1, as the assessor sees them.
pub fn Game.proposed_tax(self, seat: Int, numbers: [Int]) -> Tax fails Refusal {
  claim if succeeds {
    seat == @assessor() and @phase is :assessing(hand) and is_named_tax(result, hand, numbers)
  }

  claim if @phase is :remodeling(_, _) {
    fails Refusal { reason: "The tax has already been levied." }
  }

  :assessing(hand) = @phase else fail Refusal { reason: "The tax has already been levied." }
  if seat != @assessor() { fail Refusal { reason: "You aren't this year's assessor." } }
  if numbers.any(number => number < 1 or number > hand.size) {
    fail Refusal { reason: "Your cards are numbered 1 to {hand.size}." }
  }

  var cards = List<Card>()
  for index, card in hand {
    invariant every each: Card {
      cards.has(each)
        == any earlier in 0..index { numbers.has(earlier + 1) and hand[earlier] == each }
    }

    if numbers.has(index + 1) { cards.push(card) }
  }

  Tax.of(cards)
}

pub fn Game.levy(edit self, seat: Int, numbers: [Int]) fails Refusal {
  // Only the assessor levies, and the tax is just the cards that they named. Everyone
  // starts the year with no jobs.
  claim if succeeds {
    seat == (old self).assessor()
      and old @phase is :assessing(hand)
      and @phase is :remodeling(levied, drafts)
      and is_named_tax(levied, hand, numbers)
      and every draft in drafts { draft.jobs.is_empty() }
  }

  @phase = :remodeling(@proposed_tax(seat, numbers), @players.map(player => Draft(player.home)))
  @is_done = List.filled(@players.size, false)
}

pub fn not_levied() -> Refusal { Refusal { reason: "Wait until the tax is levied." } }

fn Game.check_can_remodel(self, seat: Int) fails Refusal {
  if @phase is not :remodeling(_, _) { fail not_levied() }
  if @is_done[seat] { fail Refusal { reason: "You've finished for this year." } }
}

pub fn Game.order(edit self, seat: Int, jobs: [Job]) fails Refusal {
  claim is_private_to(seat, old self, self)
  claim if succeeds {
    unfinished_draft(old self, seat) is some(was)
      and unfinished_draft(self, seat) is some(now)
      and now.jobs == was.jobs + jobs
  }

  @check_can_remodel(seat)
  if edit @phase is :remodeling(_, drafts) { drafts[seat].order(jobs) }
}

pub fn Game.undo(edit self, seat: Int) fails Refusal {
  claim is_private_to(seat, old self, self)
  claim if succeeds {
    unfinished_draft(old self, seat) is some(was)
      and unfinished_draft(self, seat) is some(now)
      and now.jobs == was.jobs[..was.jobs.size - 1]
  }

  @check_can_remodel(seat)
  if edit @phase is :remodeling(_, drafts) { drafts[seat].undo() }
}

// The year ends when the last player finishes.
pub fn Game.finish(edit self, seat: Int) fails Refusal {
  // Nobody can end the year, and so see the drafts, while another player is still remodeling.
  claim (@years_played != old @years_played)
    == (succeeds and every other in 0..old @players.size {
      other == seat or not (old self).is_waiting_for(other)
    })

  claim if @years_played == old @years_played {
    @phase == old @phase and every other in 0..@players.size {
      other == seat or @is_waiting_for(other) == (old self).is_waiting_for(other)
    }
  }

  @check_can_remodel(seat)
  if @is_done.count(is_done => not is_done) == 1 { @end_year() } else { @is_done[seat] = true }
}

// Whether one year has ended, and has been charged to the players by the tax that was levied.
spec fn is_settled(before: Game, after: Game) -> Bool {
  :remodeling(levied, drafts) = before.phase else return false
  end = settle(levied, drafts)
  after.years_played == before.years_played + 1
    and after.last_year is some(past)
    and past.levied == levied
    and past.end == end
    and past.assessor == before.assessor()
    and after.players.size == before.players.size
    and every seat, was in before.players {
      // One tax for every house. Being the assessor changes nothing but the pay.
      now = after.players[seat]
      now.name == was.name
        and now.home == drafts[seat].home
        and now.spent == was.spent + drafts[seat].cost() + levied.bill(now.home).total
        and now.daylight == was.daylight + daylight.in_house(now.home)
        and now.earned == was.earned + if seat == before.assessor() { end.pay } else { 0 }
    }
}

// Whether the houses, the scores and any tax that had been levied are as they were.
spec fn is_same_year(before: Game, after: Game) -> Bool {
  after.years_played == before.years_played
    and after.players == before.players
    and after.last_year == before.last_year
    and if before.phase is :remodeling(levied, _) {
      after.phase is :remodeling(still_levied, _) and still_levied == levied
    }
}

fn Game.end_year(edit self) {
  claim if old @phase is :remodeling(_, _) { is_settled(old self, self) }

  :remodeling(levied, drafts) = @phase else panic("a year ends only after remodeling")
  end = settle(levied, drafts)
  (year, assessor, length) = (@year(), @assessor(), @length())
  @players = List.filled_by(@players.size, seat => {
    @players[seat].after_year(end.accounts[seat], if seat == assessor { end.pay } else { 0 })
  })

  @last_year = PastYear { year, assessor, levied, end }
  @years_played += 1
  @phase = if @years_played == length { :over } else { :assessing(deal.hand(edit @rng)) }
}

fn Player.after_year(self, account: Account, pay: Int) -> Player {
  Player {
    name: @name,
    home: account.home,
    daylight: @daylight + account.daylight,
    spent: @spent + account.builder + account.bill.total,
    earned: @earned + pay,
  }
}

// The only way for other modules to see a hand or a draft.
pub type View =
  | assessing(hand: List<Card>)
  | awaiting_tax
  | remodeling(levied: Tax, draft: Draft)
  | over

pub fn Game.view(self, seat: Int) -> View {
  match @phase {
    :assessing(hand) => if seat == @assessor() { :assessing(hand) } else { :awaiting_tax }
    :remodeling(levied, drafts) => :remodeling(levied, drafts[seat])
    :over => :over
  }
}

// Whether a change is invisible to everyone but the player in this seat.
pub spec fn is_private_to(seat: Int, before: Game, after: Game) -> Bool {
  identical(after, Game { ..before, phase: after.phase })
    and (after.phase == before.phase
      or (before.phase is :remodeling(_, _) and after.phase is :remodeling(_, _)))
    and every other in 0..before.players.size {
      after.is_waiting_for(other) == before.is_waiting_for(other)
        and (other == seat or after.view(other) == before.view(other))
    }
}

// The draft of a player who is still remodeling.
pub spec fn unfinished_draft(game: Game, seat: Int) -> Draft? {
  :remodeling(_, drafts) = game.phase else return none
  if game.is_done.get(seat) == false { drafts.get(seat) } else { none }
}

// Whether this player's remodeling for the year is still to come, or is going on.
pub spec fn has_yet_to_finish(game: Game, seat: Int) -> Bool {
  game.phase is :assessing(_) or unfinished_draft(game, seat) is not none
}

// Whether such a player has lost no move, and has the same hand or draft.
pub spec fn keeps_turn(seat: Int, before: Game, after: Game) -> Bool {
  identical(after, before)
    or (after.years_played == before.years_played
      and after.phase is :remodeling(levied, _)
      and unfinished_draft(after, seat) is not none
      and if before.phase is :remodeling(was_levied, _) {
        levied == was_levied and unfinished_draft(after, seat) == unfinished_draft(before, seat)
      } else {
        before.players.size > 0 and seat != before.years_played % before.players.size
      })
}
