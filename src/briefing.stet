// What one player is shown of a game.
import ./daylight
import ./draft { Draft, max_jobs }
import ./drawing
import ./game { Game, PastYear, is_private_to, not_levied }
import ./house { House }
import ./refusal { Refusal }
import ./report
import ./year_end { YearEnd, account, settle }

// A question changes nothing. Without a name, it's about the player who asks.
pub type Question =
  | look
  | house(name: Text?)
  | bill(name: Text?)
  | scores
  | pay
  | forecast(List<Int>)

pub fn answer(game: Game, seat: Int, question: Question) -> Text fails Refusal {
  match question {
    :look => situation(game, seat)
    :house(name) => house_of(game, seat, owner_called(game, seat, name))
    :bill(name) => bill_of(game, seat, owner_called(game, seat, name))
    :scores => if game.is_over() { final_scores(game) } else { report.scores(game.players) }
    :pay => """
      {report.expected_pay(assessor_name(game), year_so_far(game, seat))}
      This leaves out your neighbors' jobs, which are secret.
      """
    :forecast(numbers) => {
      proposed = game.proposed_tax(seat, numbers)
      """
        {report.cards_of(proposed)}
        If nobody remodeled, that would raise:
        {report.forecast(game.players, proposed)}
        {report.expected_pay(assessor_name(game), settle(proposed, blank_drafts(game)))}
        """
    }
  }
}

fn assessor_name(game: Game) -> Str { game.players[game.assessor()].name }

fn blank_drafts(game: Game) -> List<Draft> { game.players.map(player => Draft(player.home)) }

// Returns the accounts if the year ended with just this player's jobs. Even a total that counted
// the neighbors' would give their remodeling away.
fn year_so_far(game: Game, seat: Int) -> YearEnd fails Refusal {
  claim succeeds == (game.view(seat) is :remodeling(_, _))
  claim if succeeds and game.view(seat) is :remodeling(levied, own) {
    result.accounts.size == game.players.size and every owner, player in game.players {
      home = if owner == seat { own.home } else { player.home }
      result.accounts[owner].bill == levied.bill(home)
        and result.accounts[owner].daylight == daylight.in_house(home)
    }
  }

  claim if succeeds {
    result.revenue == result.accounts.sum(each => each.bill.total)
      and result.average_daylight == result.accounts.sum(each => each.daylight) / game.players.size
  }

  :remodeling(levied, own) = game.view(seat) else fail not_levied()
  var drafts = blank_drafts(game)
  drafts[seat] = own
  settle(levied, drafts)
}

pub fn final_scores(game: Game) -> Text {
  "{report.scores(game.players)}\n\n{report.verdict(game.players)}"
}

fn owner_called(game: Game, seat: Int, name: Text?) -> Int fails Refusal {
  wanted = name else return seat
  game.players.find_where(player => player.name == wanted)
    else fail Refusal { reason: "Nobody here is called {wanted}." }
}

fn picture(title: Str, home: House) -> Text {
  "{title}, with {daylight.in_house(home)} daylight:\n{drawing.plan_of(home)}\n{drawing.legend}"
}

fn house_of(game: Game, seat: Int, owner: Int) -> Text {
  player = game.players[owner]
  if owner != seat { return picture("{player.name}'s house", player.home) }
  picture(
    "Your house",
    if game.view(seat) is :remodeling(_, draft) { draft.home } else { player.home },
  )
}

fn bill_of(game: Game, seat: Int, owner: Int) -> Text fails Refusal {
  if owner == seat and game.view(seat) is :remodeling(levied, draft) {
    return "Your bill for {game.year()}, as things stand:\n{report.itemized(account(levied, draft))}"
  }

  past = game.last_year else fail Refusal { reason: "No bills have been sent yet." }
  whose = if owner == seat { "Your" } else { "{game.players[owner].name}'s" }
  "{whose} bill for {past.year}:\n{report.itemized(past.end.accounts[owner])}"
}

// Says where the game stands, and what this player can do about it.
pub fn situation(game: Game, seat: Int) -> Text {
  assessor = assessor_name(game)
  year = "\n== {game.year()}, year {game.years_played + 1} of {game.length()}"
  match game.view(seat) {
    :awaiting_tax =>
      "{year}: {assessor} is writing the tax ==\nMeanwhile, `house NAME` shows anyone's house."
    :assessing(hand) => """
      {year}: you are the assessor ==
      {report.hand(hand)}
      Play one counting card, one or more brackets and one or more exemptions.
      `try 1 3 7` shows what those cards would raise, and `levy 1 3 7` makes them law.
      """
    :remodeling(levied, _) => """
      {year}: {assessor}'s tax ==
      {report.cards_of(levied)}
      {house_of(game, seat, seat)}
      {progress(game, seat)}
      {if game.is_waiting_for(seat) { how_to_remodel } else { waiting_for(game) }}
      """
    :over => "\n{report.verdict(game.players)}"
  }
}

const how_to_remodel =
  "Remodel with `brick n1`, `open n1`, `merge n1 n2` and `undo`. Then say `done`."

// Sums up a player's remodeling so far.
pub fn progress(game: Game, seat: Int) -> Text {
  :remodeling(levied, draft) = game.view(seat) else panic("nobody is remodeling")
  "Ordered: {report.job_list(draft.jobs)} ({draft.jobs.size} of {max_jobs} jobs).\n"
    + report.outlook(account(levied, draft))
}

pub fn waiting_for(game: Game) -> Text {
  var names = List<Text>()
  for seat, player in game.players {
    if game.is_waiting_for(seat) { names.push(player.name) }
  }

  "Waiting for {names.join(", ")}."
}

pub fn year_in_review(game: Game, seat: Int, past: PastYear) -> Text {
  """

    == The bills for {past.year} ==
    {report.itemized(past.end.accounts[seat])}

    {report.town_accounts(game.players, past)}

    {report.scores(game.players)}
    """
}

type Reply = answered(Text) | refused(Refusal)

fn reply_to(game: Game, seat: Int, question: Question) -> Reply {
  :answered(answer(game, seat, question) catch refusal { return :refused(refusal) })
}

pub proof fn waiting_hides_drafts(before: Game, after: Game, owner: Int) {
  require is_private_to(owner, before, after)

  claim waiting_for(after) == waiting_for(before)
}

// Whatever the owner has ordered, another player gets the same answer, or the same refusal, to
// every question. Nothing calls this. It's here to be proved.
pub fn answers_hide_drafts(
  before: Game,
  after: Game,
  owner: Int,
  seat: Int,
  question: Question,
) -> Bool fails nothing {
  proved require is_private_to(owner, before, after), 0 <= seat < before.players.size, seat != owner
  claim result

  proof waiting_hides_drafts(before, after, owner)
  reply_to(after, seat, question) == reply_to(before, seat, question)
}
