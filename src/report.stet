// Puts cards, bills and scores into words. Nothing here ends with a newline.
import ./counting { Window }
import ./game { PastYear, Player }
import ./house { House, Job, bay_name, room_of }
import ./pay
import ./tax { Bill, Card, Exemption, Item, Tax }
import ./year_end { Account, YearEnd }

fn wording(card: Card) -> Text {
  match card {
    :counting(rule) => rule.wording
    :bracket(bracket) => {
      "A house with {bracket.from} or more taxed windows pays {bracket.rate} on each."
    }
    :exemption(:room(purpose)) => "Windows wholly in the {purpose.name} are exempt."
    :exemption(:wall(wall)) => "Windows wholly in the {wall.name} wall are exempt."
    :exemption(:grand) => "Windows of three or more openings are exempt."
  }
}

table kind_of(card: Card) -> Str {
  :counting(_)  => "counting"
  :bracket(_)   => "bracket"
  :exemption(_) => "exemption"
}

fn card_line(card: Card) -> Text { "{kind_of(card).pad_end(9)}  {wording(card)}" }

pub fn hand(cards: [Card]) -> Text {
  List.filled_by(cards.size, index => "  {index + 1}  {card_line(cards[index])}").join("\n")
}

pub fn cards_of(levied: Tax) -> Text {
  var cards: List<Card> = [:counting(levied.counting)]
  for bracket in levied.brackets { cards.push(:bracket(bracket)) }
  for exemption in levied.exemptions { cards.push(:exemption(exemption)) }
  cards.map(card => "  {card_line(card)}").join("\n")
}

fn ledger_line(label: Str, amount: Int) -> Text { "  {label.pad_end(56)} {column(amount, 4)}" }

fn column(number: Int, width: Int) -> Text { "{number}".pad_start(width) }

fn rooms_of(home: House, window: Window) -> Text {
  var rooms = window.map(bay => room_of(bay))
  rooms.dedup()
  rooms.map(room => home.plan.purposes[room].name).join(", ")
}

fn exemption_name(exemption: Exemption) -> Text {
  match exemption {
    :room(purpose) => purpose.name
    :wall(wall) => "{wall.name} wall"
    :grand => "three or more"
  }
}

fn item_line(home: House, item: Item) -> Text {
  openings = item.window.map(bay => bay_name(bay)).join("+")
  note = if item.exemption is some(card) {
    "exempt: {exemption_name(card)}"
  } else {
    rooms_of(home, item.window)
  }

  ledger_line("  {openings.pad_end(17)}  {note}", item.charge)
}

fn summary(bill: Bill) -> Text {
  "{bill.taxed_windows.with_noun("taxed window", "taxed windows")} at {bill.rate}"
}

pub fn job_list(jobs: [Job]) -> Text {
  if jobs.is_empty() { return "no work" }
  jobs
    .map(job => match job {
      :brick(bay) => "brick {bay_name(bay)}"
      :open(bay) => "open {bay_name(bay)}"
      :merge(bay) => "merge {bay_name(bay)}+{bay_name(bay + 1)}"
    })
    .join(", ")
}

pub fn itemized(account: Account) -> Text {
  var lines = account.bill.items.map(item => item_line(account.home, item))
  lines.push(ledger_line("Tax: {summary(account.bill)}", account.bill.total))
  lines.push(ledger_line("Builder: {account.jobs.size.with_noun("job", "jobs")}", account.builder))
  lines.push(ledger_line("Daylight", account.daylight))
  lines.push(ledger_line("Daylight less spending", account.net()))
  lines.join("\n")
}

pub fn outlook(account: Account) -> Text {
  "Daylight {account.daylight} - tax {account.bill.total} ({summary(account.bill)})"
    + " - builder {account.builder} = {account.net()}."
}

// Shows what a tax would take from each house if nobody remodeled.
pub fn forecast(players: [Player], proposed: Tax) -> Text {
  players
    .map(player => {
      bill = proposed.bill(player.home)
      ledger_line("{player.name}: {summary(bill)}", bill.total)
    })
    .join("\n")
}

pub fn town_accounts(players: [Player], past: PastYear) -> Text {
  var lines = List<Text>()
  for seat, account in past.end.accounts {
    lines.push("{players[seat].name}: {job_list(account.jobs)}.\n  {outlook(account)}")
  }

  lines.push(
    "The town paid {past.end.revenue} in tax, and its houses average "
      + "{past.end.average_daylight} daylight."
  )
  lines.push("As assessor, {players[past.assessor].name} gets {share_and_pay(past.end)}.")
  lines.join("\n")
}

// Sums up the accounts of a year that hasn't ended.
pub fn expected_pay(assessor: Str, end: YearEnd) -> Text {
  // The pay that's shown follows from the tax and the daylight that are shown.
  proved require end.pay == pay.amount(end.revenue, end.average_daylight)

  """
    The town would pay {end.revenue} in tax, and its houses average {end.average_daylight} daylight.
    As assessor, {assessor} would get {share_and_pay(end)}.
    """
}

fn share_and_pay(end: YearEnd) -> Text {
  share = pay.share(end.average_daylight)
  gloom = if share < pay.full_share { "only " } else { "" }
  "{gloom}{share}%: {end.pay}"
}

pub fn scores(players: [Player]) -> Text {
  rows = players.sorted_by(player => -player.score()).map(player => {
    "  {player.name.pad_end(12)}{column(player.daylight, 10)}{column(player.spent, 8)}"
      + "{column(player.earned, 8)}{column(player.score(), 8)}"
  })

  "                daylight   spent  earned   score\n" + rows.join("\n")
}

pub fn verdict(players: [Player]) -> Text {
  winners = players.filter(player => players.all(other => other.score() <= player.score()))
  names = winners.map(player => player.name).join(" and ")
  "The tax is repealed, and {names} {if winners.size == 1 { "wins" } else { "share the win" }}!"
}
