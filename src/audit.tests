// Plays a whole game in a scene, and checks each printed figure against by_hand.tests. It knows
// only what the players type and what they're sent.
import random { Rng }
import ./by_hand { Reckoning, Sketch, label, read_plan, reckon, squeezed }
import ./wire { receive, send, start_game }

// What a player could note down as the game goes on. The last three are totals.
data Notes {
  name: Text,
  house: Sketch,
  jobs: List<Text> = [],
  builder: Int = 0,
  daylight: Int = 0,
  spent: Int = 0,
  earned: Int = 0,
}

fn Notes.score(self) -> Int { @daylight - @spent + @earned }

fn Notes.job_list(self) -> Text {
  if @jobs.is_empty() { "no work" } else { @jobs.join(", ") }
}

fn Notes.outlook(self, bill: Reckoning) -> Text {
  "Daylight {@house.daylight} - tax {bill.total} ({bill.summary}) - builder {@builder}"
    + " = {@house.daylight - bill.total - @builder}."
}

fn ask(name: Str, line: Str) -> Text { squeezed(send(name, line)) }

fn check_bill(text: Str, heading: Str, owner: Notes, cards: [Text]) {
  bill = reckon(cards, owner.house)
  lines = (text.cut_text("{heading}\n").1 else panic("no `{heading}` in: {text}")).lines()
  expect lines[..bill.items.size].map(line => "{line}").sorted() == bill.items
  expect lines[bill.items.size..][..4].join("\n") == """
    Tax: {bill.summary} {bill.total}
    Builder: {owner.jobs.size.with_noun("job", "jobs")} {owner.builder}
    Daylight {owner.house.daylight}
    Daylight less spending {owner.house.daylight - bill.total - owner.builder}
    """
}

// The town's tax and daylight, and what they give the assessor, as in "only 40%: 27".
data Takings { revenue: Int, average: Int, pay: Int, words: Text }

fn takings(town: [Notes], cards: [Text]) -> Takings {
  revenue = town.sum(player => reckon(cards, player.house).total)
  average = town.sum(player => player.house.daylight) / town.size
  share = (50 - 2 * (60 - average)).clamp(0, 50)
  pay = revenue * share / 100
  Takings { revenue, average, pay, words: "{if share < 50 { "only " } else { "" }}{share}%: {pay}" }
}

fn expected_pay(town: [Notes], assessor: Str, cards: [Text]) -> Text {
  Takings { revenue, average, words, .. } = takings(town, cards)
  """
    The town would pay {revenue} in tax, and its houses average {average} daylight.
    As assessor, {assessor} would get {words}.
    """
}

// Has the assessor try some cards and levy them, and returns their words.
fn levy(edit rng: Rng, assessor: Str, town: [Notes]) -> List<Text> {
  hand = ask(assessor, "look")
    .lines()
    .filter(line => line.get(0) is some('1'..='9'))
    .map(line => "{line}")
  var numbers: List<Int> = [rng.between(1, 2)]
  numbers.append(rng.sample([3, 4, 5, 6], rng.between(1, 4)))
  numbers.append(rng.sample([7, 8, 9], rng.between(1, 3)))
  typed = numbers.map(number => "{number}").join(" ")
  cards = numbers.sorted().flat_map(
    number => hand.filter_map(line => line.strip_prefix("{number} ")).map(card => "{card}")
  )

  forecast = town.map(player => {
    bill = reckon(cards, player.house)
    "{player.name}: {bill.summary} {bill.total}"
  })

  pay = expected_pay(town, assessor, cards)
  expect ask(assessor, "try {typed}")
    == (cards + ["If nobody remodeled, that would raise:"] + forecast + [pay]).join("\n")
  announcement = "{assessor}'s tax ==\n{cards.join("\n")}\nYour house"
  expect ask(assessor, "levy {typed}").contains(announcement)
  for player in town {
    if player.name != assessor { expect squeezed(receive(player.name)).contains(announcement) }
  }

  cards
}

// Orders a job at one bay, and returns the reply.
fn Notes.order_at(edit self, bay: Int) -> Text {
  is_mergeable = bay % 6 < 5 and @house.is_open[bay + 1] and not @house.joins_next[bay]
  if not @house.is_open[bay] {
    @jobs.push("open {label(bay)}")
    @builder += 3
    @house.is_open[bay] = true
  } else if is_mergeable {
    @jobs.push("merge {label(bay)}+{label(bay + 1)}")
    @builder += 2
    @house.joins_next[bay] = true
  } else {
    @jobs.push("brick {label(bay)}")
    @builder += 1
    (@house.is_open[bay], @house.joins_next[bay]) = (false, false)
    if bay > 0 { @house.joins_next[bay - 1] = false }
  }

  ask(@name, @jobs[@jobs.size - 1])
}

fn Notes.remodel(edit self, edit rng: Rng, year: Int, cards: [Text]) {
  (@jobs, @builder) = ([], 0)
  for _ in 0..rng.between(0, 5) {
    reply = @order_at(rng.below(24))
    drawn = read_plan(send(@name, "house"))
    @house.daylight = drawn.daylight
    expect drawn == @house
    expect reply
      == "Ordered: {@job_list()} ({@jobs.size} of 5 jobs).\n{@outlook(reckon(cards, @house))}"
  }

  check_bill(ask(@name, "bill"), "Your bill for {year}, as things stand:", self, cards)
}

// Each player's `pay` counts their own jobs, and the other houses as the year began. It says so
// whether or not the others have ordered any, since a warning that came and went would give that
// away.
fn check_pay(began: [Notes], town: [Notes], assessor: Str, cards: [Text]) {
  for seat, player in town {
    var known = copy began
    known[seat] = player
    expect ask(player.name, "pay")
      == expected_pay(known, assessor, cards)
        + "\nThis leaves out your neighbors' jobs, which are secret."
  }
}

// Adds the year to everyone's totals, and returns the summary that they should all be sent.
fn close_books(edit town: List<Notes>, assessor: Int, cards: [Text]) -> Text {
  var summary = ""
  for edit player in town {
    bill = reckon(cards, player.house)
    player.daylight += player.house.daylight
    player.spent += bill.total + player.builder
    summary.add("{player.name}: {player.job_list()}.\n{player.outlook(bill)}\n")
  }

  Takings { revenue, average, pay, words } = takings(town, cards)
  town[assessor].earned += pay
  scores = town.sorted_by(player => -player.score()).map(player => {
    "{player.name} {player.daylight} {player.spent} {player.earned} {player.score()}"
  })

  """
    {summary}The town paid {revenue} in tax, and its houses average {average} daylight.
    As assessor, {town[assessor].name} gets {words}.

    daylight spent earned score
    {scores.join("\n")}

    """
}

// Returns the words of all the cards that were levied.
pub fn audit_game(names: [Str], years: Int, seed: Int) -> List<Text> {
  start_game(names)
  var rng = random.new(seed), played = List<Text>()
  var town = names.map(name => Notes { name, house: read_plan(send(name, "house")) })
  for turn in 0..years {
    (year, assessor, is_last) = (1696 + turn, turn % names.size, turn == years - 1)
    cards = levy(edit rng, names[assessor], town)
    played.extend(cards)
    began = copy town
    for edit player in town { player.remodel(edit rng, year, cards) }
    check_pay(began, town, names[assessor], cards)

    summary = close_books(edit town, assessor, cards)
    best = town.map(player => player.score()).max()
    winners = town.filter(player => player.score() == best).map(player => player.name)
    replies = names.map(name => send(name, "done"))
    for seat, player in town {
      review = squeezed(replies[seat] + receive(player.name))
      check_bill(review, "== The bills for {year} ==", player, cards)
      expect review.contains(summary)
      expect review.contains("The tax is repealed, and {winners.join(" and ")} ") == is_last
      if is_last { continue }

      next = town[(seat + 1) % town.size]
      check_bill(
        ask(player.name, "bill {next.name}"),
        "{next.name}'s bill for {year}:",
        next,
        cards,
      )
      drawn = send(player.name, "house {next.name}")
      expect drawn.starts_with("{next.name}'s house, with {next.house.daylight} daylight:")
      expect read_plan(drawn) == next.house
    }
  }

  played
}
