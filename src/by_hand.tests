// Works out a bill as a player would, from the printed plan and the words on the cards. It imports
// none of the game, so that it can't share a mistake with it.

const walls: List<Text> = ["north", "east", "south", "west"]

// The room behind each bay, from n1 to w6.
const rooms = [0, 0, 1, 1, 2, 2, 2, 2, 5, 5, 8, 8, 6, 6, 7, 7, 8, 8, 0, 0, 3, 3, 6, 6]

pub data Sketch { is_open: List<Bool>, joins_next: List<Bool>, purposes: List<Text>, daylight: Int }

pub fn label(bay: Int) -> Text { "{walls[bay / 6][..1]}{bay % 6 + 1}" }

// Leaves one space between words, and none at either end of a line.
pub fn squeezed(text: Str) -> Text {
  text.lines().map(line => line.words().list().join(" ")).join("\n")
}

fn number(word: Str) -> Int { word.to_int() else panic("not a number: {word}") }

// Reads the reply to `house`.
pub fn read_plan(reply: Str) -> Sketch {
  rows = reply.lines()[1..]
  var sketch = Sketch { is_open: [], joins_next: [], purposes: [], daylight: 0 }
  for bay in 0..24 {
    (column, row) = (7 + bay % 6 / 2 * 16 + bay % 2 * 7, 2 + bay % 6 * 2)
    (pane, beyond) = match bay / 6 {
      0 => (rows[1][column], rows[1][column + 4])
      1 => (rows[row][52], rows[row + 1][52])
      2 => (rows[13][column], rows[13][column + 4])
      else => (rows[row][3], rows[row + 1][3])
    }

    sketch.is_open.push(pane == 'o')
    sketch.joins_next.push(beyond == 'o')
  }

  for room in 0..9 {
    left = 5 + room % 3 * 16
    floor = rows[3 + room / 3 * 4][left..left + 15].replace(".", " ").replace(":", " ")
    [purpose, light] = floor.words().list() else panic("no room in: {floor}")
    sketch.purposes.push(purpose)
    sketch.daylight += number(light)
  }

  sketch
}

// Whether an opening is part of the window that has an earlier one.
fn joins(card: Str, house: Sketch, earlier: Int, bay: Int) -> Bool {
  is_beside = bay == earlier + 1 and bay % 6 != 0
  match card {
    "Every opening is a window, merged or not." => false
    "Merged openings are one window." => is_beside and house.joins_next[earlier]
    "Merged openings are one window, but count again in each room." =>
      is_beside and house.joins_next[earlier] and rooms[earlier] == rooms[bay]
    "Openings side by side are one window, merged or not." => is_beside
    "All the openings of a room are one window." => rooms[earlier] == rooms[bay]
    else => panic("what does this card mean? {card}")
  }
}

// Returns the reason that a bill gives, if the card exempts the window. Each reading has to do just
// what its words say. These look at where the openings are, and never at where their light goes.
fn excuse(card: Str, house: Sketch, window: [Int]) -> Text? {
  match card.words().list() {
    ["Windows", "wholly", "in", "the", purpose, "are", "exempt."] => if window.all(
      bay => house.purposes[rooms[bay]] == purpose
    ) {
      purpose
    } else {
      none
    }
    ["Windows", "wholly", "in", "the", wall, "wall", "are", "exempt."] => if window.all(
      bay => walls[bay / 6] == wall
    ) {
      "{wall} wall"
    } else {
      none
    }
    ["Windows", "of", "three", "or", "more", "openings", "are", "exempt."] => if window.size >= 3 {
      "three or more"
    } else {
      none
    }
    else => panic("what does this card mean? {card}")
  }
}

fn rate_under(card: Str, taxed: Int) -> Int {
  ["A", "house", "with", from, "or", "more", "taxed", "windows", "pays", rate, "on", "each."] =
    card.words().list() else panic("what does this card mean? {card}")
  if taxed >= number(from) { number(rate) } else { 0 }
}

// The items are sorted, since a bill may list them in any order.
pub data Reckoning { items: List<Text>, summary: Text, total: Int }

// Each card is a squeezed line of a hand, without its number.
pub fn reckon(cards: [Text], house: Sketch) -> Reckoning {
  [counting] = cards.filter_map(card => card.strip_prefix("counting ")) else panic("{cards}")
  var windows = List<List<Int>>()
  for bay in 0..24 {
    if not house.is_open[bay] { continue }
    match windows.find_where(
      window => window.any(earlier => joins(counting, house, earlier, bay))
    ) {
      some(at) => windows[at].push(bay)
      none => windows.push([bay])
    }
  }

  exemptions = cards.filter_map(card => card.strip_prefix("exemption "))
  excuses = windows.map(window => exemptions.filter_map(card => excuse(card, house, window)))
  taxed = excuses.count(reasons => reasons.is_empty())
  brackets = cards.filter_map(card => card.strip_prefix("bracket "))
  rate = brackets.map(card => rate_under(card, taxed)).max() else panic("{cards}")

  var items = List<Text>()
  for at, window in windows {
    var places = List<Text>()
    for bay in window { _ = places.push_unique(house.purposes[rooms[bay]]) }
    charge = if excuses[at].first() is some(reason) {
      "exempt: {reason} 0"
    } else {
      "{places.join(", ")} {rate}"
    }

    items.push("{window.map(bay => label(bay)).join("+")} {charge}")
  }

  summary = "{taxed.with_noun("taxed window", "taxed windows")} at {rate}"
  Reckoning { items: items.sorted(), summary, total: taxed * rate }
}
