// A year's tax, the cards that it's built from, and the bill that it gives a house.
import ./counting { Counting, Window, is_window, lists_each_opening_once, windows }
import ./house { House, Purpose, Wall, bay_count, room_of, wall_of }
import ./refusal { Refusal }

const grand_size = 3
const max_rate = 10

pub type Rate = Int where 0 <= it <= max_rate
pub type Charge = Int where 0 <= it <= max_rate * bay_count

// A house with at least `from` taxed windows pays `rate` shillings for each one of them.
pub data Bracket { from: Int, rate: Rate }

pub type Exemption = room(Purpose) | wall(Wall) | grand
pub type Card = counting(Counting) | bracket(Bracket) | exemption(Exemption)

pub data Tax { counting: Counting, brackets: List<Bracket>, exemptions: List<Exemption> }

pub data Item { window: Window, exemption: Exemption?, charge: Rate }
pub data Bill { items: List<Item>, taxed_windows: Int, rate: Rate, total: Charge }

pub spec fn has_card(tax: Tax, card: Card) -> Bool {
  match card {
    :counting(rule) => tax.counting == rule
    :bracket(bracket) => tax.brackets.has(bracket)
    :exemption(exemption) => tax.exemptions.has(exemption)
  }
}

pub fn Tax.of(cards: [Card]) -> Tax fails Refusal {
  // The tax is made of all the cards that were played, and no others.
  claim if succeeds {
    every card: Card { has_card(result, card) == cards.has(card) }
  }

  var rules = List<Counting>(), brackets = List<Bracket>(), exemptions = List<Exemption>()
  for at, card in cards {
    invariant every rule: Counting { rules.has(rule) == cards[..at].has(:counting(rule)) }
    invariant every each: Bracket { brackets.has(each) == cards[..at].has(:bracket(each)) }
    invariant every each: Exemption { exemptions.has(each) == cards[..at].has(:exemption(each)) }

    match card {
      :counting(rule) => rules.push(rule)
      :bracket(bracket) => brackets.push(bracket)
      :exemption(exemption) => exemptions.push(exemption)
    }
  }

  if rules.size != 1 or brackets.is_empty() or exemptions.is_empty() {
    fail Refusal {
      reason: "A tax needs one counting card, at least one bracket and at least one exemption.",
    }
  }

  Tax { counting: rules[0], brackets, exemptions }
}

// A card has to cover the whole window, so a parlor can't shelter behind the dairy next door.
spec fn exempts(card: Exemption, home: House, window: Window) -> Bool {
  match card {
    :room(purpose) => every bay in window { home.plan.purposes[room_of(bay)] == purpose }
    :wall(wall) => every bay in window { wall_of(bay) == wall }
    :grand => window.size >= 3
  }
}

spec fn is_right_item(item: Item, tax: Tax, home: House, rate: Int) -> Bool {
  is_window(tax.counting, home, item.window) and match item.exemption {
    some(card) => tax.exemptions.has(card) and exempts(card, home, item.window) and item.charge == 0
    none => item.charge == rate
      and every card in tax.exemptions { not exempts(card, home, item.window) }
  }
}

// The highest rate of the brackets that are reached, or nothing if none is.
spec fn is_right_rate(rate: Int, tax: Tax, taxed_windows: Int) -> Bool {
  (every bracket in tax.brackets {
    if bracket.from <= taxed_windows { bracket.rate <= rate }
  })
    and (rate == 0
      or any bracket in tax.brackets { bracket.from <= taxed_windows and bracket.rate == rate })
}

fn Exemption.covers(self, home: House, window: Window) -> Bool {
  match self {
    :room(purpose) => window.all(bay => home.plan.purposes[room_of(bay)] == purpose)
    :wall(wall) => window.all(bay => wall_of(bay) == wall)
    :grand => window.size >= grand_size
  }
}

fn Tax.exemption_for(self, home: House, window: Window) -> Exemption? {
  @exemptions.first_where(card => card.covers(home, window))
}

pub fn Tax.rate_for(self, taxed_windows: Int) -> Rate {
  claim is_right_rate(result, self, taxed_windows)

  var rate: Rate = 0
  for bracket in @brackets {
    if taxed_windows >= bracket.from { rate = max(rate, bracket.rate) }
  }

  rate
}

fn Tax.item_for(self, home: House, window: Window, rate: Rate) -> Item {
  exemption = @exemption_for(home, window)
  Item { window, exemption, charge: if exemption is none { rate } else { 0 } }
}

// A bill depends on the tax and the house, and not on whose house it is.
pub fn Tax.bill(self, home: House) -> Bill {
  claim lists_each_opening_once(home, result.items.map(item => item.window))
  claim every item in result.items { is_right_item(item, self, home, result.rate) }
  claim result.taxed_windows == result.items.count(item => item.exemption is none)
  claim is_right_rate(result.rate, self, result.taxed_windows)
  claim result.total == result.items.sum(item => item.charge)

  counted = windows(@counting, home)
  taxed_windows = counted.count(window => @exemption_for(home, window) is none)
  rate = @rate_for(taxed_windows)
  items = counted.map(window => @item_for(home, window, rate))
  Bill { items, taxed_windows, rate, total: items.sum(item => item.charge) }
}
