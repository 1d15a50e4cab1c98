// How a hard computer player chooses its cards.
import ./daylight
import ./estimate { Openings, Shelter }
import ./house { House }
import ./pay
import ./tax { Card, Tax }

// Some cards of one kind, and their numbers in the hand.
data Pick<T> { cards: List<T>, numbers: List<Int> }

// Returns each way to play one or more of the cards that `kind` accepts.
fn picks<T: Copy + Owned>(hand: [Card], kind: fn(Card) -> T?) -> List<Pick<T>> {
  var found: List<Pick<T>> = [Pick { cards: [], numbers: [] }]
  for index, card in hand {
    chosen = kind(card) else continue
    found += found.map(pick => Pick {
      cards: pick.cards + [chosen],
      numbers: pick.numbers + [index + 1],
    })
  }

  found.split_off(1)
}

// Returns the numbers of the cards that would be worth most to this seat, if nobody remodeled.
pub fn best_cards(hand: [Card], homes: [House], seat: Int) -> List<Int> {
  bracket_picks = picks(hand, card => if card is :bracket(each) { each } else { none })
  exemption_picks = picks(hand, card => if card is :exemption(each) { each } else { none })
  openings = homes.map(home => Openings(home))
  average_daylight = homes.sum(home => daylight.in_house(home)) / homes.size

  var best = List<Int>(), best_worth = Int.min_value()
  for index, card in hand {
    :counting(counting) = card else continue
    for exemptions in exemption_picks {
      taxed_windows = List.filled_by(homes.size, owner => {
        Shelter(homes[owner].plan, exemptions.cards).taxed_windows(counting, openings[owner])
      })

      for brackets in bracket_picks {
        // The exemptions have already been allowed for.
        rates = Tax { counting, brackets: brackets.cards, exemptions: [] }
        bills = taxed_windows.map(windows => windows * rates.rate_for(windows))
        value = worth(bills, seat, average_daylight)
        if value > best_worth {
          (best, best_worth) = ([index + 1] + brackets.numbers + exemptions.numbers, value)
        }
      }
    }
  }

  best
}

// The assessor's pay, less their own tax, plus the average of the others' tax. It's all multiplied
// by the number of others, so that the average isn't rounded.
fn worth(bills: [Int], seat: Int, average_daylight: Size) -> Int {
  (revenue, own) = (bills.sum(), bills[seat])
  (pay.amount(revenue, average_daylight) - own) * (bills.size - 1) + revenue - own
}
