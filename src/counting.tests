import ./house { bay_name }
import ./samples { house_with }

fn counted(card: Counting, openings: Str) -> Text {
  windows(card, house_with(openings))
    .map(window => window.map(bay => bay_name(bay)).join("+"))
    .join(" ")
}

const facade = "n1+n2+n3 n4 n6 e1 w1"

// Players know a card only by its words, so that's how these examples find it.
fn card_reading(words: Str) -> Counting {
  Counting.all.first_where(card => card.wording == words) else panic("no card says: {words}")
}

test "each card counts as its words say" {
  (words, expected) = each(
    ("Every opening is a window, merged or not.", "n1 n2 n3 n4 n6 e1 w1"),
    ("Merged openings are one window.", "n1+n2+n3 n4 n6 e1 w1"),
    ("Merged openings are one window, but count again in each room.", "n1+n2 n3 n4 n6 e1 w1"),
    ("Openings side by side are one window, merged or not.", "n1+n2+n3+n4 n6 e1 w1"),
    ("All the openings of a room are one window.", "n1+n2+w1 n3+n4 n6+e1"),
  )
  expect counted(card_reading(words), facade) == expected
}

expect counted(each(Counting.all), "") == ""
