// The cards that say what counts as a single window.
import ./house { Bay, House, bay_count, has_next, room_of, wall_of }

pub table Counting | wording: Str {
  panes            | "Every opening is a window, merged or not."
  frames           | "Merged openings are one window."
  partitions       | "Merged openings are one window, but count again in each room."
  neighbors        | "Openings side by side are one window, merged or not."
  rooms            | "All the openings of a room are one window."
}

// The openings that count as one window.
pub type Window = List<Bay>

// What each card's wording means for two openings.
spec fn are_one_window(card: Counting, home: House, a: Bay, b: Bay) -> Bool {
  are_merged = every bay in min(a, b)..max(a, b) { home.is_merged_with_next[bay] }
  match card {
    :panes => a == b
    :frames => are_merged
    :partitions => are_merged and room_of(a) == room_of(b)
    :neighbors => wall_of(a) == wall_of(b)
      and every bay in min(a, b)..=max(a, b) { home.is_open[bay] }
    :rooms => room_of(a) == room_of(b)
  }
}

// Whether this is one whole window under the card, with nothing left out and nothing added.
pub spec fn is_window(card: Counting, home: House, openings: [Bay]) -> Bool {
  openings.size > 0 and every a in openings {
    every b: Bay {
      openings.has(b) == (home.is_open[b] and are_one_window(card, home, a, b))
    }
  }
}

spec fn one_if(condition: Bool) -> Int {
  if condition { 1 } else { 0 }
}

spec fn times_listed(list: [Window], bay: Bay) -> Int {
  list.sum(window => window.count(each => each == bay))
}

// Whether each opening is in the list exactly once, and no bricked bay is in it.
pub spec fn lists_each_opening_once(home: House, list: [Window]) -> Bool {
  every bay: Bay { times_listed(list, bay) == one_if(home.is_open[bay]) }
}

fn runs_into_next(card: Counting, home: House, bay: Bay) -> Bool {
  if not has_next(bay) { return false }
  match card {
    :panes | :rooms => false
    :frames => home.is_merged_with_next[bay]
    :partitions => home.is_merged_with_next[bay] and room_of(bay) == room_of(bay + 1)
    :neighbors => home.is_open[bay] and home.is_open[bay + 1]
  }
}

fn start_of_run(card: Counting, home: House, bay: Bay) -> Bay {
  claim result <= bay
  claim every between in result..bay { runs_into_next(card, home, between) }
  claim result == 0 or not runs_into_next(card, home, result - 1)

  var start = bay
  while start > 0 and runs_into_next(card, home, start - 1) { start -= 1 }
  start
}

// Two openings have the same key if they count as one window.
fn window_key(card: Counting, home: House, bay: Bay) -> Bay {
  if card is :rooms { room_of(bay) } else { start_of_run(card, home, bay) }
}

proof fn keys_follow_the_card(card: Counting, home: House, a: Bay, b: Bay) {
  require home.is_open[a], home.is_open[b]
  claim (window_key(card, home, a) == window_key(card, home, b))
      == are_one_window(card, home, a, b) by {
    cases card
  }
}

fn openings_with_key(card: Counting, home: House, key: Bay) -> Window {
  claim every bay: Bay {
    result.count(each => each == bay)
      == one_if(home.is_open[bay] and window_key(card, home, bay) == key)
  }

  claim result.is_empty() or is_window(card, home, result)

  var openings = List<Bay>()
  for next in 0..bay_count {
    invariant every bay: Bay {
      openings.count(each => each == bay)
        == one_if(bay < next and home.is_open[bay] and window_key(card, home, bay) == key)
    }

    if home.is_open[next] and window_key(card, home, next) == key { openings.push(next) }
  }

  prove every a in openings {
    every b: Bay {
      openings.has(b) == (home.is_open[b] and are_one_window(card, home, a, b))
    }
  } by {
    if home.is_open[b] { keys_follow_the_card(card, home, a, b) }
  }

  openings
}

pub fn windows(card: Counting, home: House) -> List<Window> {
  claim lists_each_opening_once(home, result)
  claim every window in result { is_window(card, home, window) }
  claim result.size <= bay_count

  var found = List<Window>()
  for key in 0..bay_count {
    invariant every bay: Bay {
      times_listed(found, bay) == one_if(home.is_open[bay] and window_key(card, home, bay) < key)
    }

    openings = openings_with_key(card, home, key)
    if not openings.is_empty() { found.push(openings) }
  }

  found
}
