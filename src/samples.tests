// Houses for other tests to use.
import ./house { Bay, Door, House, Plan, bay_count, parse_bay }

//   parlor  - kitchen x dairy
//      |                  |
//   library -  hall     pantry
//                |        x
//   bedroom x nursery - workshop      (x is a shut door)
pub fn sample_plan() -> Plan {
  Plan {
    purposes: [:parlor, :kitchen, :dairy, :library, :hall, :pantry, :bedroom, :nursery, :workshop],
    doors: [
      Door { from: 0, to: 1, is_open: true },
      Door { from: 1, to: 2, is_open: false },
      Door { from: 0, to: 3, is_open: true },
      Door { from: 2, to: 5, is_open: true },
      Door { from: 3, to: 4, is_open: true },
      Door { from: 4, to: 7, is_open: true },
      Door { from: 5, to: 8, is_open: false },
      Door { from: 6, to: 7, is_open: false },
      Door { from: 7, to: 8, is_open: true },
    ],
  }
}

pub fn bay_called(name: Str) -> Bay { parse_bay(name) else panic("no such bay") }

// Builds the sample plan with windows such as "n1 s2+s3", where a plus sign merges two openings.
pub fn house_with(windows: Str) -> House {
  var built = House(sample_plan(), [false; bay_count])
  for window in windows.words() {
    for index, name in window.split('+').list() {
      built.remodel(:open(bay_called(name)))
      if index > 0 { built.remodel(:merge(bay_called(name) - 1)) }
    }
  }

  built
}
