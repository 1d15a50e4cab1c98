import ./house { Door }
import ./samples { house_with, sample_plan }

fn levels(home: House) -> List<Int> { all_rooms.map(room => in_room(home, room)) }

expect levels(house_with("")) == [0, 0, 0, 0, 0, 0, 0, 0, 0]

// Light halves at each open door, and stops at the shut ones to the bedroom and the pantry.
expect levels(house_with("s3 s4")) == [1, 0, 0, 2, 4, 0, 0, 8, 4]
expect levels(house_with("s3+s4")) == [1, 0, 0, 2, 4, 0, 0, 8, 4]

// Light from several rooms adds up, as far as full light.
expect levels(house_with("n5 e3")) == [0, 0, 3, 0, 0, 4, 0, 0, 0]
expect levels(house_with("s1 s2 w5 w6")) == [0, 0, 0, 0, 0, 0, 10, 0, 0]
expect in_house(house_with("s3 s4")) == 19

// A plain version: each room's light floods outward, and keeps its brightest way into each room.
fn flooded_levels(home: House) -> List<Int> {
  var totals = List.filled(9, 0)
  for source in 0..9 {
    var light = List.filled(9, 0)
    for bay in 0..24 {
      if home.is_open[bay] and room_of(bay) == source { light[source] += [2, 3, 4, 3][bay / 6] }
    }

    for _ in 0..9 {
      for door in home.plan.doors.filter(door => door.is_open) {
        light[door.to] = max(light[door.to], light[door.from] / 2)
        light[door.from] = max(light[door.from], light[door.to] / 2)
      }
    }

    for room in 0..9 { totals[room] += light[room] }
  }

  totals.map(total => min(total, 10))
}

test "daylight matches a plain flood" (doors: List<Door>, is_open: [Bool; bay_count]) {
  home = House(Plan { ..sample_plan(), doors }, is_open)
  expect levels(home) == flooded_levels(home)
}
