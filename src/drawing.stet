// Draws a house's plan in plain ASCII, with the darker rooms shaded.
import ./daylight
import ./house {
  Bay, Door, House, Room, bay_count, bay_name, bays_per_wall, room_count, room_of, wall_of,
}

const room_width = 15
const room_height = 3
const margin = 5  // the west wall and its labels
const page_width = 2 * margin + 3 * room_width + 2
const page_height = 3 * room_height + 6

pub const legend = "# brick   o window   x shut door   gap: open door   number: daylight"

data Area { left: Int, top: Int, width: Int, height: Int }

type Page { rows: List<List<u8>> }

// Repeats the pattern along each row of the area.
fn Page.fill(edit self, area: Area, pattern: Str) {
  for down in 0..area.height {
    for across in 0..area.width {
      @rows[area.top + down][area.left + across] = pattern[across % pattern.size]
    }
  }
}

fn Page.write(edit self, left: Int, top: Int, text: Str) {
  @fill(Area { left, top, width: text.size, height: 1 }, text)
}

fn floor_of(room: Room) -> Area {
  Area {
    left: margin + room % 3 * (room_width + 1),
    top: 2 + room / 3 * (room_height + 1),
    width: room_width,
    height: room_height,
  }
}

fn area_of(bay: Bay) -> Area {
  floor = floor_of(room_of(bay))
  left = floor.left + 2 + bay % 2 * 7
  top = floor.top + bay % 2 * 2
  match wall_of(bay) {
    :north => Area { left, top: floor.top - 1, width: 4, height: 1 }
    :south => Area { left, top: floor.top + room_height, width: 4, height: 1 }
    :west => Area { left: floor.left - 2, top, width: 2, height: 1 }
    :east => Area { left: floor.left + room_width, top, width: 2, height: 1 }
  }
}

fn Area.through(self, last: Area) -> Area {
  Area { ..self, width: last.left + last.width - @left, height: last.top + last.height - @top }
}

table shading(light: Int) -> Str {
  0     => ":"
  1..=3 => "."
  4..=6 => ". "
  else  => " "
}

fn Page.draw_room(edit self, home: House, room: Room) {
  floor = floor_of(room)
  light = daylight.in_room(home, room)
  @fill(floor, shading(light))
  label = " {home.plan.purposes[room].name} {light} "
  @write(floor.left + (room_width - label.size) / 2, floor.top + 1, label)

  (right, bottom) = (floor.left + room_width, floor.top + room_height)
  if room % 3 < 2 { @fill(Area { ..floor, left: right, width: 1 }, "|") }
  if room < 6 { @fill(Area { ..floor, top: bottom, height: 1 }, "-") }
  if room % 3 < 2 and room < 6 { @write(right, bottom, "+") }
}

// A door leads east or south from its first room.
fn Page.draw_door(edit self, door: Door) {
  floor = floor_of(door.from)
  area = if door.to == door.from + 1 {
    Area { left: floor.left + room_width, top: floor.top + 1, width: 1, height: 1 }
  } else {
    Area { left: floor.left + 6, top: floor.top + room_height, width: 3, height: 1 }
  }

  @fill(area, if door.is_open { " " } else { "x" })
}

fn Page.draw_bay(edit self, home: House, bay: Bay) {
  area = area_of(bay)
  if home.is_open[bay] { @fill(area, "o") }
  if home.is_merged_with_next[bay] { @fill(area.through(area_of(bay + 1)), "o") }
  (right, down) = match wall_of(bay) {
    :north => (1, -1)
    :south => (1, 1)
    :west => (-3, 0)
    :east => (3, 0)
  }

  @write(area.left + right, area.top + down, bay_name(bay))
}

pub fn plan_of(home: House) -> Text {
  var page = Page { rows: List.filled(page_height, List.filled(page_width, u8(' '))) }
  page.fill(Area { left: 3, top: 1, width: page_width - 6, height: page_height - 2 }, "#")
  for room in 0..room_count { page.draw_room(home, room) }
  for door in home.plan.doors { page.draw_door(door) }
  for bay in 0..bay_count { page.draw_bay(home, bay) }
  page.rows.map(row => row.trim_end().utf8_lossy()).join("\n")
}
