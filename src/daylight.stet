// Spreads daylight through a house. A room gets all the light of its own openings, and another
// room's is halved at each open door on the shortest way between them.
import ./house { Bay, House, Plan, Room, Wall, bay_count, room_count, room_of, wall_of }

pub const full_light = 10

pub type Sunlight = Int where 0 <= it <= 4

pub type RoomLight = Int where 0 <= it <= full_light
pub type HouseLight = Int where 0 <= it <= full_light * room_count

// The light from one room's openings.
pub type Beam = Int where 0 <= it <= 4 * bay_count

const all_rooms: List<Room> = List.filled_by(room_count, room => room)
const all_bays: List<Bay> = List.filled_by(bay_count, bay => bay)

// Returns the light that one opening lets in.
pub table sunlight(wall: Wall) -> Sunlight {
  :north         => 2
  :east or :west => 3
  :south         => 4
}

// Whether one can walk from one room to another through exactly this many open doors.
spec fn has_path(plan: Plan, from: Room, to: Room, doors: Int) -> Bool {
  if doors <= 0 { return from == to }
  any door in plan.doors {
    door.is_open
      and ((door.to == to and has_path(plan, from, door.from, doors - 1))
        or (door.from == to and has_path(plan, from, door.to, doors - 1)))
  }
}

pub type Distance = Int where 0 <= it < room_count

// Returns how many open doors away each room is, or none if there's no open path to it.
pub fn distances_from(plan: Plan, start: Room) -> [Distance?; room_count] {
  claim every room in 0..room_count {
    if result[room] is some(doors) { has_path(plan, start, room, doors) }
  }

  var distances: [Distance?; room_count] = [none; room_count]
  distances[start] = 0
  for doors in 1..room_count {
    for door in plan.doors {
      if not door.is_open { continue }
      if distances[door.from] == doors - 1 and distances[door.to] is none {
        distances[door.to] = doors
      }

      if distances[door.to] == doors - 1 and distances[door.from] is none {
        distances[door.from] = doors
      }
    }
  }

  distances
}

fn light_through(home: House, bay: Bay, room: Room) -> Sunlight {
  if home.is_open[bay] and room_of(bay) == room { sunlight(wall_of(bay)) } else { 0 }
}

fn own_light(home: House, room: Room) -> Beam {
  all_bays.sum(bay => light_through(home, bay, room))
}

pub fn dimmed(light: Beam, distance: Distance?) -> Beam {
  if distance is some(doors) { light >> doors } else { 0 }
}

pub fn in_room(home: House, room: Room) -> RoomLight {
  // A room with no open path to a window gets no daylight.
  claim if result > 0 {
    any bay in all_bays {
      home.is_open[bay] and any doors: Int { has_path(home.plan, room, room_of(bay), doors) }
    }
  }

  distances = distances_from(home.plan, room)
  min(all_rooms.sum(source => dimmed(own_light(home, source), distances[source])), full_light)
}

pub fn in_house(home: House) -> HouseLight { all_rooms.sum(room => in_room(home, room)) }

pub proof fn bricking_never_brightens(home: House, bay: Bay, room: Room) {
  claim in_room(home.bricked(bay), room) <= in_room(home, room)

  bricked = home.bricked(bay)
  distances = distances_from(home.plan, room)
  prove every source in all_rooms {
    dimmed(own_light(bricked, source), distances[source])
      <= dimmed(own_light(home, source), distances[source])
  } by {
    sum_le(
      all_bays,
      each => light_through(bricked, each, source),
      each => light_through(home, each, source),
    )
  }
}
