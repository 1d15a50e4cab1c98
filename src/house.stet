// A house is three rooms by three. Each outer wall has six bays, two for each room along it, and a
// bay is either bricked up or an opening.
import ./refusal { Refusal }

pub const room_count = 9
pub const bay_count = 24
pub const bays_per_wall = 6

// Rooms are numbered in rows, from the north-west corner.
pub type Room = Int where 0 <= it < room_count

// Bays are numbered wall by wall in the order of `Wall`, from the west or from the north.
pub type Bay = Int where 0 <= it < bay_count

pub type Wall = north | east | south | west
pub type Purpose = hall | parlor | kitchen | dairy | workshop | nursery | library | bedroom | pantry

pub data Door { from: Room, to: Room, is_open: Bool }

// What remodeling can't change.
pub data Plan { purposes: [Purpose; room_count], doors: List<Door> }

pub type House {
  pub readonly plan: Plan,
  pub readonly is_open: [Bool; bay_count],
  pub readonly is_merged_with_next: [Bool; bay_count],
}
  // Only two openings that are side by side are ever merged.
  claim every bay in 0..bay_count {
    if @is_merged_with_next[bay] { has_next(bay) and @is_open[bay] and @is_open[bay + 1] }
  }

// `merge` joins a bay to the next one.
pub type Job = brick(Bay) | open(Bay) | merge(Bay)

pub fn wall_of(bay: Bay) -> Wall { Wall.all[bay / bays_per_wall] }

pub fn room_of(bay: Bay) -> Room {
  along = bay % bays_per_wall / 2
  match wall_of(bay) {
    :north => along
    :east => along * 3 + 2
    :south => along + 6
    :west => along * 3
  }
}

// Returns whether the next bay is in the same wall.
pub fn has_next(bay: Bay) -> Bool { (bay + 1) % bays_per_wall != 0 }

// Returns a name from n1 to w6.
pub fn bay_name(bay: Bay) -> Text { "{wall_of(bay).name[..1]}{bay % bays_per_wall + 1}" }

pub fn parse_bay(word: Str) -> Bay? {
  for bay in 0..bay_count {
    if bay_name(bay) == word { return bay }
  }

  none
}

pub fn House.new(take plan: Plan, is_open: [Bool; bay_count]) -> House {
  House { plan, is_open, is_merged_with_next: [false; bay_count] }
}

// Returns the house with one bay bricked up. That splits any window that the bay was part of.
pub fn House.bricked(take self, bay: Bay) -> House {
  claim every each in 0..bay_count {
    result.is_open[each] == ((old @is_open)[each] and each != bay)
      and result.is_merged_with_next[each]
        == ((old @is_merged_with_next)[each] and each != bay and each + 1 != bay)
  }

  @is_open[bay] = false
  @is_merged_with_next[bay] = false
  if bay > 0 { @is_merged_with_next[bay - 1] = false }
  self
}

pub spec fn can_do(home: House, job: Job) -> Bool {
  match job {
    :brick(bay) => home.is_open[bay]
    :open(bay) => not home.is_open[bay]
    :merge(bay) => bay % 6 < 5
      and home.is_open[bay]
      and home.is_open[bay + 1]
      and not home.is_merged_with_next[bay]
  }
}

pub spec fn after_job(home: House, job: Job) -> House {
  if not can_do(home, job) { return home }
  var after = copy home
  match job {
    :brick(bay) => after = home.bricked(bay)
    :open(bay) => after.is_open[bay] = true
    :merge(bay) => after.is_merged_with_next[bay] = true
  }

  after
}

pub fn House.remodel(edit self, job: Job) fails Refusal {
  claim succeeds == can_do(old self, job)
  claim if fails { self == old self }
  claim @plan == old @plan
  claim if succeeds { self == after_job(old self, job) }

  match job {
    :brick(bay) => {
      if not @is_open[bay] {
        fail Refusal { reason: "{bay_name(bay)} is already bricked up." }
      }

      self = @bricked(bay)
    }
    :open(bay) => {
      if @is_open[bay] { fail Refusal { reason: "{bay_name(bay)} is already open." } }
      @is_open[bay] = true
    }
    :merge(bay) => {
      if not has_next(bay) { fail Refusal { reason: "A window can't turn a corner." } }
      pair = "{bay_name(bay)} and {bay_name(bay + 1)}"
      if @is_merged_with_next[bay] { fail Refusal { reason: "{pair} are already merged." } }
      if not @is_open[bay] or not @is_open[bay + 1] {
        fail Refusal { reason: "{pair} must both be open to be merged." }
      }

      @is_merged_with_next[bay] = true
    }
  }
}

// Returns what the builder charges, in shillings.
pub table price(job: Job) -> Int {
  :brick(_) => 1
  :merge(_) => 2
  :open(_)  => 3
}
