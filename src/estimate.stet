// Works out a house's daylight and tax in a few nanoseconds, so that a computer player can weigh
// thousands of moves while other towns wait. Real bills never come from here. A change to the rules
// in `counting`, `tax` or `daylight` has to be made here too, and the tests compare the two.
import ./counting { Counting }
import ./daylight { dimmed, distances_from, full_light, sunlight }
import ./house { Bay, House, Job, Plan, Room, Wall }
import ./house { bay_count, has_next, price, room_count, room_of, wall_of }
import ./tax { Exemption, Tax }

// A set of bays, with a bit for each.
type Bays = u32

fn just(bay: Bay) -> Bays { u32(1) << bay }

fn bays_where(test: fn(Bay) -> Bool) -> Bays {
  var bays: Bays = 0
  for bay in 0..bay_count {
    bays |= if test(bay) { just(bay) } else { 0 }
  }

  bays
}

const next_is_in_wall: Bays = bays_where(bay => has_next(bay))
const next_is_in_room: Bays = bays_where(bay => has_next(bay) and room_of(bay) == room_of(bay + 1))
const bays_of_wall: List<Bays> = Wall.all.map(wall => bays_where(bay => wall_of(bay) == wall))

const bays_of_room: List<Bays> =
  List.filled_by(room_count, room => bays_where(bay => room_of(bay) == room))

pub type Openings { open: Bays, merged_with_next: Bays }

pub fn Openings.new(home: House) -> Openings {
  Openings {
    open: bays_where(bay => home.is_open[bay]),
    merged_with_next: bays_where(bay => home.is_merged_with_next[bay]),
  }
}

// The bays that are open, and are beside a next one that's open too.
fn Openings.paired(self) -> Bays { @open & (@open >> 1) & next_is_in_wall }

// What a tax's exemptions cover in one house.
pub type Shelter { rooms: Bays = 0, walls: Bays = 0, has_grand: Bool = false }

pub fn Shelter.new(plan: Plan, exemptions: [Exemption]) -> Shelter {
  var shelter = Shelter {}
  for exemption in exemptions {
    match exemption {
      :room(exempt) => for room, purpose in plan.purposes {
        if purpose == exempt { shelter.rooms |= bays_of_room[room] }
      }
      :wall(wall) => shelter.walls |= bays_of_wall[Int(wall)]
      :grand => shelter.has_grand = true
    }
  }

  shelter
}

pub fn Shelter.taxed_windows(self, counting: Counting, openings: Openings) -> Int {
  match counting {
    :panes => @taxed_runs(openings.open, 0)
    :frames => @taxed_runs(openings.open, openings.merged_with_next)
    :partitions => @taxed_runs(openings.open, openings.merged_with_next & next_is_in_room)
    :neighbors => @taxed_runs(openings.open, openings.paired())
    :rooms => bays_of_room.count(bays => @is_taxed_room(openings.open & bays))
  }
}

// Counts windows that run along a wall, by their first bays. `joined` bays run into the next.
fn Shelter.taxed_runs(self, open: Bays, joined: Bays) -> Int {
  firsts = open & ~(joined << 1)
  grand = joined & (joined >> 1)

  // A room has two bays in a wall, so a window that leaves it does so at its first or its second.
  leaves_room = (joined & ~next_is_in_room) | grand
  exempt = @walls | (@rooms & ~leaves_room) | (if @has_grand { grand } else { 0 })
  (firsts & ~exempt).count_ones()
}

// Whether a room's openings are a taxed window, if they count as one.
fn Shelter.is_taxed_room(self, window: Bays) -> Bool {
  if (window & ~@rooms) == 0 { return false }
  first_wall = bays_of_wall[Int(wall_of(window.trailing_zeros()))]
  (window & ~(first_wall & @walls)) != 0 and not (@has_grand and window.count_ones() >= 3)
}

// The light in each room, before it's limited to full light. It's padded to fill a vector.
type Glow = [u8; 16]

const max_own_light = 14  // in a corner room, with two openings to the south and two to the side

// A house after some jobs.
pub type Trial { openings: Openings, own_light: [u8; room_count], glow: Glow, builder: Int }

pub fn Trial.can_do(self, job: Job) -> Bool {
  (bay, possible) = match job {
    :brick(bay) => (bay, @openings.open)
    :open(bay) => (bay, ~@openings.open)
    :merge(bay) => (bay, @openings.paired() & ~@openings.merged_with_next)
  }

  (possible & just(bay)) != 0
}

// All that's needed to weigh jobs on one house under one tax.
pub type Estimator {
  counting: Counting,
  shelter: Shelter,
  tax_on: [Int; bay_count + 1],                     // by the number of taxed windows
  spread: [[Glow; max_own_light + 1]; room_count],  // by a room, and the light of its own openings
  pub readonly untouched: Trial,
}

pub fn Estimator.new(levied: Tax, home: House) -> Estimator {
  var estimator = Estimator {
    counting: levied.counting,
    shelter: Shelter(home.plan, levied.exemptions),
    tax_on: [0; bay_count + 1],
    spread: [[[0; 16]; max_own_light + 1]; room_count],
    untouched: Trial {
      openings: Openings(home),
      own_light: [0; room_count],
      glow: [0; 16],
      builder: 0,
    },
  }

  for windows in 0..=bay_count {
    estimator.tax_on[windows] = windows * levied.rate_for(windows)
  }

  for room in 0..room_count {
    for source, distance in distances_from(home.plan, room) {
      for light in 0..=max_own_light {
        estimator.spread[source][light][room] = u8(dimmed(light, distance))
      }
    }
  }

  var untouched = estimator.untouched
  for bay in 0..bay_count {
    if home.is_open[bay] {
      estimator.add_light(edit untouched, room_of(bay), sunlight(wall_of(bay)))
    }
  }

  estimator.untouched = untouched
  estimator
}

fn Estimator.add_light(self, edit trial: Trial, room: Room, change: Int) {
  was = trial.own_light[room]
  now = u8(Int(was) + change)
  trial.own_light[room] = now
  (lost, gained) = (@spread[room][was], @spread[room][now])
  for lit in 0..16 { trial.glow[lit] = trial.glow[lit] - lost[lit] + gained[lit] }
}

// The job has to be one that the trial can do.
pub fn Estimator.after(self, take trial: Trial, job: Job) -> Trial {
  trial.builder += price(job)
  match job {
    :brick(bay) => {
      trial.openings.open &= ~just(bay)
      trial.openings.merged_with_next &= trial.openings.paired()
      @add_light(edit trial, room_of(bay), -sunlight(wall_of(bay)))
    }
    :open(bay) => {
      trial.openings.open |= just(bay)
      @add_light(edit trial, room_of(bay), sunlight(wall_of(bay)))
    }
    :merge(bay) => trial.openings.merged_with_next |= just(bay)
  }

  trial
}

// What a trial's net depends on.
pub type Standing { before_tax: Int, taxed_windows: Int }

pub inline fn Estimator.standing(self, trial: Trial) -> Standing {
  Standing {
    before_tax: trial.glow.sum(light => Int(min(light, full_light))) - trial.builder,
    taxed_windows: @shelter.taxed_windows(@counting, trial.openings),
  }
}

// Returns the year's daylight, less tax and builder.
pub fn Estimator.net(self, trial: Trial) -> Int {
  standing = @standing(trial)
  standing.before_tax - @tax_on[standing.taxed_windows]
}

// The most that a job could do for a house, whatever other jobs came before it.
pub type Hope { gain: Int, windows_saved: Int }

pub fn Estimator.hope_of(self, job: Job) -> Hope {
  // A job can at best rid the house of tax on the windows that it touches.
  (light, windows_saved) = match job {
    :brick(_) => (0, 1)
    :merge(_) => (0, 2)
    :open(bay) => (@most_light_from(bay), if @counting is :neighbors | :rooms { 2 } else { 0 })
  }

  Hope { gain: light - price(job), windows_saved }
}

// Halving rounds down, so what an opening adds depends on the light that its room already has.
fn Estimator.most_light_from(self, bay: Bay) -> Int {
  totals = @spread[room_of(bay)].map(glow => glow.sum(light => Int(light)))
  added = sunlight(wall_of(bay))
  var most = 0
  for had in 0..totals.size - added { most = max(most, totals[had + added] - totals[had]) }
  most
}

// Returns at least the net after the job, and is much quicker to work out.
pub inline fn Estimator.net_at_best(self, standing: Standing, hope: Hope) -> Int {
  standing.before_tax + hope.gain - @tax_on[max(standing.taxed_windows - hope.windows_saved, 0)]
}
