// Counts the lines that a connection has had run since it was last quiet for as long as `pause`.

pub type Streak { pause: Duration, lines: Int = 0, last_run: MonotonicTime? = none }

pub fn Streak.new(pause: Duration) -> Streak { Streak { pause } }

pub fn Streak.length(self, now: MonotonicTime) -> Int {
  if @last_run is some(last) and now - last < @pause { @lines } else { 0 }
}

// A pause counts from when a line is run, so that its time in the queue doesn't pass for one.
pub fn Streak.add(edit self, arrived: MonotonicTime, run: MonotonicTime) {
  self = Streak { pause: @pause, lines: @length(arrived) + 1, last_run: run }
}
