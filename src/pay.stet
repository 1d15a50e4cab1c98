// The assessor's pay, which shrinks as the town gets darker.

pub const full_share = 50   // percent
pub const bright_town = 60  // Below this average daylight, the share shrinks.
pub const share_lost_per_point = 2

pub type Percent = Int where 0 <= it <= 100

pub fn share(average_daylight: Size) -> Percent {
  claim (result == 50) == (average_daylight >= 60)
  claim (result == 0) == (average_daylight <= 35)
  claim if 35 < average_daylight < 60 { result == 50 - 2 * (60 - average_daylight) }

  shortfall = max(bright_town - average_daylight, 0)
  max(full_share - shortfall * share_lost_per_point, 0)
}

// Rounds down to a whole shilling.
pub fn amount(revenue: Size, average_daylight: Size) -> Size {
  claim result * 2 <= revenue
  claim result * 100 <= revenue * share(average_daylight) < (result + 1) * 100

  revenue * share(average_daylight) / 100
}

pub proof fn darkness_never_pays(revenue: Size, darker: Size, brighter: Size) {
  require darker < brighter

  claim amount(revenue, darker) <= amount(revenue, brighter)
  claim share(darker) < share(brighter) or darker >= 60 or brighter <= 35
}

expect amount(101, 75) == 50
expect amount(100, 50) == 30
expect amount(100, 0) == 0
