// Replies that tests in several files expect. They're written out here, and not taken from the
// code.

pub const invite_hint = "Or say `invite easy` or `invite hard` to add a computer player.\n"
pub const not_started = "! The game hasn't started. Anyone can say `start`.\n"
pub const too_late = "! That year has already ended.\n"
pub const no_seat = "! No seat has that key. Goodbye.\n"

pub const abandoned =
  "Your last game was abandoned, and has no result. This is the one before it.\n"
