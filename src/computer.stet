// Computer players.

pub type Level = easy | hard

// There are as many as a town has seats, so one is free whenever a seat is.
pub const names: List<Text> = ["wren", "hooke", "pepys", "defoe", "locke", "swift"]
