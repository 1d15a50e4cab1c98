// Lets a test change a town or the state as the server does, where a refusal changes nothing.

// Runs a change on a copy, which is dropped if the change fails.
pub fn attempt<T: Copy + Owned, E>(edit value: T, change: fn(edit T) fails E) fails E {
  var draft = copy value
  change(edit draft)
  value = draft
}
