// What one client has yet to be sent.

const max_size = 64 << 10  // A client that falls further behind than this is disconnected.

// If `is_last` is set, the connection ends once this has been sent.
pub data Outbox { text: Text = "", is_last: Bool = false }

// Adds a line, or a goodbye if there's no room for it.
pub fn Outbox.add(edit self, line: Str, is_last: Bool) {
  require not @is_last

  is_full = @text.size + line.size > max_size
  @text.add(if is_full { "You fell too far behind.\n" } else { "{line}\n" })
  @is_last = is_last or is_full
}
