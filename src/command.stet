// Reads the lines that players type.
import ./refusal { Refusal }

const max_name_size = 12
const default_town = "london"

pub type Command = join(name: Text, town: Text) | quit

// Returns none for a blank line.
pub fn parse(line: [u8]) -> Command? fails Refusal {
  text = line.utf8_lossy().lower_ascii()
  match text.words().list() {
    [] => none
    ["join", name] => :join(parse_name(name), default_town)
    ["join", name, town] => :join(parse_name(name), parse_name(town))
    ["quit"] => :quit
    else => fail Refusal { reason: "That isn't a command." }
  }
}

// Other players see a name, so it mustn't be able to pass for a message or control a terminal.
fn parse_name(word: Str) -> Text fails Refusal {
  if word.size > max_name_size or not word.bytes.all(byte => byte is 'a'..='z' | '0'..='9') {
    fail Refusal { reason: "A name is up to {max_name_size} letters and digits." }
  }

  word
}

expect parse("  JOIN Ann ") == :join("ann", "london")
expect parse("join ann bath") == :join("ann", "bath")
expect parse("") is none
expect parse("join abcdefghijklm") fails Refusal { .. }
expect parse("join a\rb:") fails Refusal { .. }
