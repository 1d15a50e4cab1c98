// Reads the lines that players type.
import ./computer { Level }
import ./house { Bay, Job, has_next, parse_bay }
import ./refusal { Refusal }
import ./town { Action }

const max_name_size = 12
const default_town = "london"

pub type Command =
  | join(name: Text, town: Text)
  | rejoin(town: Text, key: Text)
  | in_town(Action)
  | help
  | rules
  | quit

// Returns none for a blank line.
pub fn parse(line: [u8]) -> Command? fails Refusal {
  text = line.utf8_lossy().lower_ascii().replace("+", " ").replace(",", " ")
  words = text.words().list()
  match words {
    [] => none
    ["join", name] => :join(parse_name(name), default_town)
    ["join", name, town] => :join(parse_name(name), parse_name(town))
    ["rejoin", town, key] => :rejoin(parse_name(town), key)
    ["help"] => :help
    ["rules"] => :rules
    ["quit"] => :quit
    else => :in_town(parse_action(words))
  }
}

fn parse_action(words: [Str]) -> Action fails Refusal {
  match words {
    ["invite"] => :invite(:easy)
    ["invite", level] => :invite(parse_level(level))
    ["dismiss", name] => :dismiss(parse_name(name))
    ["start"] => :start
    ["look"] => :ask(:look)
    ["scores"] => :ask(:scores)
    ["pay"] => :ask(:pay)
    ["house"] => :ask(:house(none))
    ["house", name] => :ask(:house(parse_name(name)))
    ["bill"] => :ask(:bill(none))
    ["bill", name] => :ask(:bill(parse_name(name)))
    ["try", ..] => :ask(:forecast(parse_cards(words[1..])))
    ["levy", ..] => :play(:levy(parse_cards(words[1..])))
    ["brick", ..] => :play(:order(parse_bays(words[1..]).map(bay => Job.brick(bay))))
    ["open", ..] => :play(:order(parse_bays(words[1..]).map(bay => Job.open(bay))))
    ["merge", ..] => :play(:order(merges(parse_bays(words[1..]).sorted())))
    ["undo"] => :play(:undo)
    ["done"] => :play(:done)
    else => fail Refusal { reason: "That isn't a command. `help` lists them." }
  }
}

fn parse_level(word: Str) -> Level fails Refusal {
  Level.from_name(word) else fail Refusal { reason: "Say `invite easy` or `invite hard`." }
}

fn parse_cards(words: [Str]) -> List<Int> fails Refusal {
  words.map(word => word.to_int()
    else fail Refusal { reason: "Name cards by number, as in 1 3 7." })
}

fn parse_bays(words: [Str]) -> List<Bay> fails Refusal {
  bays = words.filter_map(word => parse_bay(word))
  if bays.is_empty() or bays.size < words.size {
    fail Refusal { reason: "Name bays as the plan does: n1 to n6, e1 to e6, s1 to s6, w1 to w6." }
  }

  bays
}

fn merges(bays: [Bay]) -> List<Job> fails Refusal {
  var jobs = List<Job>()
  for index, bay in bays[..bays.size - 1] {
    if has_next(bay) and bays[index + 1] == bay + 1 { jobs.push(:merge(bay)) }
  }

  if jobs.is_empty() or jobs.size < bays.size - 1 {
    fail Refusal { reason: "Merge bays that are side by side in one wall, as in `merge n1 n2`." }
  }

  jobs
}

// Other players see a name, so it mustn't be able to pass for a message or control a terminal.
fn parse_name(word: Str) -> Text fails Refusal {
  if word.size > max_name_size or not word.bytes.all(byte => byte is 'a'..='z' | '0'..='9') {
    fail Refusal { reason: "A name is up to {max_name_size} letters and digits." }
  }

  word
}
