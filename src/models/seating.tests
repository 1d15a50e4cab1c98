// Checks who has a seat as people and computer players come and go, against a plain list of them.
import ./roster { Roster }

const names: List<Text> = ["ann", "bob", "wren", "hooke", "pepys", "defoe", "locke", "swift"]
type Name = Int where 0 <= it < 8

type SeatingStep =
  | join(Name)
  | invite(is_hard: Bool)
  | fill_with_computers
  | dismiss(Name)
  | start
  | leave(u8)
  | play_out
  | wait_a_minute

// A person is known by their place among the roster's guests.
type Nature = person(guest: Int) | computer(level: Text)
data Resident { name: Text, nature: Nature }

// `residents` is who should be in town, in order.
type SeatingModel { roster: Roster = Roster {}, residents: List<Resident> = [] }

fn SeatingModel.has(self, name: Str) -> Bool { @residents.any(each => each.name == name) }

fn SeatingModel.has_left(self, resident: Resident) -> Bool {
  resident.nature is :person(guest) and @roster.guests[guest].whereabouts is not :connected(_)
}

fn SeatingModel.join(edit self, name: Str) {
  refusal = @roster.join(name)
  last_computer = @residents.find_last_where(each => each.nature is :computer(_))
  if @roster.is_playing {
    expect refusal == "! That town is in a game. Try `join NAME TOWN`.\n"
  } else if @residents.size == 6 and last_computer is none {
    expect refusal == "! That town is full.\n"
  } else if @has(name) {
    expect refusal == "! That name is taken.\n"
  } else {
    expect refusal is none
    if @residents.size == 6 and last_computer is some(at) { _ = @residents.remove(at) }
    @residents.push(Resident { name, nature: :person(@roster.guests.size - 1) })
  }
}

fn SeatingModel.invite(edit self, level: Str) {
  client = @roster.connected().first() else return
  refusal = @roster.server.type_line(client, "invite {level}")
  if @roster.is_playing {
    expect refusal == "! The game has already started.\n"
  } else if @residents.size == 6 {
    expect refusal == "! That town is full.\n"
  } else {
    name = names[2..].first_where(each => not @has(each)) else panic("no name is free")
    @residents.push(Resident { name, nature: :computer(level) })
  }
}

fn SeatingModel.dismiss(edit self, name: Str) {
  client = @roster.connected().last() else return
  refusal = @roster.server.type_line(client, "dismiss {name}")
  if @roster.is_playing {
    expect refusal == "! The game has already started.\n"
  } else if @residents.find_where(each => each.name == name and each.nature is :computer(_))
      is some(at) {
    _ = @residents.remove(at)
  } else {
    expect refusal == "! No computer player here is called {name}.\n"
  }
}

fn SeatingModel.start(edit self) {
  client = @roster.connected().first() else return
  expect (@roster.server.type_line(client, "start") is none)
    == (not @roster.is_playing and @residents.size >= 2)
  @roster.is_playing = @residents.size >= 2
}

// Everyone in town is in the final scores, and the game never has to wait for a computer player.
fn SeatingModel.play_out(edit self) {
  if not @roster.can_play_out() { return }
  for _, heard in @roster.play_out() {
    for each in @residents {
      expect final_table(heard).words().has(each.name)
      if not @has_left(each) { expect not heard.contains("any longer for {each.name}.") }
    }
  }
}

fn final_table(heard: Str) -> Text {
  tables = heard.cut_text("The tax is repealed").0.split_text("earned   score\n").list()
  tables[tables.size - 1]
}

fn SeatingModel.take_step(edit self, step: SeatingStep) {
  match step {
    :join(name) => @join(names[name])
    :invite(is_hard) => @invite(if is_hard { "hard" } else { "easy" })
    :fill_with_computers => for _ in 0..5 { @invite("easy") }
    :dismiss(name) => @dismiss(names[name])
    :start => @start()
    :leave(pick) => {
      clients = @roster.connected()
      if not clients.is_empty() { @roster.leave(clients[Int(pick) % clients.size]) }
    }
    :play_out => @play_out()
    :wait_a_minute => @roster.wait(1m)
  }

  if not @roster.is_playing {
    is_anyone_here = not @roster.connected().is_empty()
    @residents = @residents.filter(each => is_anyone_here and not @has_left(each))
  }

  @roster.skip_news()
}

fn SeatingModel.check(self) {
  var server = copy @roster.server
  later = Clock.monotonic() + 10m
  expect server.state.towns.any((_, town) => not town.can_close(later)) == not @residents.is_empty()
  if not @roster.is_playing and @roster.connected().first() is some(client) {
    roll = @residents.map(each => {
      if each.nature is :computer(level) { "{each.name} ({level})" } else { each.name }
    })

    expect server.say(client, "look").starts_with("In town: {roll.join(", ")}. ")
  }
}

test "people and computer players come and go as a plain list says" (steps: List<SeatingStep>) {
  var model = SeatingModel {}
  opening: List<SeatingStep> = [:join(0), :invite(true)]
  everyone_leaves = List.filled(6, SeatingStep.leave(0)) + [:wait_a_minute, :wait_a_minute]
  for step in opening + steps + everyone_leaves {
    model.take_step(step)
    model.check()
  }

  expect model.residents.is_empty()
}
