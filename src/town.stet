// A town is one group of players. It decides who is told what, and leaves the sending to its
// caller.
import ./refusal { Refusal }

const max_players = 6

// Identifies a connection, and is never reused.
pub type ClientId = Int

pub data Message { to: ClientId, text: Text }

data Seat { name: Text, client: ClientId }

pub type Town { name: Text, seats: List<Seat> = [] }

pub fn Town.new(name: Str) -> Town { Town { name } }

pub fn Town.is_deserted(self) -> Bool { @seats.is_empty() }

pub fn Town.join(edit self, edit mail: List<Message>, client: ClientId, name: Str) fails Refusal {
  if @seats.size >= max_players { fail Refusal { reason: "That town is full." } }
  if @seats.any(seat => seat.name == name) { fail Refusal { reason: "That name is taken." } }
  @seats.push(Seat { name, client })
  @tell_all(edit mail, "{name} moves to {@name}. {@roll_call()}")
}

pub fn Town.leave(edit self, edit mail: List<Message>, client: ClientId) {
  seat = @seats.remove(@seat_of(client))
  @tell_all(edit mail, "{seat.name} leaves. {@roll_call()}")
}

fn Town.seat_of(self, client: ClientId) -> Int {
  @seats.find_where(seat => seat.client == client) else panic("the client has no seat here")
}

fn Town.roll_call(self) -> Text { "In town: {@seats.map(seat => seat.name).join(", ")}." }

fn Town.tell_all(self, edit mail: List<Message>, text: Str) {
  for seat in @seats { mail.push(Message { to: seat.client, text }) }
}
