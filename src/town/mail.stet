// What a town has told its players. It waits here until the town's caller takes it and sends it.
part of town

pub data Message { to: ClientId, text: Text }

// Returns what players have been told since the last call.
pub fn Town.take_mail(edit self) -> List<Message> { replace(edit @mail, []) }

// Returns the seats that are worth writing a briefing for.
fn Town.listeners(self) -> List<Int> {
  List.filled_by(@seats.size, seat => seat).filter(seat => @seats[seat].presence is :here(_))
}

fn Town.tell(edit self, seat: Int, text: Str) {
  if @seats[seat].presence is :here(client) { @mail.push(Message { to: client, text }) }
}

fn Town.tell_all(edit self, text: Str) {
  for seat in 0..@seats.size { @tell(seat, text) }
}
