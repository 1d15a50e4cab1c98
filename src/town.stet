// A town is one group of players. It decides who is told what, and leaves the sending to its
// caller.
import ./briefing { Question }
import ./game { Game }
import ./house { Job }
import ./refusal { Refusal }

const min_players = 2
const max_players = 6

// Identifies a connection, and is never reused.
pub type ClientId = Int

pub data Message { to: ClientId, text: Text }

pub type Move = levy(cards: List<Int>) | order(List<Job>) | undo | done
pub type Action = start | ask(Question) | play(Move)

// A player who leaves during a game keeps their seat until it ends.
type Presence = here(ClientId) | away
data Seat { name: Text, presence: Presence }

// During a game, the seats are in the order of its players.
pub type Town { name: Text, seats: List<Seat> = [], game: Game? = none, mail: List<Message> = [] }

pub fn Town.new(name: Str) -> Town { Town { name } }

pub fn Town.is_deserted(self) -> Bool { @seats.all(seat => seat.presence is :away) }

// Returns what players have been told since the last call.
pub fn Town.take_mail(edit self) -> List<Message> { replace(edit @mail, []) }

pub fn Town.join(edit self, client: ClientId, name: Str) fails Refusal {
  if @game is not none {
    fail Refusal { reason: "That town is in a game. Try `join NAME TOWN`." }
  }

  if @seats.size >= max_players { fail Refusal { reason: "That town is full." } }
  if @seats.any(seat => seat.name == name) { fail Refusal { reason: "That name is taken." } }
  @seats.push(Seat { name, presence: :here(client) })
  @tell_all("{name} moves to {@name}. {@roll_call()}")
}

pub fn Town.leave(edit self, client: ClientId) {
  seat = @seat_of(client)
  if @game is none {
    left = @seats.remove(seat)
    @tell_all("{left.name} leaves. {@roll_call()}")
  } else {
    @seats[seat].presence = :away
    @tell_all("{@seats[seat].name} has gone away.")
  }
}

pub fn Town.act(edit self, client: ClientId, action: Action) fails Refusal {
  seat = @seat_of(client)
  match action {
    :start => @start()
    :ask(:look) if @game is none => @tell(seat, @roll_call())
    :ask(question) => @tell(seat, briefing.answer(@game else fail not_started(), seat, question))
    :play(move) => @play(seat, move)
  }
}

fn not_started() -> Refusal {
  Refusal { reason: "The game hasn't started. Anyone can say `start`." }
}

fn Town.start(edit self) fails Refusal {
  if @game is not none { fail Refusal { reason: "The game has already started." } }
  if @seats.size < min_players {
    fail Refusal { reason: "A game needs at least two players." }
  }

  game = Game(@seats.map(seat => seat.name), u64(Random.below(Int.max_value())))
  for seat in 0..@seats.size { @tell(seat, briefing.answer(game, seat, :house(none))) }
  @game = game
  @begin_turn()
}

fn Town.play(edit self, seat: Int, move: Move) fails Refusal {
  edit game = @game else fail not_started()
  match move {
    :levy(cards) => {
      game.levy(seat, cards)
      @begin_turn()
    }
    :order(jobs) => {
      game.order(seat, jobs)
      @tell(seat, briefing.progress(game, seat))
    }
    :undo => {
      game.undo(seat)
      @tell(seat, briefing.progress(game, seat))
    }
    :done => {
      year = game.year()
      game.finish(seat)
      if game.year() == year {
        @tell_all("{@seats[seat].name} is done. {briefing.waiting_for(game)}")
      } else {
        @send_bills()
        @begin_turn()
      }
    }
  }
}

fn Town.send_bills(edit self) {
  game = @game else panic("there's no game")
  past = game.last_year else panic("no year has ended")
  for seat in 0..@seats.size { @tell(seat, briefing.year_in_review(game, seat, past)) }
}

// Tells everyone what happens next. After the last year, the town is ready for another game.
fn Town.begin_turn(edit self) {
  game = @game else panic("there's no game")
  for seat in 0..@seats.size { @tell(seat, briefing.situation(game, seat)) }
  if game.is_over() {
    @game = none
    @seats.retain(seat => seat.presence is :here(_))
    @tell_all(@roll_call())
  }
}

fn Town.seat_of(self, client: ClientId) -> Int {
  @seats.find_where(seat => seat.presence == :here(client)) else panic("the client has no seat")
}

fn Town.roll_call(self) -> Text {
  next = if @seats.size < min_players { "Waiting for company." } else { "Say `start` to play." }
  "In town: {@seats.map(seat => seat.name).join(", ")}. {next}"
}

fn Town.tell(edit self, seat: Int, text: Str) {
  if @seats[seat].presence is :here(client) { @mail.push(Message { to: client, text }) }
}

fn Town.tell_all(edit self, text: Str) {
  for seat in 0..@seats.size { @tell(seat, text) }
}
