// Decides whose line is run next. Only a few connections may go at a time, and the rest wait here,
// because the clocks and the listener have to take turns with every task that's ready to run.
import sorted { SortedMap }
import tasks
import ./streak { Streak }
import ./town { ClientId }
import ./wakeup { wakeup_for }

const pairs_called_at_once = 32
const line_queued = tasks.Notify.new()

// A line's place in the queue goes by the length of its connection's streak, which a second's pause
// ends.
pub fn new_streak() -> Streak { Streak(pause: 1s) }

// A line's number, in the order of arrival.
pub type Ticket = Int

data Waiter { client: ClientId, streak: Int }

pub shared port Usher = Queue { enter, is_waiting, has_anyone, call_next }

// The lines that are waiting, in two orders.
pub type Queue {
  by_arrival: SortedMap<Ticket, Waiter> = SortedMap(),
  by_streak: SortedMap<(Int, Ticket), Ticket> = SortedMap(),
  next_ticket: Ticket = 0,
}

pub fn new() -> Queue { Queue {} }

// When the ticket is called, `wakeup_for(client)` is woken.
fn Queue.enter(edit self, client: ClientId, streak: Int) -> Ticket {
  ticket = @next_ticket
  @next_ticket += 1
  _ = @by_arrival.put(ticket, Waiter { client, streak })
  _ = @by_streak.put((streak, ticket), ticket)
  line_queued.wake_all()
  ticket
}

fn Queue.is_waiting(self, ticket: Ticket) -> Bool { @by_arrival.has(ticket) }

fn Queue.has_anyone(self) -> Bool { not @by_arrival.is_empty() }

// The shortest streaks go ahead of a flood. The longest waits go too, so that none lasts forever.
fn Queue.call_next(edit self) {
  for _ in 0..pairs_called_at_once {
    @call(@by_streak.first()?.value else return)
    @call(@by_arrival.first()?.key else return)
  }
}

fn Queue.call(edit self, ticket: Ticket) {
  waiter = @by_arrival.remove(ticket) else panic("both orders have the same tickets")
  _ = @by_streak.remove((waiter.streak, ticket))
  wakeup_for(waiter.client).wake_all()
}

// Calls a few lines, and lets every other task run before the next few, until the server stops.
pub fn keep_calling() {
  while line_queued.wait_until(forever, () => Usher.has_anyone()) {
    Usher.call_next()
    if tasks.sleep(0s) is not :woke { return }
  }
}
