// How a connection's task is woken.
import tasks
import ./town { ClientId }

const any_client = tasks.Notify.new()

// `state` wakes this when it adds to the client's outbox, and `usher` does when it calls their
// line. They share it so that a connection can wait for both at once, and then has to see which it
// was.
pub fn wakeup_for(client: ClientId) -> tasks.Notify { any_client.derive(client) }
