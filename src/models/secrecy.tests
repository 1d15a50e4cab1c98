// Checks that nobody sees a player's remodeling before the year ends. One game is played twice,
// with ann's jobs and without, and the others have to be sent the same.
import tasks
import ../house { Bay, Job }
import ../test_server { TestServer, key_in }
import ../town { Action, ClientId }

const names: List<Text> = ["ann", "bob", "cat"]
type Who = Int where 0 <= it < 3

type SecrecyStep =
  | look
  | scores
  | house(Who)
  | bill(Who)
  | pay
  | forecast
  | start
  | levy
  | order(Job)
  | undo
  | done
  | leave
  | rejoin
  | pause

// A game of three, in which each player keeps to their own seat.
type SecrecyGame { server: TestServer, clients: List<ClientId>, keys: List<Text> }

fn SecrecyGame.new() -> SecrecyGame {
  var server = TestServer(5m)
  clients = names.map(name => server.seat(name, "bath"))
  keys = clients.map(client => key_in(server.heard_by(client)))
  server.obey(clients[0], "start")
  SecrecyGame { server, clients, keys }
}

// Returns the refusal, if there is one.
fn SecrecyGame.take_step(edit self, who: Who, step: SecrecyStep) -> Text? {
  action: Action = match step {
    :look => :ask(:look)
    :scores => :ask(:scores)
    :house(owner) => :ask(:house(names[owner]))
    :bill(owner) => :ask(:bill(names[owner]))
    :pay => :ask(:pay)
    :forecast => :ask(:forecast([1, 3, 7]))
    :start => :start
    :levy => :play(:levy([2, 4, 8]))
    :order(job) => :play(:order([job]))
    :undo => :play(:undo)
    :done => :play(:done)
    :leave | :rejoin => {
      @server.disconnect(@clients[who])
      @clients[who] = @server.connect()
      if step is :leave { return none }
      return @server.run(@clients[who], :rejoin("bath", @keys[who]))
    }
    :pause => return none
  }

  @server.run(@clients[who], :in_town(action))
}

fn SecrecyGame.heard_by(edit self, who: Who) -> Text { @server.heard_by(@clients[who]) }

test "bob and cat can't tell what ann has ordered, whatever anyone does" (
  bay: Bay,
  steps: List<(Who, SecrecyStep)>,
) {
  var idle = SecrecyGame()
  _ = idle.take_step(0, :levy)
  var busy = copy idle
  expect busy.take_step(0, :order(:brick(bay))) is none
    or busy.take_step(0, :order(:open(bay))) is none

  for (who, step) in steps {
    if who == 2 and step is :leave { continue }  // Cat stays, to hear when the year ends.
    if step is :pause { _ = tasks.sleep(135s) }
    refusal = busy.take_step(who, step)
    is_secret = who == 0 and step is :order(_) | :undo
    if not is_secret { expect idle.take_step(who, step) == refusal }
    idle.server.tick("bath")
    busy.server.tick("bath")

    heard = (idle.heard_by(1), idle.heard_by(2))
    if heard.1.contains("== The bills") { return }
    expect (busy.heard_by(1), busy.heard_by(2)) == heard
  }
}
