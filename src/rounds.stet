// The course of one call: a poll and then a round of work, until a round does nothing new.
import ./duties { Duties }
import ./link { CallFailure, Link, Refused }
import ./node { Node }
import ./polls
import ./refusal { Refusal }
import ./requests { Poll }
import ./state { database }

// How often a partner has to poll.
pub const poll_interval = 30m

type Call {
  node: Node,
  polled_at: MonotonicTime,
  setbacks: Set<Text> = Set(),  // those that have been logged
  has_advanced: Bool = false,   // This round has done something new.
}

pub fn run(node: Node, edit link: Link) {
  var call = Call { node, polled_at: Clock.monotonic() }, done = Duties(), has_returned = false
  loop {
    call.has_advanced = false
    poll = call.poll(edit link)

    // A node that has lost its disk knows no swap, and can't tell which of its pieces it needs.
    if poll.standing is not :no_swap {
      for task in poll.tasks {
        is_new = call.attempt(edit link, it => done.carry_out(node, edit it, task))
        if is_new == true { call.has_advanced = true }
      }
    }

    if poll.wants_pieces and not has_returned {
      call.return_wanted(edit link)
      has_returned = true
    }

    if not call.has_advanced { return }
  }
}

fn Call.poll(edit self, edit link: Link) -> Poll {
  if not database.state().swaps.is_offered(link.name) { fail Refusal.no_swap }

  @polled_at = Clock.monotonic()
  poll = requests.poll(edit link)
  polls.record(link.name, _ => {})
  poll
}

// Does one job. Returns none if either side refused, which settles nothing and lets the call go on.
fn Call.attempt<T: Owned>(
  edit self,
  edit link: Link,
  job: fn(edit Link) -> T fails Refusal | Refused | CallFailure,
) -> T? {
  // A round of large pieces can take hours, in which neither side should look absent.
  if Clock.monotonic() - @polled_at >= poll_interval { _ = @poll(edit link) }

  job(edit link) catch failure {
    setback: LogLine = match failure {
      Refused(refused) => "it answered {refused}"
      Refusal(own) if own is not :down => "this node found {own.name}"
      else => fail failure
    }

    if @setbacks.add(setback) {
      Log.line("a call to {link.name} left work undone: {setback}")
    }

    return none
  }
}

fn Call.return_wanted(edit self, edit link: Link) {
  node = copy @node
  for id in @attempt(edit link, it => duties.list_returns(edit it)) else [] {
    if @attempt(edit link, it => duties.give_back(node, edit it, id)) is not none {
      @has_advanced = true  // The piece's checks start again.
    }
  }
}
