// The calls that this node makes to other members' nodes.
import queue
import tasks
import server/slots
import ./link { CallFailure, Job, Link, Refused }
import ./node { Node }
import ./offers { Decision }
import ./pace { poll_interval }
import ./refusal { Refusal }
import ./requests
import ./restore { Tally }
import ./rounds
import ./state { State, change, database }
import ./swaps { Swaps, Terms }
import ./units { Location, Name }

// **Rule 15.** A member's calls go one at a time, and wait for nothing that another's can hold.
fn in_turn<T: Owned>(node: Node, name: Name, max_wait: Duration = forever, work: Job<T>) -> T {
  slots.run_when_free("calls to {name}", () => 1, max_wait, () => {
    var link = Link(node, name)
    work(edit link) catch failure {
      match failure {
        Refusal(own) => fail own
        Refused(refused) => Log.line("the call to {name} failed: it answered {refused}")
        CallFailure(why) => Log.line("the call to {name} failed: {why}")
      }

      fail Refusal.call_failed
    }
  }) else fail Refusal.busy
}

pub fn call(node: Node, name: Name) {
  claim before Swaps.receive_notice(_, noticed, _) { noticed == name }

  in_turn(node, name, link => rounds.run(node, edit link))
}

// Calls each member whose swap the owner offered, now and then twice an hour, until the node stops.
// No call waits for another member's, and one that gets no turn gives way to the next.
pub fn keep_calling(node: Node) {
  queue.Queue<Name>.new(64).feed_workers(
    max_tasks: tasks.unlimited,
    start => loop {
      swaps = copy database.state().swaps
      for name, swap in swaps.by_partner {
        if swap.is_offered and not start(name) { return }
      }

      if tasks.sleep(poll_interval) is not :woke { return }
    },
    name => in_turn(node, name, poll_interval, link => rounds.run(node, edit link)) catch _ {},
  ) catch _ {}  // Each failure has been logged.
}

pub fn restore_from(node: Node, name: Name) -> Tally {
  in_turn(node, name, link => restore.run(node, edit link))
}

pub fn offer(node: Node, name: Name, location: Location, terms: Terms) -> Decision {
  // **Rule 14.** The other node can only accept the owner's terms, and can't choose them.
  claim before State.record_offer(_, who, place, recorded) {
    who == name and place == location and recorded == terms and requests.propose returned :accept
  }

  in_turn(node, name, link => {
    if database.state().objection_to_offer(name, location, terms) is some(objection) {
      return :decline(objection)
    }

    decision = requests.propose(edit link, node.home, terms) catch Refused { reason: :called } {
      fail Refusal.called
    }

    if decision is :accept { record_acceptance(name, location, terms) } else { decision }
  })
}

// No space is held while an offer waits, so it may no longer be one that this node can make.
fn record_acceptance(name: Name, location: Location, terms: Terms) -> Decision {
  decision = change(state => state.record_offer(name, location, terms)) catch refusal {
    report_unrecorded(name, refusal.name)
    fail refusal
  }

  if decision is :decline(objection) { report_unrecorded(name, objection.name) }
  decision
}

fn report_unrecorded(name: Name, why: Str) {
  Log.line("the node of {name} accepted an offer that can't be recorded here: {why}")
}
