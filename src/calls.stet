// The calls that this node makes to other members' nodes.
import server/slots
import ./link { CallFailure, Link, Refused }
import ./node { Node }
import ./offers { Decision }
import ./refusal { Refusal }
import ./requests
import ./rounds
import ./state { change, database }
import ./swaps { Terms }
import ./units { Location, Name }

// **Rule 15.** A member's calls go one at a time, and wait for nothing that another's can hold.
fn in_turn<T: Owned>(
  node: Node,
  name: Name,
  work: fn(edit Link) -> T fails Refusal | Refused | CallFailure,
) -> T {
  slots.run_when_free("calls to {name}", () => 1, forever, () => {
    var link = Link(node, name)
    work(edit link) catch failure {
      match failure {
        Refusal(own) => fail own
        Refused(refused) => Log.line("the call to {name} failed: it answered {refused}")
        CallFailure(why) => Log.line("the call to {name} failed: {why}")
      }

      fail Refusal.call_failed
    }
  }) else fail Refusal.busy
}

pub fn call(node: Node, name: Name) { in_turn(node, name, link => rounds.run(node, edit link)) }

pub fn offer(node: Node, name: Name, location: Location, terms: Terms) -> Decision {
  in_turn(node, name, link => {
    if database.state().objection_to_offer(name, location, terms) is some(objection) {
      return :decline(objection)
    }

    decision = requests.propose(edit link, node.home, terms) catch Refused { reason: :called } {
      fail Refusal.called
    }

    if decision is :accept { record_acceptance(name, location, terms) } else { decision }
  })
}

// No space is held while an offer waits, so it may no longer be one that this node can make.
fn record_acceptance(name: Name, location: Location, terms: Terms) -> Decision {
  decision = change(state => state.record_offer(name, location, terms)) catch refusal {
    report_unrecorded(name, refusal.name)
    fail refusal
  }

  if decision is :decline(objection) { report_unrecorded(name, objection.name) }
  decision
}

fn report_unrecorded(name: Name, why: Str) {
  Log.line("the node of {name} accepted an offer that can't be recorded here: {why}")
}
