// The course of one call: a poll and then a round of work, until a round does nothing new.
import ./deposits { Deposits }
import ./duties { Duties }
import ./errands
import ./link { CallFailure, Link, Refused }
import ./node { Node }
import ./notices
import ./pieces { Pieces }
import ./polls
import ./refusal { Refusal }
import ./requests { Poll, Task }
import ./state { State, database }
import ./swaps { Swaps }
import ./transfers
import ./units { Name, PieceId }

// How often a partner has to poll.
pub const poll_interval = 30m

type Call {
  polled_at: MonotonicTime,
  unsettled: Set<PieceId> = Set(),  // the copies that didn't pass, and wait for the next call
  has_advanced: Bool = false,       // This round has done something new.
}

pub fn run(node: Node, edit link: Link) {
  // **Rules 4 and 14.** A call reads, stores and deletes no deposit but the called member's, and
  // can't change the terms or drop one of the owner's pieces.
  claim before Deposits.get(_, holder, _) { holder == old link.name }
  claim before Deposits.put(_, _, holder, _, _) { holder == old link.name }
  claim before Deposits.withdraw(_, holder, _) { holder == old link.name }
  claim never uses Deposits.discard
  claim never uses Pieces.forget
  claim never uses Swaps.agree

  // **Rule 2.** Nor can it start anyone else's grace period.
  claim before Swaps.receive_notice(_, noticed, _) { noticed == old link.name }

  // **Rule 15.** A node that hangs can't keep a turn that other members share.
  claim never uses transfers.in_turn

  var call = Call { polled_at: Clock.monotonic() }, done = Duties()
  var has_returned = false, is_first_round = true
  loop {
    call.has_advanced = false
    poll = call.poll(node, edit link)

    // A node that has lost its disk knows no swap, and can't tell which of its pieces it needs.
    knows_swap = poll.standing is not :no_swap
    if knows_swap { call.do_tasks(node, edit link, edit done, poll.tasks) }

    if poll.wants_pieces and not has_returned {
      call.return_wanted(node, edit link)
      has_returned = true
    }

    if is_first_round {
      call.withdraw_forgotten(node, edit link)  // Their room may have been given to other pieces.
      call.fetch_wanted(node, edit link)
      is_first_round = false
    }

    if knows_swap { call.check_copies(node, edit link) }
    if not call.has_advanced { return }
  }
}

// Polls, and passes on any notice. That starts the other node's grace period, and it takes another
// poll to learn how long that is.
fn Call.poll(edit self, node: Node, edit link: Link) -> Poll {
  poll = @poll_once(node, edit link)
  has_acknowledged = poll.standing is :notice
    and link.unless_refused(it => requests.acknowledge(edit it)) is not none
  has_left = link.unless_refused(it => notices.send_own(edit it, poll.standing)) == true
  if has_acknowledged or has_left { @poll_once(node, edit link) } else { poll }
}

fn Call.poll_once(edit self, node: Node, edit link: Link) -> Poll {
  // **Rule 8.** Only a poll that was answered counts.
  claim before State.mark_seen(_, seen) { seen == old link.name and requests.poll returned _ }

  name = copy link.name
  if not database.state().swaps.is_offered(name) { fail Refusal.no_swap }

  @polled_at = Clock.monotonic()
  poll = requests.poll(edit link)
  polls.record(name, state => {
    notices.follow(edit state.swaps, name, poll.standing, state.hour)
    if poll.standing is :active { state.place_pieces(name, node.home) }
    if poll.standing is :no_swap { state.swaps.note_denial(name, state.hour) }
  })

  if poll.standing is :no_swap {
    errands.lose_all_copies(name)
    link.report("it knows no swap, so send OFFER again")
  }

  poll
}

// Does one job of a round. That can take hours in all, in which neither side should look absent.
fn Call.attempt<T: Owned>(
  edit self,
  node: Node,
  edit link: Link,
  job: fn(edit Link) -> T fails Refusal | Refused | CallFailure,
) -> T? {
  if Clock.monotonic() - @polled_at >= poll_interval { _ = @poll(node, edit link) }
  link.unless_refused(job)
}

fn Call.do_tasks(edit self, node: Node, edit link: Link, edit done: Duties, tasks: [Task]) {
  for task in tasks {
    is_new = @attempt(node, edit link, it => done.carry_out(node, edit it, task))
    if is_new == true { @has_advanced = true }
  }
}

fn Call.return_wanted(edit self, node: Node, edit link: Link) {
  for id in @attempt(node, edit link, it => duties.list_returns(edit it)) else [] {
    if @attempt(node, edit link, it => duties.give_back(node, edit it, id)) is not none {
      @has_advanced = true  // The piece's checks start again.
    }
  }
}

fn Call.withdraw_forgotten(edit self, node: Node, edit link: Link) {
  for id in database.state().pieces.releases_for(link.name, limit: Size.largest()) {
    _ = @attempt(node, edit link, it => errands.withdraw(edit it, id))
  }
}

fn Call.fetch_wanted(edit self, node: Node, edit link: Link) {
  for id in database.state().pieces.all_wanted() {
    if @attempt(node, edit link, it => errands.fetch_wanted(node, edit it, id)) is not none {
      @has_advanced = true  // The piece can be placed again.
    }
  }
}

fn Call.check_copies(edit self, node: Node, edit link: Link) {
  for id in next_checks(link.name, @unsettled) {
    has_passed = @attempt(node, edit link, it => errands.check(node, edit it, id))
    if has_passed != true { @unsettled.add(id) }
    @has_advanced = true
  }
}

fn next_checks(name: Name, skipped: Set<PieceId>) -> List<PieceId> {
  saved = database.state()
  saved.pieces.other_open_checks(name, saved.hour, skipped)
}
