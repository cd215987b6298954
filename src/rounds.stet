// The course of one call: a poll and then a round of work, until a round does nothing new.
// src/headway.stet says what's new, and src/pace.stet keeps the checks on time meanwhile.
import ./deposits { Deposits }
import ./duties
import ./errands
import ./headway { Headway }
import ./link { CallFailure, Link, Refused }
import ./node { Node }
import ./pace { Pace }
import ./pieces { Pieces }
import ./refusal { Refusal }
import ./state { database }
import ./swaps { Swaps }
import ./timers { Timer }
import ./transfers
import ./units { PieceId }

// A round spends about this long at most on each of returning, fetching and depositing. A page of
// pieces to collect can take 50 hours, so that leaves it done within its 72.
pub const turn_length = 4h

pub type Call {
  pace: Pace,
  headway: Headway,
  to_return: List<PieceId>? = none,  // It's listed once in a call.
}

pub fn Call.new() -> Call { Call { pace: Pace(), headway: Headway() } }

pub fn run(node: Node, edit link: Link) {
  // **Rules 4 and 14.** A call reads, stores and deletes no deposit but the called member's, and
  // can't change the terms or drop one of the owner's pieces.
  claim before Deposits.get(_, holder, _) { holder == old link.name }
  claim before Deposits.put(_, _, holder, _, _) { holder == old link.name }
  claim before Deposits.withdraw(_, holder, _) { holder == old link.name }
  claim never uses Deposits.discard
  claim never uses Pieces.forget
  claim never uses Swaps.agree

  // **Rule 2.** Nor can it start anyone else's grace period.
  claim before Swaps.receive_notice(_, noticed, _) { noticed == old link.name }

  // **Rule 15.** A node that hangs can't keep a turn that other members share.
  claim never uses transfers.in_turn

  var call = Call()
  var knows_swap = call.serve(node, edit link)
  call.withdraw_forgotten(node, edit link)  // Their room may have been given to other pieces.
  var to_fetch = database.state().pieces.all_wanted()
  loop {
    call.move_some(
      node,
      edit link,
      edit to_fetch,
      (it, id) => errands.fetch_wanted(node, edit it, id),
    )
    if knows_swap { call.check_copies(node, edit link) }
    if not call.headway.end_round() { return }

    knows_swap = call.serve(node, edit link)
  }
}

pub fn Call.catch_up(edit self, node: Node, edit link: Link) {
  @pace.catch_up(node, edit link, edit @headway)
}

// Every job of a round goes through here. Returns none if either side refused it.
fn Call.attempt<T: Owned>(
  edit self,
  node: Node,
  edit link: Link,
  job: fn(edit Link, edit Headway) -> T fails Refusal | Refused | CallFailure,
) -> T? {
  @catch_up(node, edit link)
  link.unless_refused(it => job(edit it, edit @headway))
}

// ## The jobs of a round

// Polls, and does as a partner should. Returns false if the other node knows no swap.
pub fn Call.serve(edit self, node: Node, edit link: Link) -> Bool {
  @headway.allow_retries_if_due()
  poll = @pace.poll(node, edit link)

  // A node that has lost its disk knows no swap, and can't tell which of its pieces it needs.
  knows_swap = poll.standing is not :no_swap
  if knows_swap {
    for task in poll.tasks {
      _ = @attempt(node, edit link, (it, done) => duties.carry_out(node, edit it, edit done, task))
    }
  }

  if poll.wants_pieces { @return_wanted(node, edit link) }
  knows_swap
}

fn Call.return_wanted(edit self, node: Node, edit link: Link) {
  var ids = @to_return.take()
    else @attempt(node, edit link, (it, _) => duties.list_returns(edit it))
    else []
  @move_some(node, edit link, edit ids, (it, id) => duties.give_back(node, edit it, id))
  @to_return = ids
}

// Moves these pieces for one turn, and leaves the rest in the list.
fn Call.move_some(
  edit self,
  node: Node,
  edit link: Link,
  edit ids: List<PieceId>,
  transfer: fn(edit Link, PieceId) fails Refusal | Refused | CallFailure,
) {
  turn = Timer(turn_length)
  var tried = 0
  while tried < ids.size and not turn.is_due() {
    was_moved = @attempt(node, edit link, (it, _) => transfer(edit it, ids[tried])) is not none
    if was_moved { @headway.note_transfer() }
    tried += 1
  }

  ids.remove_range(0, tried)
  if not ids.is_empty() { @headway.note_work_left() }
}

fn Call.withdraw_forgotten(edit self, node: Node, edit link: Link) {
  for id in database.state().pieces.releases_for(link.name, limit: Size.largest()) {
    _ = @attempt(node, edit link, (it, _) => errands.withdraw(edit it, id))
  }
}

// Deposits and checks a page of the owner's pieces, for one turn.
fn Call.check_copies(edit self, node: Node, edit link: Link) {
  turn = Timer(turn_length)
  for id in errands.open_checks(link.name, (id, _) => not @headway.is_unsettled(id)) {
    was_unsent =
      database.state().pieces.rows.get(id)?.copies.get(link.name)?.stage.is_unsent == true
    outcome = @attempt(node, edit link, (it, _) => errands.check(node, edit it, id))
    is_settled = outcome is some(:passed | :not_due)
    @headway.note_check(id, is_settled)
    if is_settled and was_unsent { @headway.note_transfer() }
    if turn.is_due() { return }
  }
}
