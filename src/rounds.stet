// The course of one call: a poll and then a round of work, until a round does nothing new.
import ./copies { RemoteCopy }
import ./deposits { Deposits }
import ./duties { Duties }
import ./errands
import ./link { CallFailure, Link, Refused }
import ./node { Node }
import ./notices
import ./pieces { Pieces }
import ./polls
import ./refusal { Refusal }
import ./requests { Poll, Task }
import ./state { State, database }
import ./swaps { Swaps }
import ./transfers
import ./units { Name, PieceId, page_size }

// How often a partner has to poll.
pub const poll_interval = 30m

// A round spends about this long at most on each of returning, fetching and depositing. A page of
// pieces to collect can take 50 hours, so that leaves it done within its 72.
const turn_length = 4h

pub type Call {
  polled_at: MonotonicTime,
  served_at: MonotonicTime,     // when it last dealt with a poll's tasks
  caught_up_at: MonotonicTime,  // when it last left no check waiting on either side
  retried_at: MonotonicTime,
  done: Duties = Duties(),
  to_return: List<PieceId>? = none,  // It's listed once in a call.
  unsettled: Set<PieceId> = Set(),   // the copies that didn't pass, and wait to be tried again
  has_advanced: Bool = false,        // This round has done something new.
  has_moved_piece: Bool = false,     // since `retried_at`
}

pub fn Call.new() -> Call {
  now = Clock.monotonic()
  Call { polled_at: now, served_at: now, caught_up_at: now, retried_at: now }
}

fn has_elapsed(time: Duration, since: MonotonicTime) -> Bool { Clock.monotonic() - since >= time }

pub fn run(node: Node, edit link: Link) {
  // **Rules 4 and 14.** A call reads, stores and deletes no deposit but the called member's, and
  // can't change the terms or drop one of the owner's pieces.
  claim before Deposits.get(_, holder, _) { holder == old link.name }
  claim before Deposits.put(_, _, holder, _, _) { holder == old link.name }
  claim before Deposits.withdraw(_, holder, _) { holder == old link.name }
  claim never uses Deposits.discard
  claim never uses Pieces.forget
  claim never uses Swaps.agree

  // **Rule 2.** Nor can it start anyone else's grace period.
  claim before Swaps.receive_notice(_, noticed, _) { noticed == old link.name }

  // **Rule 15.** A node that hangs can't keep a turn that other members share.
  claim never uses transfers.in_turn

  var call = Call(), to_fetch = List<PieceId>(), is_first_round = true
  loop {
    call.has_advanced = false
    knows_swap = call.serve(node, edit link)
    if is_first_round {
      call.withdraw_forgotten(node, edit link)  // Their room may have been given to other pieces.
      to_fetch = database.state().pieces.all_wanted()
      is_first_round = false
    }

    call.move_some(
      node,
      edit link,
      edit to_fetch,
      (it, id) => errands.fetch_wanted(node, edit it, id),
    )
    if knows_swap { call.check_copies(node, edit link) }
    if not call.has_advanced { return }
  }
}

// Keeps any swap going between the fetches of a RESTORE, which holds up that member's other calls.
pub fn Call.tend_swap(edit self, node: Node, edit link: Link) {
  // **Rules 2, 4 and 14,** as for `run`.
  claim before Deposits.get(_, holder, _) { holder == old link.name }
  claim before Deposits.put(_, _, holder, _, _) { holder == old link.name }
  claim before Deposits.withdraw(_, holder, _) { holder == old link.name }
  claim before Swaps.receive_notice(_, noticed, _) { noticed == old link.name }

  if not database.state().swaps.is_offered(link.name) { return }
  _ = link.unless_refused(it => {
    @catch_up(node, edit it)
    if has_elapsed(turn_length, since: @served_at) { _ = @serve(node, edit it) }
  })
}

// ## Polls

// Polls, and passes on any notice. That starts the other node's grace period, and it takes another
// poll to learn how long that is.
fn Call.poll(edit self, node: Node, edit link: Link) -> Poll {
  poll = @poll_once(node, edit link)
  has_acknowledged = poll.standing is :notice
    and link.unless_refused(it => requests.acknowledge(edit it)) is not none
  has_left = link.unless_refused(it => notices.send_own(edit it, poll.standing)) == true
  if has_acknowledged or has_left { @poll_once(node, edit link) } else { poll }
}

fn Call.poll_once(edit self, node: Node, edit link: Link) -> Poll {
  // **Rule 5.** Only a poll that was answered counts.
  claim before State.mark_seen(_, seen) { seen == old link.name and requests.poll returned _ }

  name = copy link.name
  if not database.state().swaps.is_offered(name) { fail Refusal.no_swap }

  @polled_at = Clock.monotonic()
  poll = requests.poll(edit link)
  polls.record(name, state => {
    notices.follow(edit state.swaps, name, poll.standing, state.hour)
    if poll.standing is :active { state.place_pieces(name, node.home) }
    if poll.standing is :no_swap { state.swaps.note_no_swap(name, state.hour) }
  })

  if poll.standing is :no_swap {
    errands.lose_all_copies(name)
    link.report("it knows no swap, so send OFFER again")
  }

  poll
}

fn Call.keep_polling(edit self, node: Node, edit link: Link) {
  if has_elapsed(poll_interval, since: @polled_at) { _ = @poll(node, edit link) }
}

// ## Checks that fall due during a call

// **Rule 17.** Call this before each job of a round. Twice an hour, it answers and asks every open
// check that needs no transfer, once each.
fn Call.catch_up(edit self, node: Node, edit link: Link) {
  if not has_elapsed(poll_interval, since: @caught_up_at) { return }

  var answered = Set<PieceId>(), asked = Set<PieceId>()
  loop {
    poll = @poll(node, edit link)
    if poll.standing is :no_swap { break }

    tried = answered.size + asked.size
    @answer_checks(node, edit link, poll.tasks, edit answered)
    @ask_checks(node, edit link, edit asked)
    if answered.size + asked.size == tried { break }
  }

  errands.excuse_unsent(link.name)
  @caught_up_at = Clock.monotonic()
}

fn Call.answer_checks(
  edit self,
  node: Node,
  edit link: Link,
  tasks: [Task],
  edit tried: Set<PieceId>,
) {
  for task in tasks {
    :check(id, spot) = task else continue
    if not @done.can_answer(link.name, id) or not tried.add(id) { continue }

    @keep_polling(node, edit link)
    is_new = link.unless_refused(it => @done.answer(node, edit it, id, spot))
    if is_new == true { @has_advanced = true }
  }
}

fn Call.ask_checks(edit self, node: Node, edit link: Link, edit tried: Set<PieceId>) {
  for id in next_checks(
    link.name,
    (id, remote) => not remote.stage.is_unsent and not tried.has(id),
  ) {
    tried.add(id)
    @keep_polling(node, edit link)
    _ = link.unless_refused(it => errands.check(node, edit it, id))
  }
}

fn next_checks(name: Name, test: fn(PieceId, RemoteCopy) -> Bool) -> List<PieceId> {
  saved = database.state()
  saved.pieces.open_checks_where(name, saved.hour, page_size, test)
}

// ## The jobs of a round

// Polls, and does as a partner should. Returns false if the other node knows no swap.
fn Call.serve(edit self, node: Node, edit link: Link) -> Bool {
  @allow_retries()
  poll = @poll(node, edit link)

  // A node that has lost its disk knows no swap, and can't tell which of its pieces it needs.
  knows_swap = poll.standing is not :no_swap
  if knows_swap { @do_tasks(node, edit link, poll.tasks) }
  if poll.wants_pieces { @return_wanted(node, edit link) }

  @served_at = Clock.monotonic()
  knows_swap
}

// A long call does again what the next call would. Only one that's moving pieces may, so it ends.
fn Call.allow_retries(edit self) {
  if not @has_moved_piece or not has_elapsed(turn_length, since: @retried_at) { return }

  @done.forget_answers()
  @unsettled.clear()
  @has_moved_piece = false
  @retried_at = Clock.monotonic()
}

fn Call.attempt<T: Owned>(
  edit self,
  node: Node,
  edit link: Link,
  job: fn(edit Link) -> T fails Refusal | Refused | CallFailure,
) -> T? {
  @catch_up(node, edit link)
  link.unless_refused(job)
}

fn Call.do_tasks(edit self, node: Node, edit link: Link, tasks: [Task]) {
  collected = @done.collected_count()
  for task in tasks {
    @catch_up(node, edit link)
    is_new = link.unless_refused(it => @done.carry_out(node, edit it, task))
    if is_new == true { @has_advanced = true }
  }

  if @done.collected_count() > collected { @has_moved_piece = true }
}

fn Call.return_wanted(edit self, node: Node, edit link: Link) {
  var ids =
    @to_return.take() else @attempt(node, edit link, it => duties.list_returns(edit it)) else []
  @move_some(node, edit link, edit ids, (it, id) => duties.give_back(node, edit it, id))
  @to_return = ids
}

// Moves these pieces for one turn, and leaves the rest in the list.
fn Call.move_some(
  edit self,
  node: Node,
  edit link: Link,
  edit ids: List<PieceId>,
  transfer: fn(edit Link, PieceId) fails Refusal | Refused | CallFailure,
) {
  began = Clock.monotonic()
  var tried = 0
  while tried < ids.size and not has_elapsed(turn_length, since: began) {
    if @attempt(node, edit link, it => transfer(edit it, ids[tried])) is not none {
      @has_advanced = true  // The piece can be checked and placed again.
      @has_moved_piece = true
    }

    tried += 1
  }

  ids.remove_range(0, tried)
  if not ids.is_empty() { @has_advanced = true }
}

fn Call.withdraw_forgotten(edit self, node: Node, edit link: Link) {
  for id in database.state().pieces.releases_for(link.name, limit: Size.largest()) {
    _ = @attempt(node, edit link, it => errands.withdraw(edit it, id))
  }
}

fn Call.check_copies(edit self, node: Node, edit link: Link) {
  began = Clock.monotonic()
  for id in next_checks(link.name, (id, _) => not @unsettled.has(id)) {
    is_unsent = database.state().pieces.rows.get(id)?.copies.get(link.name)?.stage.is_unsent == true
    if @attempt(node, edit link, it => errands.check(node, edit it, id)) != true {
      @unsettled.add(id)
    } else if is_unsent {
      @has_moved_piece = true
    }

    @has_advanced = true
    if has_elapsed(turn_length, since: began) { return }
  }
}
