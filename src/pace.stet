// Keeps a call's polls and checks on time, however long its transfers take.
import ./duties
import ./errands
import ./headway { Headway }
import ./link { Job, Link }
import ./node { Node }
import ./notices
import ./polls
import ./refusal { Refusal }
import ./requests { Poll }
import ./state { State, database }
import ./timers { Timer }
import ./units { PieceId }

// How often a partner has to poll.
pub const poll_interval = 30m

pub type Pace { next_poll: Timer, next_catch_up: Timer }

pub fn Pace.new() -> Pace {
  Pace { next_poll: Timer(poll_interval), next_catch_up: Timer(poll_interval) }
}

// Polls, and passes on any notice. That starts the other node's grace period, and it takes another
// poll to learn how long that is.
pub fn Pace.poll(edit self, node: Node, edit link: Link) -> Poll {
  poll = @poll_once(node, edit link)
  has_acknowledged = poll.standing is :notice
    and link.unless_refused(it => requests.acknowledge(edit it)) is not none
  has_left = link.unless_refused(it => notices.send_own(edit it, poll.standing)) == true
  if has_acknowledged or has_left { @poll_once(node, edit link) } else { poll }
}

fn Pace.poll_once(edit self, node: Node, edit link: Link) -> Poll {
  // **Rule 5.** Only a poll that was answered counts.
  claim before State.mark_seen(_, seen) { seen == old link.name and requests.poll returned _ }

  name = copy link.name
  if not database.state().swaps.is_offered(name) { fail Refusal.no_swap }

  @next_poll.restart()
  poll = requests.poll(edit link)
  polls.record(name, state => {
    notices.follow(edit state.swaps, name, poll.standing, state.hour)
    if poll.standing is :active { state.place_pieces(name, node.home) }
    if poll.standing is :no_swap { state.swaps.note_no_swap(name, state.hour) }
  })

  if poll.standing is :no_swap {
    errands.lose_all_copies(name)
    link.report("it knows no swap, so send OFFER again")
  }

  poll
}

// **Rule 17.** Call this before each job of a round. Twice an hour, it answers and asks every open
// check that needs no transfer, once each.
pub fn Pace.catch_up(edit self, node: Node, edit link: Link, edit headway: Headway) {
  if not @next_catch_up.is_due() { return }

  var answered = Set<PieceId>(), asked = Set<PieceId>()
  loop {
    poll = @poll(node, edit link)
    if poll.standing is :no_swap { break }

    tried = answered.size + asked.size
    for task in poll.tasks {
      :check(id, spot) = task else continue
      if duties.can_answer(link.name, headway, id) and answered.add(id) {
        @try_check(node, edit link, it => duties.answer(node, edit it, edit headway, id, spot))
      }
    }

    askable = errands.open_checks(
      link.name,
      (id, remote) => not remote.stage.is_unsent and not asked.has(id),
    )
    for id in askable {
      asked.add(id)
      @try_check(node, edit link, it => { _ = errands.check(node, edit it, id) })
    }

    if answered.size + asked.size == tried { break }
  }

  errands.excuse_unsent(link.name)
  @next_catch_up.restart()
}

// A page of checks can itself take longer than a partner may go without polling.
fn Pace.try_check(edit self, node: Node, edit link: Link, check: Job<()>) {
  if @next_poll.is_due() { _ = @poll(node, edit link) }
  _ = link.unless_refused(check)
}
