// The work that the node does after each hour of running.
import tasks
import ./state { State, change, database }
import ./units { Name }

// A sleep follows the steady clock, and starts afresh after a restart. So an Hour can be longer
// than sixty minutes, but never shorter. For the same reason, a tick that fails isn't tried again.
pub fn run() {
  // **Rule 2.** Each hour that's counted follows a whole hour's sleep of its own.
  claim before tick() {
    last has_slept(time) returned true and time >= 1h and tick.calls.size < has_slept.calls.size
  }

  claim never uses State.begin_next_hour except [tick]

  if not database.state().is_counting_hours() { report_stop() }
  while has_slept(1h) {
    tick() catch _ {
      Log.line("the hour's upkeep didn't finish, and goes on in an hour")
    }
  }
}

fn has_slept(time: Duration) -> Bool { tasks.sleep(time) is :woke }

fn count_hour() {
  has_stopped = change(state => state.begin_next_hour())
  if has_stopped { report_stop() }
}

fn report_stop() {
  Log.line("nobody has polled for a day, so hours aren't being counted")
}

fn tick() {
  claim count_hour.calls.size <= 1
  claim never uses State.begin_next_hour except [count_hour]

  // A partner is reviewed only once all of its overdue checks have been failed.
  claim before review(name) { last expire_some_checks(name) returned true }

  count_hour()

  for name in database.state().swaps.by_partner.keys() {
    while not expire_some_checks(name) {}
    review(name)
  }

  for name in database.state().ended_swaps() {
    while not change(state => state.clear_out(name)) {}
    Log.line("the swap with {name} has ended, and its pieces were discarded")
  }
}

// Returns true if none are left.
fn expire_some_checks(name: Name) -> Bool { change(state => state.expire_checks(name)) }

fn review(name: Name) {
  match change(state => state.review(name)) {
    :carry_on => {}
    :give_notice(reason) => Log.line("the swap with {name} is under notice: {reason.name}")
    :take_notice_back => Log.line("{name} is back, so its notice was withdrawn")
  }
}
