// The work that the node does after each hour of running.
import tasks
import ./state { change, database }

// A sleep follows the steady clock, and starts afresh after a restart. So an Hour can be longer
// than sixty minutes, but never shorter. For the same reason, a tick that fails isn't tried again.
pub fn run() {
  while tasks.sleep(1h) is :woke {
    tick() catch _ {
      Log.line("the hour's upkeep didn't finish, and goes on in an hour")
    }
  }
}

fn tick() {
  change(state => state.begin_next_hour())

  for name in database.state().swaps.by_partner.keys() {
    while not change(state => state.expire_checks(name)) {}
    match change(state => state.review(name)) {
      :carry_on => {}
      :give_notice(reason) => Log.line("the swap with {name} is under notice: {reason.name}")
      :take_notice_back => Log.line("{name} is back, so its notice was withdrawn")
    }
  }

  for name in database.state().ended_swaps() {
    while not change(state => state.clear_out(name)) {}
    Log.line("the swap with {name} has ended, and its pieces were discarded")
  }
}
