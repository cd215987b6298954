// Records a poll, whichever side of the swap made it.
import server/slots
import ./refusal { Refusal }
import ./state { Change, change }
import ./units { Name }

// `finish` runs in the same change, which may look through all of the owner's pieces while other
// changes wait. So a member's polls go one at a time, however many connections it has.
pub fn record<T: Copy + Owned>(name: Name, finish: Change<T>) -> T {
  slots.run_when_free("polls of {name}", () => 1, 1m, () => {
    (has_resumed, outcome) = change(state => {
      was_stopped = state.mark_seen(name)
      state.open_due_checks(name, Clock.now())
      state.take_up_kept(name)
      (was_stopped, finish(edit state))
    })

    if has_resumed {
      Log.line("{name} has polled, so hours are being counted again")
    }

    outcome
  }) else fail Refusal.busy
}
