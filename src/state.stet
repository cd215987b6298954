// The stored data, and the rules that every change to it has to follow.
import clock
import error
import server/rules
import server/saved_state
import server/store
import ./refusal { Refusal }
import ./swaps { Swaps }

pub type State { pub swaps: Swaps = Swaps() }

pub State is store.Tables

pub const database = saved_state.Database<State>.new()

pub fn State.new() -> State { State {} }

pub State is saved_state.Stored {
  fn rules(_before: State, _after: State, edit _tx: saved_state.Tx) {}
}

// Runs `apply` on a draft of the State, and waits until its edits are on disk. If it fails, they're
// discarded.
pub fn change<T: Copy + Owned>(
  apply: pure fn(edit State) -> T fails Refusal allowing clock.Rerunnable,
) -> T {
  database.change(rules.no_caller(), (state, _) => apply(edit state)) catch error.Error(failure) {
    Log.line("can't save a change: {failure}")
    fail Refusal.down
  }
}
