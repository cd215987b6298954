// The stored data, and the rules that every change to it has to follow.
import clock
import error
import server/rules
import server/saved_state
import server/store
import ./attendance { Attendance }
import ./offers
import ./refusal { Refusal }
import ./swaps { Swaps, Terms }
import ./units { Hour, Location, Name, Percent }

pub type State {
  pub readonly hour: Hour = 0,
  pub swaps: Swaps = Swaps(),
  attendance: store.Table<Name, Attendance> = store.Table(),
}

pub State is store.Tables

pub const database = saved_state.Database<State>.new()

pub fn State.new() -> State { State {} }

pub State is saved_state.Stored {
  // This runs after every change, and nothing is saved if a rule is broken.
  fn rules(before: State, after: State, edit tx: saved_state.Tx) {
    tx.guard_rule("time passes an hour at a time", 0 <= after.hour - before.hour <= 1)
  }
}

// Runs `apply` on a draft of the State, and waits until its edits are on disk. If it fails, they're
// discarded.
pub fn change<T: Copy + Owned>(
  apply: pure fn(edit State) -> T fails Refusal allowing clock.Rerunnable,
) -> T {
  database.change(rules.no_caller(), (state, _) => apply(edit state)) catch error.Error(failure) {
    Log.line("can't save a change: {failure}")
    fail Refusal.down
  }
}

pub fn State.begin_next_hour(edit self) { @hour += 1 }

// ## Availability

pub fn State.attendance_of(self, name: Name) -> Attendance {
  @attendance.get(name) else Attendance(@hour)
}

pub fn State.availability(self, name: Name) -> Percent { @attendance_of(name).availability(@hour) }

pub fn State.mark_seen(edit self, name: Name) {
  var attendance = @attendance_of(name)
  if attendance.was_seen(@hour, @hour + 1) { return }
  attendance.mark_seen(@hour)
  @attendance.put(name, attendance)
}

// ## Offers

// `home` is where this node is. Only an offer that's accepted changes anything.
pub fn State.propose(
  edit self,
  name: Name,
  location: Location,
  offer: Terms,
  home: Location,
) -> offers.Decision {
  decision = offers.decide(offer, offers.Facts {
    availability: @availability(name),
    is_new_location: location != home and not @swaps.covers(location, except: name),
    room: @swaps.room_for(name),
  })

  if decision is :accept {
    @swaps.agree(name, location, offer)

    // This starts the watch on a partner who has never polled.
    @attendance.put(name, @attendance_of(name))
  }

  decision
}
