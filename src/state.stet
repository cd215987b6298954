// The stored data, and how a change to it is saved. Each part has the changes on one subject.
part state/rules
part state/hours
part state/trading
part state/storage
part state/placing
part state/checking
part state/losing
part state/ending

import clock
import error
import server/rules
import server/saved_state
import server/store
import ./attendance { Attendance }
import ./conduct
import ./copies { Answer, RemoteCopy, hours_between_checks, hours_to_answer }
import ./deposits { Deposit, Deposits }
import ./losses { Loss }
import ./offers
import ./peers { Peer }
import ./pieces { Pieces }
import ./placement
import ./refusal { Refusal }
import ./strikes
import ./swaps { Swaps, Terms }
import ./units {
  FileId, GraceHours, Hour, Location, Name, Percent, PieceId, PieceSize, Time, bytes_in, max_pieces,
  mib_for, page_size,
}

// The most rows that background work edits in one change, since other changes wait for it.
pub const batch_size = 1000

pub type State {
  pub readonly hour: Hour = 0,
  uncounted_hours: Hour = 0,  // those in which the node ran with its count stopped
  pub swaps: Swaps = Swaps(),
  attendance: store.Table<Name, Attendance> = store.Table(),
  pub readonly deposits: Deposits = Deposits(),
  pub pieces: Pieces = Pieces(),
  loose_files: store.Table<FileId, LooseFile> = store.Table(),
  pub peers: store.Table<Name, Peer> = store.Table(),
  losses: store.Table<Name, Loss> = store.Table(),
}

pub State is store.Tables

pub const database = saved_state.Database<State>.new()

pub fn State.new() -> State { State {} }

pub type Change<T: Any> = pure fn(edit State) -> T fails Refusal allowing clock.Rerunnable

// Runs `apply` on a draft of the State, and waits until its edits are on disk. If it fails, they're
// discarded. It may use the store's reserve, so that a full disk doesn't make a partner look
// absent.
pub fn change<T: Copy + Owned>(apply: Change<T>) -> T { save(may_use_reserve: true, apply) }

// Like `change`, for work that should be refused when the disk or the memory is nearly full.
pub fn change_if_room<T: Copy + Owned>(apply: Change<T>) -> T {
  save(may_use_reserve: false, apply)
}

fn save<T: Copy + Owned>(may_use_reserve: Bool, apply: Change<T>) -> T {
  database.change(rules.no_caller(), (state, tx) => {
    if may_use_reserve { tx.allow_when_full() }
    apply(edit state)
  }) catch error.Error(failure) {
    Log.line("can't save a change: {failure}")
    if not failure.had_no_effect() { fail Refusal.down }
    fail if failure.status == 507 { Refusal.full } else { Refusal.busy }
  }
}
