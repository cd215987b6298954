// A partner's latest loss of pieces, and how fast it's getting them back. The node learns of each
// lost copy only at its check, so it can't tell which copies a loss includes.
import server/store
import ./copies { RemoteCopy }
import ./units { Hour }

// The slowest recovery that keeps the pace.
const pace_pieces = 100
const pace_hours = 72

pub type Loss {
  pub readonly number: Size = 0,  // how many losses the swap has had
  pub readonly found_at: Hour = 0,
  regained: List<Hour> = [],  // when the latest pieces went back, oldest first
}

pub Loss is store.Row

pub fn Loss.new() -> Loss { Loss {} }

pub fn Loss.next(self, now: Hour) -> Loss { Loss { number: @number + 1, found_at: now } }

// Whether this copy has neither been sent nor passed since the loss was found.
pub fn Loss.may_include(self, remote: RemoteCopy) -> Bool { remote.losses_outlived < @number }

pub fn Loss.regain(edit self, now: Hour) {
  @regained.push(now)
  if @regained.size > pace_pieces { @regained.remove_range(0, 1) }
}

pub fn Loss.keeps_pace(self, now: Hour) -> Bool {
  @regained.count(hour => now - hour <= pace_hours) >= pace_pieces
}
