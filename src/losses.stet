// A partner's latest loss of pieces, and how fast it's getting them back. The node learns of each
// lost copy only at its check, so one dead disk can take weeks to come to light.
import server/store
import ./copies { RemoteCopy }
import ./swaps { Swap }
import ./units { Hour }

// **Rule 7.** The slowest recovery that earns no more strikes.
const pace_pieces = 100
const pace_hours = 72

pub type Loss {
  pub readonly number: Size = 0,  // how many losses the swap has had
  found_at: Hour = 0,
  regained: List<Hour> = [],  // when the latest pieces went back, oldest first
}

pub Loss is store.Row

pub fn Loss.new() -> Loss { Loss {} }

pub fn Loss.next(self, now: Hour) -> Loss { Loss { number: @number + 1, found_at: now } }

// Whether this copy has neither been sent nor passed since the loss was found.
pub fn Loss.may_include(self, remote: RemoteCopy) -> Bool { remote.losses_outlived < @number }

// The same, but a copy that has been sent again is included until it passes.
pub fn Loss.still_affects(self, remote: RemoteCopy) -> Bool {
  @may_include(remote) or remote.stage is not :held
}

pub fn Loss.regain(edit self, now: Hour) {
  @regained.push(now)
  if @regained.size > pace_pieces { @regained.remove_range(0, 1) }
}

// Whether the loss has had its strike or a pardon, and the partner is keeping the pace.
pub fn Loss.is_excused(self, swap: Swap, now: Hour) -> Bool {
  is_paid_for = swap.began >= @found_at or swap.strikes.any(hour => hour >= @found_at)
  is_paid_for and @regained.count(hour => now - hour <= pace_hours) >= pace_pieces
}
