// How well each of the owner's pieces is protected.
import ./copies { RemoteCopy }
import ./coverage { Coverage }
import ./pieces { Piece, Pieces }
import ./swaps { Swaps }
import ./units { Hour, Location, Name }

pub type Level = unprotected | weak | protected

pub data Protection { level: Level, coverage: Coverage }

pub fn of(piece: Piece, swaps: Swaps, now: Hour, home: Location) -> Protection {
  // **Rule 3.** The copies that count are just those that passed their latest check.
  claim result.coverage.copies
    == piece.copies.count((name, remote) => is_good(remote, swaps, name, now))

  // The harm: failed copies never make a piece look safe.
  spec not_failed = piece.copies.count((_, remote) => remote.verdict is not :failed(_))

  claim result.coverage.locations <= result.coverage.copies <= not_failed
  claim if result.level is :protected { not_failed >= 3 }
  claim if not_failed == 0 { result.level is :unprotected }

  var holders = List<Location>()
  for name, remote in piece.copies {
    if remote.counts(now) and swaps.by_partner.get(name) is some(swap) and not swap.has_ended(now) {
      holders.push(swap.location)
    }
  }

  coverage = Coverage.of(holders, home)
  level: Level = if coverage.is_enough() {
    :protected
  } else if coverage.copies > 0 {
    :weak
  } else {
    :unprotected
  }

  Protection { level, coverage }
}

// It passed within the last five days, no answer since is in doubt, and the partner still has to
// keep it.
spec fn is_good(remote: RemoteCopy, swaps: Swaps, name: Name, now: Hour) -> Bool {
  remote.verdict is :passed(hour)
    and now - hour < 120
    and remote.next_check.doubted is none
    and swaps.by_partner.get(name) is some(swap)
    and not swap.has_ended(now)
}

// How many pieces there are at each level.
pub data Summary { protected: Size = 0, weak: Size = 0, unprotected: Size = 0 }

pub fn summarize(pieces: Pieces, swaps: Swaps, now: Hour, home: Location) -> Summary {
  var summary = Summary {}
  for row in pieces.rows.all() {
    match of(row.value(), swaps, now, home).level {
      :protected => summary.protected += 1
      :weak => summary.weak += 1
      :unprotected => summary.unprotected += 1
    }
  }

  summary
}
