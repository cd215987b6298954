// How well each of the owner's pieces is protected.
import ./copies { RemoteCopy }
import ./coverage { Coverage, count_away }
import ./pieces { Piece, Pieces }
import ./swaps { Swaps }
import ./units { Location, Name, PieceId, Time }

pub type Level = unprotected | weak | protected

pub data Protection { level: Level, coverage: Coverage }

pub fn of(piece: Piece, swaps: Swaps, now: Time, home: Location) -> Protection {
  // **Rule 3.** The copies that count are just those that passed their latest check.
  claim result.coverage.copies
    == piece.copies.count((name, remote) => is_good(remote, swaps, name, now))

  // Only those copies' locations count, and nothing else decides the level.
  claim result.coverage.locations == count_away(good_locations(piece, swaps, now), home)
  claim result.level == level_of(piece, swaps, now, home)

  // The harm: failed copies never make a piece look safe.
  spec not_failed = piece.copies.count((_, remote) => remote.verdict is not :failed(_))

  claim result.coverage.locations <= result.coverage.copies <= not_failed
  claim if result.level is :protected { not_failed >= 3 }
  claim if not_failed == 0 { result.level is :unprotected }

  // **Rule 3.** Nor do passes that are five days old by the clock, whatever the count says.
  claim result.coverage.copies <= piece.copies.count(
    (_, remote) => remote.verdict is :passed(pass) and now.date - pass.date < 120h
  )

  // A protected piece survives a fire at home together with one in any other town.
  claim if result.level is :protected {
    every town: Location { has_passed_outside(piece, swaps, home, town) }
  }

  coverage = Coverage.of(holders_of(piece, swaps, now), home)
  level: Level = if coverage.is_enough() {
    :protected
  } else if coverage.copies > 0 {
    :weak
  } else {
    :unprotected
  }

  Protection { level, coverage }
}

fn holders_of(piece: Piece, swaps: Swaps, now: Time) -> List<Location> {
  claim result == good_locations(piece, swaps, now)
  claim result.size == piece.copies.count((name, remote) => is_good(remote, swaps, name, now))
  claim every location in result { has_passed_in(piece, swaps, location) }

  var holders = List<Location>()
  for name, remote in piece.copies {
    if remote.counts(now)
        and swaps.by_partner.get(name) is some(swap)
        and not swap.has_ended(now.hour) {
      holders.push(swap.location)
    }
  }

  holders
}

// It passed within the last five days by both the count and the clock, no answer since is in doubt,
// and the partner still has to keep it.
spec fn is_good(remote: RemoteCopy, swaps: Swaps, name: Name, now: Time) -> Bool {
  remote.verdict is :passed(pass)
    and now.hour - pass.hour < 120
    and now.date - pass.date < 120h
    and remote.next_check.doubted is none
    and swaps.by_partner.get(name) is some(swap)
    and not swap.has_ended(now.hour)
}

// The location of each good copy.
spec fn good_locations(piece: Piece, swaps: Swaps, now: Time) -> [Location] {
  piece.copies.entry_list().flat_map(held => {
    if swaps.by_partner.get(held.key) is some(swap) and is_good(held.value, swaps, held.key, now) {
      [swap.location]
    } else {
      []
    }
  })
}

spec fn level_of(piece: Piece, swaps: Swaps, now: Time, home: Location) -> Level {
  locations = good_locations(piece, swaps, now)
  if locations.size == 0 { return :unprotected }
  if locations.size >= 3 and count_away(locations, home) >= 2 { :protected } else { :weak }
}

spec fn has_passed_in(piece: Piece, swaps: Swaps, location: Location) -> Bool {
  any name, remote in piece.copies {
    remote.verdict is :passed(_) and swaps.by_partner.get(name)?.location == location
  }
}

spec fn has_passed_outside(piece: Piece, swaps: Swaps, home: Location, town: Location) -> Bool {
  any location: Location {
    location != home and location != town and has_passed_in(piece, swaps, location)
  }
}

// How many pieces there are at each level.
pub data Summary { protected: Size = 0, weak: Size = 0, unprotected: Size = 0 }

pub fn summarize(pieces: Pieces, swaps: Swaps, now: Time, home: Location) -> Summary {
  // A report with no weak or unprotected pieces means that there are none.
  claim every id: PieceId {
    if pieces.rows.row(id) is some(piece) { has_any_at(result, level_of(piece, swaps, now, home)) }
  }

  var summary = Summary {}
  for row in pieces.rows.all() {
    invariant every id: PieceId {
      if pieces.rows.row(id) is some(piece) and not _rest.rows_left().has(id) {
        has_any_at(summary, level_of(piece, swaps, now, home))
      }
    }

    match of(row.value(), swaps, now, home).level {
      :protected => summary.protected += 1
      :weak => summary.weak += 1
      :unprotected => summary.unprotected += 1
    }
  }

  summary
}

spec fn has_any_at(summary: Summary, level: Level) -> Bool {
  match level {
    :protected => summary.protected > 0
    :weak => summary.weak > 0
    :unprotected => summary.unprotected > 0
  }
}
