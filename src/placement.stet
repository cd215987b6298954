// Chooses which of the owner's pieces to entrust to a partner.
import ./coverage { Coverage, wanted_copies, wanted_locations }
import ./pieces { Piece, Pieces }
import ./swaps { Swaps }
import ./units { Location, Name, PieceId, bytes_in, footprint, page_size }

// Returns up to a page of pieces that fit in what the partner gives, with the least covered first.
pub fn choose(pieces: Pieces, swaps: Swaps, name: Name, home: Location) -> List<PieceId> {
  swap = swaps.get(name)
  var room = bytes_in(swap.terms.gives) - pieces.bytes_entrusted_to(name)
  if swap.notice is not none or room <= 0 { return [] }

  kept = choose_kept(pieces, name, room)
  if not kept.is_empty() { return kept }

  var by_copies = List.filled(wanted_copies + 1, List<(PieceId, Size)>())
  for row in pieces.rows.all() {
    piece = row.value()
    if piece.is_wanted or piece.copies.has(name) or footprint(piece.size) > room { continue }

    holders = expected_holders(piece, swaps)
    edit candidates = by_copies[min(holders.size, wanted_copies)]
    if candidates.size < page_size and would_help(holders, swap.location, home) {
      candidates.push((row.key(), footprint(piece.size)))
    }

    if by_copies[0].size == page_size { break }
  }

  var chosen = List<PieceId>()
  for candidates in by_copies {
    for (id, size) in candidates {
      if size > room or chosen.size == page_size { continue }
      chosen.push(id)
      room -= size
    }
  }

  chosen
}

// The pieces that the partner's node has already take up its room, so they come before any other.
fn choose_kept(pieces: Pieces, name: Name, room: Int) -> List<PieceId> {
  var chosen = List<PieceId>(), left = room
  for row in pieces.rows.all_with_key(it => it.kept, name) {
    size = footprint(row.value().size)
    if size > left { continue }
    chosen.push(row.key())
    left -= size
    if chosen.size == page_size { break }
  }

  chosen
}

// The locations of the copies that can be expected to last. One that's on its way is included, and
// one whose swap is ending isn't, so that it's replaced during the grace period.
fn expected_holders(piece: Piece, swaps: Swaps) -> List<Location> {
  piece.copies.filter_map((name, remote) => {
    swap = try swaps.by_partner.get(name)
    if remote.verdict is :failed(_) or swap.notice is not none { none } else { swap.location }
  })
}

fn would_help(holders: [Location], location: Location, home: Location) -> Bool {
  coverage = Coverage.of(holders, home)
  is_new_location = location != home and not holders.has(location)
  coverage.copies < wanted_copies or (coverage.locations < wanted_locations and is_new_location)
}
