// Chooses which of the owner's pieces to entrust to a partner.
import ./coverage { Coverage, wanted_copies, wanted_locations }
import ./pieces { Piece, Pieces }
import ./swaps { Swap, Swaps }
import ./units { Location, Name, PieceId, bytes_in, footprint, max_pieces, page_size }

// Returns up to a page of pieces that fit in what the partner gives, with the least covered first.
pub fn choose(pieces: Pieces, swaps: Swaps, name: Name, home: Location) -> List<PieceId> {
  swap = swaps.get(name)
  var room = room_at(pieces, swap, name) - room_held_back(pieces, swap, name)
  if swap.notice is not none or room <= 0 { return [] }

  var by_copies = List.filled(wanted_copies + 1, List<(PieceId, Size)>())
  for row in pieces.rows.all() {
    piece = row.value()
    if piece.is_wanted or piece.copies.has(name) or footprint(piece.size) > room { continue }

    holders = expected_holders(piece, swaps)
    edit candidates = by_copies[min(holders.size, wanted_copies)]
    if candidates.size < page_size and would_help(holders, swap.location, home) {
      candidates.push((row.key(), footprint(piece.size)))
    }

    if by_copies[0].size == page_size { break }
  }

  var chosen = List<PieceId>()
  for candidates in by_copies {
    for (id, size) in candidates {
      if size > room or chosen.size == page_size { continue }
      chosen.push(id)
      room -= size
    }
  }

  chosen
}

fn room_at(pieces: Pieces, swap: Swap, name: Name) -> Int {
  bytes_in(swap.terms.gives) - pieces.bytes_entrusted_to(name)
}

// The room of older pieces that couldn't be restored. A node that calls needn't go by that, which
// may be out of date, since it's told ERR quota.
fn room_held_back(pieces: Pieces, swap: Swap, name: Name) -> Size {
  if swap.is_offered { 0 } else { pieces.restored_from(name).left_behind }
}

// The locations of the copies that can be expected to last. One that's on its way is included, and
// one whose swap is ending isn't, so that it's replaced during the grace period.
fn expected_holders(piece: Piece, swaps: Swaps) -> List<Location> {
  piece.copies.filter_map((name, remote) => {
    swap = try swaps.by_partner.get(name)
    if remote.verdict is :failed(_) or swap.notice is not none { none } else { swap.location }
  })
}

fn would_help(holders: [Location], location: Location, home: Location) -> Bool {
  coverage = Coverage.of(holders, home)
  is_new_location = location != home and not holders.has(location)
  coverage.copies < wanted_copies or (coverage.locations < wanted_locations and is_new_location)
}

// ## Pieces that a partner's node has kept

// Returns up to a page of them that fit in what the partner gives.
pub fn choose_kept(pieces: Pieces, swap: Swap, name: Name) -> List<PieceId> {
  kept_within(pieces, name, room_at(pieces, swap, name), page_size).map(((id, _)) => id)
}

fn kept_within(pieces: Pieces, name: Name, room: Int, limit: Size) -> List<(PieceId, Size)> {
  var chosen = List<(PieceId, Size)>(), left = room
  for row in pieces.rows.all_with_key(it => it.kept, name) {
    if chosen.size == limit or left <= 0 { break }
    size = footprint(row.value().size)
    if size > left { continue }
    chosen.push((row.key(), size))
    left -= size
  }

  chosen
}

// The copies that have to give way, since older pieces turn out to be using their room.
pub fn crowded_out(pieces: Pieces, swap: Swap, name: Name) -> List<PieceId> {
  claim every id in result { is_untaken(pieces, id, name) }

  room = room_at(pieces, swap, name)
  held_back = room_held_back(pieces, swap, name)
  if pieces.bytes_kept_by(name) + held_back <= room { return [] }

  untaken = untaken_copies(pieces, name)
  kept = kept_within(pieces, name, room + untaken.sum(((_, size)) => size), max_pieces)
  var chosen = List<PieceId>(), lacking = kept.sum(((_, size)) => size) + held_back - room
  for (id, size) in untaken {
    if lacking <= 0 { break }
    chosen.push(id)
    lacking -= size
  }

  chosen
}

// Those that were collected come last, since the partner may be about to answer for them.
fn untaken_copies(pieces: Pieces, name: Name) -> List<(PieceId, Size)> {
  claim every (id, _) in result { is_untaken(pieces, id, name) }

  var assigned = List<(PieceId, Size)>(), collected = List<(PieceId, Size)>()
  for row in pieces.rows.all_with_key(it => it.usage, name) {
    piece = row.value()
    remote = piece.copies.get(name) else panic("it's indexed by its copies")
    if remote.stage.is_taken { continue }
    edit group = if remote.stage.is_unsent { assigned } else { collected }
    group.push((row.key(), footprint(piece.size)))
  }

  assigned + collected
}

spec fn is_untaken(pieces: Pieces, id: PieceId, name: Name) -> Bool {
  pieces.rows.row(id)?.copies.get(name) is some(remote) and remote.stage is :assigned | :collected
}
