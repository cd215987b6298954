// The owner's pieces. The node keeps its own copy of each, to hand out and to judge answers by.
// The parts have what's known of them at other members' nodes.
part pieces/entrusted, pieces/released, pieces/kept

import server/store
import ./copies { Answer, RemoteCopy }
import ./refusal { Refusal }
import ./units { FileId, Hour, Name, PieceId, PieceSize, footprint, max_pieces, page_size }

pub data Piece {
  size: PieceSize,
  file: FileId?,
  copies: Map<Name, RemoteCopy> = Map(),
  is_wanted: Bool = false,   // The file is damaged or absent, so checks wait until it's returned.
  kept_by: List<Name> = [],  // Their nodes turned out to have it, and it isn't yet a copy there.
}

pub data PieceIndexes {
  file: store.Index<FileId>,
  wanted: store.Index<PieceId>,
  usage: store.Index<Name>,
  checks: store.Index<(Name, Hour)>,    // by partner, and by when the next check opens
  passes: store.Index<(Name, Moment)>,  // by partner, and by the date of the pass
  kept: store.Index<Name>,
}

pub PieceIndexes is store.Indexes<PieceId, Piece> {
  fn add_keys(edit self, id: PieceId, piece: Piece) {
    if piece.file is some(file) { @file.add_unique(file) }
    if piece.is_wanted { @wanted.add(id) }
    for name in piece.kept_by { @kept.add_amount(name, footprint(piece.size)) }
    for name, remote in piece.copies {
      @usage.add_amount(name, footprint(piece.size))
      if piece.is_wanted { continue }
      @checks.add((name, remote.next_check.opens))
      if remote.verdict is :passed(pass) { @passes.add((name, pass.date)) }
    }
  }
}

pub type Pieces {
  pub readonly rows: store.Table<PieceId, Piece, store.InMemory, PieceIndexes> = store.Table(),
  releases: store.Table<(Name, PieceId), Release> = store.Table(),
  restores: store.Table<Name, Restored> = store.Table(),
}

pub Pieces is store.Tables

pub fn Pieces.new() -> Pieces { Pieces {} }

pub fn Pieces.get(self, id: PieceId) -> Piece { @rows.get(id) else fail Refusal.missing }

pub fn Pieces.page(self, after: PieceId?) -> List<(PieceId, Piece)> {
  rows = @rows.all().limit(page_size)
  if after is some(id) { rows.after(id).to_list() } else { rows.to_list() }
}

// Returns the file that held this piece before, if any.
pub fn Pieces.put(edit self, id: PieceId, size: PieceSize, file: FileId, now: Hour) -> FileId? {
  @check_room(id)
  earlier = @rows.get(id) else Piece { size, file: none }
  var copies = copy earlier.copies
  if earlier.is_wanted {
    for _, edit remote in copies { remote.restart_check(now) }
  }

  @rows.put(id, Piece { size, file, copies, kept_by: earlier.kept_by })
  earlier.file
}

fn Pieces.check_room(self, id: PieceId) {
  if not @rows.has(id) and @rows.size() >= max_pieces { fail Refusal.quota }
}

// Returns the file that held it, if any.
pub fn Pieces.forget(edit self, id: PieceId) -> FileId? {
  piece = @get(id)
  @rows.remove(id)
  for name in piece.copies.keys() + piece.kept_by { @releases.put((name, id), Release {}) }
  piece.file
}

// Removes up to `limit` of the records about a former partner. Returns true if none are left.
pub fn Pieces.forget_partner(edit self, name: Name, limit: Size) -> Bool {
  for id in @rows.all_with_key(it => it.usage, name).limit(limit).keys() {
    invariant @adds_no_pass(old self)

    @drop_copy(id, name)
  }

  for id in @rows.all_with_key(it => it.kept, name).limit(limit).keys() {
    invariant @adds_no_pass(old self)

    _ = @rows.update(id, piece => piece.kept_by.retain(keeper => keeper != name))
  }

  @restores.remove(name)
  _ = @releases.remove_range(:under(name), limit)
  @bytes_entrusted_to(name) == 0
    and @rows.count_by(it => it.kept, name) == 0
    and @releases.count_under(name) == 0
}

// ## Getting pieces back

// Asks for a piece that this node doesn't know, as after the loss of its disk.
pub fn Pieces.recall(edit self, id: PieceId, size: PieceSize) {
  @check_room(id)
  if not @rows.has(id) { @rows.put(id, Piece { size, file: none, is_wanted: true }) }
}

// The file is kept until the piece is returned, since the fault may pass.
pub fn Pieces.mark_damaged(edit self, id: PieceId, file: FileId) {
  var piece = @get(id)
  if piece.file != file { fail Refusal.busy }  // Another request has just replaced it.
  piece.is_wanted = true
  for _, edit remote in piece.copies { remote.drop_doubt() }
  @rows.put(id, piece)
}

pub fn Pieces.check_wanted(self, id: PieceId) {
  if not @get(id).is_wanted { fail Refusal.missing }
}

pub fn Pieces.wanted_count(self) -> Size { @rows.all_by(it => it.wanted).count() }

pub fn Pieces.all_wanted(self) -> List<PieceId> { @rows.all_by(it => it.wanted).keys() }

pub fn Pieces.wanted_page(self, after: PieceId?) -> List<PieceId> {
  rows = @rows.all_by(it => it.wanted).limit(page_size)
  if after is some(id) { rows.after(id).keys() } else { rows.keys() }
}

// Whether the node has a copy of its own, as far as it knows.
pub fn Pieces.is_here(self, id: PieceId) -> Bool { @rows.get(id)?.is_wanted == false }
