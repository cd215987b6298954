// The owner's pieces. The node keeps its own copy of each, to hand out and to judge answers by.
import server/store
import ./copies { RemoteCopy }
import ./refusal { Refusal }
import ./units { FileId, Hour, Name, PieceId, PieceSize, footprint, max_pieces, page_size }

pub data Piece { size: PieceSize, file: FileId, copies: Map<Name, RemoteCopy> = Map() }

pub data PieceIndexes {
  file: store.Index<FileId>,
  usage: store.Index<Name>,
  checks: store.Index<(Name, Hour)>,  // by partner, and by when the next check opens
}

pub PieceIndexes is store.Indexes<PieceId, Piece> {
  fn add_keys(edit self, _id: PieceId, piece: Piece) {
    @file.add_unique(piece.file)
    for name, remote in piece.copies {
      @usage.add_amount(name, footprint(piece.size))
      @checks.add((name, remote.next_check.opens))
    }
  }
}

// A forgotten piece that a partner has yet to delete. Partners are told each one by name, so that
// a node that has lost its records can never lead them to delete the owner's backups.
data Release {}

pub type Pieces {
  pub readonly rows: store.Table<PieceId, Piece, store.InMemory, PieceIndexes> = store.Table(),
  releases: store.Table<(Name, PieceId), Release> = store.Table(),
}

pub Pieces is store.Tables

pub fn Pieces.new() -> Pieces { Pieces {} }

pub fn Pieces.get(self, id: PieceId) -> Piece { @rows.get(id) else fail Refusal.missing }

pub fn Pieces.page(self, after: PieceId?) -> List<(PieceId, Piece)> {
  rows = @rows.all().limit(page_size)
  if after is some(id) { rows.after(id).to_list() } else { rows.to_list() }
}

// Returns the file that held this piece before, if any.
pub fn Pieces.put(edit self, id: PieceId, size: PieceSize, file: FileId) -> FileId? {
  earlier = @rows.get(id)
  if earlier is none and @rows.size() >= max_pieces { fail Refusal.quota }
  @rows.put(id, Piece { size, file, copies: earlier?.copies else Map() })
  earlier?.file
}

// Returns the file that held it.
pub fn Pieces.forget(edit self, id: PieceId) -> FileId {
  piece = @get(id)
  @rows.remove(id)
  for name, _ in piece.copies { @releases.put((name, id), Release {}) }
  piece.file
}

// ## Copies

pub fn Pieces.bytes_entrusted_to(self, name: Name) -> Size { @rows.sum_by(it => it.usage, name) }

pub fn Pieces.copy_at(self, id: PieceId, name: Name) -> RemoteCopy {
  @get(id).copies.get(name) else fail Refusal.missing
}

pub fn Pieces.entrust(edit self, id: PieceId, name: Name, now: Hour) {
  var piece = @get(id)
  piece.copies[name] = RemoteCopy(now)
  @rows.put(id, piece)
  @releases.remove((name, id))
}

pub fn Pieces.update_copy<T: Owned>(
  edit self,
  id: PieceId,
  name: Name,
  update: fn(edit RemoteCopy) -> T fails Refusal,
) -> T {
  var piece = @get(id)
  edit remote = piece.copies.get(name) else fail Refusal.missing
  outcome = update(edit remote)
  @rows.put(id, piece)
  outcome
}

// The pieces whose check with this partner had opened by that hour, oldest first.
pub fn Pieces.checks_open_by(self, name: Name, hour: Hour, limit: Size) -> List<PieceId> {
  @rows.all_by(it => it.checks).under(name).through((name, hour)).limit(limit).keys()
}

pub fn Pieces.releases_for(self, name: Name) -> List<PieceId> {
  @releases.all().under(name).limit(page_size).keys().map(key => key.1)
}

pub fn Pieces.confirm_release(edit self, name: Name, id: PieceId) { @releases.remove((name, id)) }

// Removes up to `limit` of the records about a former partner. Returns true if none are left.
pub fn Pieces.forget_partner(edit self, name: Name, limit: Size) -> Bool {
  for id in @rows.all_with_key(it => it.usage, name).limit(limit).keys() {
    _ = @rows.update(id, piece => piece.copies.retain((holder, _) => holder != name))
  }

  _ = @releases.remove_range(:under(name), limit)
  @bytes_entrusted_to(name) == 0 and @releases.count_under(name) == 0
}
