// The owner's pieces. The node keeps its own copy of each, to hand out and to judge answers by.
import server/store
import ./copies { Answer, RemoteCopy }
import ./refusal { Refusal }
import ./units { FileId, Hour, Name, PieceId, PieceSize, footprint, max_pieces, page_size }

pub data Piece {
  size: PieceSize,
  file: FileId?,
  copies: Map<Name, RemoteCopy> = Map(),
  is_wanted: Bool = false,   // The file is damaged or absent, so checks wait until it's returned.
  kept_by: List<Name> = [],  // Their nodes turned out to have it, and it isn't yet a copy there.
}

pub data PieceIndexes {
  file: store.Index<FileId>,
  wanted: store.Index<PieceId>,
  usage: store.Index<Name>,
  checks: store.Index<(Name, Hour)>,    // by partner, and by when the next check opens
  passes: store.Index<(Name, Moment)>,  // by partner, and by the date of the pass
  kept: store.Index<Name>,
}

pub PieceIndexes is store.Indexes<PieceId, Piece> {
  fn add_keys(edit self, id: PieceId, piece: Piece) {
    if piece.file is some(file) { @file.add_unique(file) }
    if piece.is_wanted { @wanted.add(id) }
    for name in piece.kept_by { @kept.add_amount(name, footprint(piece.size)) }
    for name, remote in piece.copies {
      @usage.add_amount(name, footprint(piece.size))
      if piece.is_wanted { continue }
      @checks.add((name, remote.next_check.opens))
      if remote.verdict is :passed(pass) { @passes.add((name, pass.date)) }
    }
  }
}

// A forgotten piece that a partner has yet to delete. Partners are told each one by name, so that
// a node that has lost its records can never lead them to delete the owner's backups.
data Release {}

// What RESTORE has shown of the room that older pieces take at a member's node. If that member
// makes the calls, this node has no other way to learn that it's short of room.
pub data Restored {
  left_behind: Size = 0,  // the room of those that the latest one listed and didn't get
  found_at: Hour = 0,     // when one last listed a piece that wasn't known to be there
}

pub type Pieces {
  pub readonly rows: store.Table<PieceId, Piece, store.InMemory, PieceIndexes> = store.Table(),
  releases: store.Table<(Name, PieceId), Release> = store.Table(),
  restores: store.Table<Name, Restored> = store.Table(),
}

pub Pieces is store.Tables

pub fn Pieces.new() -> Pieces { Pieces {} }

pub fn Pieces.get(self, id: PieceId) -> Piece { @rows.get(id) else fail Refusal.missing }

pub fn Pieces.page(self, after: PieceId?) -> List<(PieceId, Piece)> {
  rows = @rows.all().limit(page_size)
  if after is some(id) { rows.after(id).to_list() } else { rows.to_list() }
}

// Returns the file that held this piece before, if any.
pub fn Pieces.put(edit self, id: PieceId, size: PieceSize, file: FileId, now: Hour) -> FileId? {
  @check_room(id)
  earlier = @rows.get(id) else Piece { size, file: none }
  var copies = copy earlier.copies
  if earlier.is_wanted {
    for _, edit remote in copies { remote.restart_check(now) }
  }

  @rows.put(id, Piece { size, file, copies, kept_by: earlier.kept_by })
  earlier.file
}

fn Pieces.check_room(self, id: PieceId) {
  if not @rows.has(id) and @rows.size() >= max_pieces { fail Refusal.quota }
}

// Returns the file that held it, if any.
pub fn Pieces.forget(edit self, id: PieceId) -> FileId? {
  piece = @get(id)
  @rows.remove(id)
  for name in piece.copies.keys() + piece.kept_by { @releases.put((name, id), Release {}) }
  piece.file
}

// ## Getting pieces back

// Asks for a piece that this node doesn't know, as after the loss of its disk.
pub fn Pieces.recall(edit self, id: PieceId, size: PieceSize) {
  @check_room(id)
  if not @rows.has(id) { @rows.put(id, Piece { size, file: none, is_wanted: true }) }
}

// The file is kept until the piece is returned, since the fault may pass.
pub fn Pieces.mark_damaged(edit self, id: PieceId, file: FileId) {
  var piece = @get(id)
  if piece.file != file { fail Refusal.busy }  // Another request has just replaced it.
  piece.is_wanted = true
  for _, edit remote in piece.copies { remote.drop_doubt() }
  @rows.put(id, piece)
}

pub fn Pieces.check_wanted(self, id: PieceId) {
  if not @get(id).is_wanted { fail Refusal.missing }
}

pub fn Pieces.wanted_count(self) -> Size { @rows.all_by(it => it.wanted).count() }

pub fn Pieces.wanted_page(self, after: PieceId?) -> List<PieceId> {
  rows = @rows.all_by(it => it.wanted).limit(page_size)
  if after is some(id) { rows.after(id).keys() } else { rows.keys() }
}

// Whether the node has a copy of its own, as far as it knows.
pub fn Pieces.is_here(self, id: PieceId) -> Bool { @rows.get(id)?.is_wanted == false }

// Whether the owner forgot it, and one of these members has yet to delete it.
pub fn Pieces.is_forgotten(self, id: PieceId, members: [Name]) -> Bool {
  not @rows.has(id) and members.any(name => @releases.has((name, id)))
}

// Records that a member's node has this piece, so that it needn't be sent there.
pub fn Pieces.note_kept(edit self, id: PieceId, name: Name, now: Hour) {
  var piece = @rows.get(id) else return
  if edit piece.copies.get(name) is some(remote) {
    if remote.is_taken() { return }
    remote.mark_taken(now)
  } else {
    if piece.is_wanted or piece.kept_by.has(name) { return }
    piece.kept_by.push(name)
  }

  @rows.put(id, piece)
  @releases.remove((name, id))
}

pub fn Pieces.note_all_kept(edit self, ids: [PieceId], name: Name, now: Hour) {
  for id in ids {
    invariant @adds_no_pass(old self)

    @note_kept(id, name, now)
  }
}

// Whether the records allow for that member's having this piece.
pub fn Pieces.is_known_at(self, id: PieceId, name: Name) -> Bool {
  @releases.has((name, id))
    or (@rows.get(id) is some(piece) and (piece.copies.has(name) or piece.kept_by.has(name)))
}

pub fn Pieces.restored_from(self, name: Name) -> Restored { @restores.get(name) else Restored {} }

pub fn Pieces.note_restore(edit self, name: Name, left_behind: Size, found_any: Bool, now: Hour) {
  found_at = if found_any { now } else { @restored_from(name).found_at }
  @restores.put(name, Restored { left_behind, found_at })
}

pub fn Pieces.all_wanted(self) -> List<PieceId> { @rows.all_by(it => it.wanted).keys() }

// ## Copies

pub fn Pieces.bytes_entrusted_to(self, name: Name) -> Size { @rows.sum_by(it => it.usage, name) }

pub fn Pieces.bytes_kept_by(self, name: Name) -> Size { @rows.sum_by(it => it.kept, name) }

pub fn Pieces.copy_at(self, id: PieceId, name: Name) -> RemoteCopy {
  @get(id).copies.get(name) else fail Refusal.missing
}

// Fails unless a check is waiting for this answer. No answer is taken while the node's own copy is
// damaged, since a wrong one couldn't be recorded, and the partner could try again.
pub fn Pieces.check_asked(self, id: PieceId, name: Name, answer: Answer, now: Hour) {
  if not @copy_at(id, name).takes_answer(answer, now) { fail Refusal.no_check }
  if @get(id).is_wanted { fail Refusal.wanted }
}

pub spec fn Pieces.adds_no_pass(self, before: Pieces) -> Bool {
  every id: PieceId {
    if @rows.row(id) is some(piece) {
      every name, remote in piece.copies {
        remote.verdict is not :passed(_)
          or before.rows.row(id)?.copies.get(name)?.verdict == remote.verdict
      }
    }
  }
}

pub fn Pieces.entrust(edit self, id: PieceId, name: Name, now: Hour) {
  var piece = @get(id)
  piece.copies[name] = RemoteCopy(now, is_there: piece.kept_by.has(name))
  piece.kept_by.retain(keeper => keeper != name)
  @rows.put(id, piece)
  @releases.remove((name, id))
}

// Takes a copy off the records, without telling the partner to delete it.
pub fn Pieces.drop_copy(edit self, id: PieceId, name: Name) {
  _ = @rows.update(id, piece => piece.copies.retain((holder, _) => holder != name))
}

pub fn Pieces.update_copy<T: Owned>(
  edit self,
  id: PieceId,
  name: Name,
  update: fn(edit RemoteCopy) -> T fails Refusal,
) -> T {
  var piece = @get(id)
  edit remote = piece.copies.get(name) else fail Refusal.missing
  outcome = update(edit remote)
  @rows.put(id, piece)
  outcome
}

// The pieces whose check with this partner had opened by that hour, oldest first.
pub fn Pieces.checks_open_by(self, name: Name, hour: Hour, limit: Size) -> List<PieceId> {
  @rows.all_by(it => it.checks).under(name).through((name, hour)).limit(limit).keys()
}

// The same, for just the copies that pass the test.
pub fn Pieces.open_checks_where(
  self,
  name: Name,
  hour: Hour,
  limit: Size,
  test: fn(PieceId, RemoteCopy) -> Bool,
) -> List<PieceId> {
  var ids = List<PieceId>()
  for row in @rows.all_by(it => it.checks).under(name).through((name, hour)) {
    if ids.size == limit { break }
    remote = row.value().copies.get(name) else panic("it's indexed by its copies")
    if test(row.key(), remote) { ids.push(row.key()) }
  }

  ids
}

// Whether a partner has to download a piece before it can answer for it.
pub type Download = needless | possible | needed

// A page of open checks, oldest first. **Rule 17.** If they don't all fit, those that wait for a
// download come last, so that they can't hide the ones that can be answered.
pub fn Pieces.page_of_checks(
  self,
  name: Name,
  hour: Hour,
  download_for: fn(RemoteCopy) -> Download,
) -> List<PieceId> {
  oldest = @checks_open_by(name, hour, page_size + 1)
  if oldest.size <= page_size { return oldest }

  var ready = List<PieceId>(), unsure = List<PieceId>(), waiting = List<PieceId>()
  for row in @rows.all_by(it => it.checks).under(name).through((name, hour)) {
    remote = row.value().copies.get(name) else panic("it's indexed by its copies")
    match download_for(remote) {
      :needless => ready.push(row.key())
      :possible => unsure.push(row.key())
      :needed => if waiting.size < page_size { waiting.push(row.key()) }
    }

    if ready.size == page_size { return ready }
  }

  // Only the partner knows which of these it has, so each poll shows it a different run of them.
  start = Random.below(unsure.size + 1)
  run = unsure[start..].first_items(page_size) + unsure[..start].first_items(page_size)
  (ready + run + waiting).first_items(page_size)
}

pub fn Pieces.not_lost_at(self, name: Name) -> List<PieceId> {
  var ids = List<PieceId>()
  for row in @rows.all_with_key(it => it.usage, name) {
    if row.value().copies.get(name)?.verdict != :failed(:lost) { ids.push(row.key()) }
  }

  ids
}

// The pieces whose latest check with this partner had passed by that date, oldest first.
pub fn Pieces.passed_by(self, name: Name, date: Moment, limit: Size) -> List<PieceId> {
  @rows.all_by(it => it.passes).under(name).through((name, date)).limit(limit).keys()
}

pub fn Pieces.releases_for(self, name: Name, limit: Size = page_size) -> List<PieceId> {
  // **Rule 8.** A partner's copy may be the last, so it's never told to delete one that's wanted.
  claim every id in result {
    @releases.has((name, id)) and @rows.row(id)?.is_wanted != true
  }

  var ids = List<PieceId>()
  for row in @releases.all().under(name) {
    id = row.key().1
    if @is_released(name, id) { ids.push(id) }
    if ids.size == limit { break }
  }

  ids
}

pub fn Pieces.is_released(self, name: Name, id: PieceId) -> Bool {
  claim result == (@releases.has((name, id)) and @rows.row(id)?.is_wanted != true)

  @releases.has((name, id)) and @rows.get(id)?.is_wanted != true
}

pub fn Pieces.confirm_release(edit self, name: Name, id: PieceId) { @releases.remove((name, id)) }

// Removes up to `limit` of the records about a former partner. Returns true if none are left.
pub fn Pieces.forget_partner(edit self, name: Name, limit: Size) -> Bool {
  for id in @rows.all_with_key(it => it.usage, name).limit(limit).keys() {
    invariant @adds_no_pass(old self)

    @drop_copy(id, name)
  }

  for id in @rows.all_with_key(it => it.kept, name).limit(limit).keys() {
    invariant @adds_no_pass(old self)

    _ = @rows.update(id, piece => piece.kept_by.retain(keeper => keeper != name))
  }

  @restores.remove(name)
  _ = @releases.remove_range(:under(name), limit)
  @bytes_entrusted_to(name) == 0
    and @rows.count_by(it => it.kept, name) == 0
    and @releases.count_under(name) == 0
}
