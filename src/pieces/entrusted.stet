// The copies that partners hold, and the checks that are open on them.
part of pieces

pub fn Pieces.bytes_entrusted_to(self, name: Name) -> Size { @rows.sum_by(it => it.usage, name) }

pub fn Pieces.copy_at(self, id: PieceId, name: Name) -> RemoteCopy {
  @get(id).copies.get(name) else fail Refusal.missing
}

// Fails unless a check is waiting for this answer. No answer is taken while the node's own copy is
// damaged, since a wrong one couldn't be recorded, and the partner could try again.
pub fn Pieces.check_asked(self, id: PieceId, name: Name, answer: Answer, now: Hour) {
  if not @copy_at(id, name).takes_answer(answer, now) { fail Refusal.no_check }
  if @get(id).is_wanted { fail Refusal.wanted }
}

pub spec fn Pieces.adds_no_pass(self, before: Pieces) -> Bool {
  every id: PieceId {
    if @rows.row(id) is some(piece) {
      every name, remote in piece.copies {
        remote.verdict is not :passed(_)
          or before.rows.row(id)?.copies.get(name)?.verdict == remote.verdict
      }
    }
  }
}

pub fn Pieces.entrust(edit self, id: PieceId, name: Name, now: Hour) {
  var piece = @get(id)
  piece.copies[name] = RemoteCopy(now, is_there: piece.kept_by.has(name))
  piece.kept_by.retain(keeper => keeper != name)
  @rows.put(id, piece)
  @releases.remove((name, id))
}

// Takes a copy off the records, without telling the partner to delete it.
pub fn Pieces.drop_copy(edit self, id: PieceId, name: Name) {
  _ = @rows.update(id, piece => piece.copies.retain((holder, _) => holder != name))
}

pub fn Pieces.update_copy<T: Owned>(
  edit self,
  id: PieceId,
  name: Name,
  update: fn(edit RemoteCopy) -> T fails Refusal,
) -> T {
  var piece = @get(id)
  edit remote = piece.copies.get(name) else fail Refusal.missing
  outcome = update(edit remote)
  @rows.put(id, piece)
  outcome
}

// The pieces whose check with this partner had opened by that hour, oldest first.
pub fn Pieces.checks_open_by(self, name: Name, hour: Hour, limit: Size) -> List<PieceId> {
  @rows.all_by(it => it.checks).under(name).through((name, hour)).limit(limit).keys()
}

// The same, for just the copies that pass the test.
pub fn Pieces.open_checks_where(
  self,
  name: Name,
  hour: Hour,
  limit: Size,
  test: fn(PieceId, RemoteCopy) -> Bool,
) -> List<PieceId> {
  var ids = List<PieceId>()
  @walk_open_checks(name, hour, (row, remote) => {
    if ids.size == limit { return false }
    if test(row.key(), remote) { ids.push(row.key()) }
    true
  })

  ids
}

// A walk passes on the row and not its id, which would be copied even for a row that's skipped.
type CheckRow = store.IndexRow<(Name, Hour), PieceId, Piece>

// Visits the copies whose check is open, oldest first, for as long as `visit` returns true.
fn Pieces.walk_open_checks(self, name: Name, hour: Hour, visit: fn(CheckRow, RemoteCopy) -> Bool) {
  for row in @rows.all_by(it => it.checks).under(name).through((name, hour)) {
    remote = row.value().copies.get(name) else panic("it's indexed by its copies")
    if not visit(row, remote) { return }
  }
}

// Whether a partner has to download a piece before it can answer for it.
pub type Download = needless | possible | needed

// A page of open checks, oldest first. **Rule 17.** If they don't all fit, those that wait for a
// download come last, so that they can't hide the ones that can be answered.
pub fn Pieces.page_of_checks(
  self,
  name: Name,
  hour: Hour,
  download_for: fn(RemoteCopy) -> Download,
) -> List<PieceId> {
  oldest = @checks_open_by(name, hour, page_size + 1)
  if oldest.size <= page_size { return oldest }

  var ready = List<PieceId>(), unsure = List<PieceId>(), waiting = List<PieceId>()
  @walk_open_checks(name, hour, (row, remote) => {
    match download_for(remote) {
      :needless => ready.push(row.key())
      :possible => unsure.push(row.key())
      :needed => if waiting.size < page_size { waiting.push(row.key()) }
    }

    ready.size < page_size
  })

  if ready.size == page_size { return ready }

  // Only the partner knows which of these it has, so each poll shows it a different run of them.
  start = Random.below(unsure.size + 1)
  run = unsure[start..].first_items(page_size) + unsure[..start].first_items(page_size)
  (ready + run + waiting).first_items(page_size)
}

pub fn Pieces.not_lost_at(self, name: Name) -> List<PieceId> {
  var ids = List<PieceId>()
  for row in @rows.all_with_key(it => it.usage, name) {
    if row.value().copies.get(name)?.verdict != :failed(:lost) { ids.push(row.key()) }
  }

  ids
}

// The pieces whose latest check with this partner had passed by that date, oldest first.
pub fn Pieces.passed_by(self, name: Name, date: Moment, limit: Size) -> List<PieceId> {
  @rows.all_by(it => it.passes).under(name).through((name, date)).limit(limit).keys()
}
