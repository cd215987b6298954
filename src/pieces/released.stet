// The pieces that the owner forgot, and that partners have yet to delete.
part of pieces

// A forgotten piece that a partner has yet to delete. Partners are told each one by name, so that
// a node that has lost its records can never lead them to delete the owner's backups.
data Release {}

// Whether the owner forgot it, and one of these members has yet to delete it.
pub fn Pieces.is_forgotten(self, id: PieceId, members: [Name]) -> Bool {
  not @rows.has(id) and members.any(name => @releases.has((name, id)))
}

pub fn Pieces.releases_for(self, name: Name, limit: Size = page_size) -> List<PieceId> {
  // **Rule 8.** A partner's copy may be the last, so it's never told to delete one that's wanted.
  claim every id in result {
    @releases.has((name, id)) and @rows.row(id)?.is_wanted != true
  }

  var ids = List<PieceId>()
  for row in @releases.all().under(name) {
    id = row.key().1
    if @is_released(name, id) { ids.push(id) }
    if ids.size == limit { break }
  }

  ids
}

pub fn Pieces.is_released(self, name: Name, id: PieceId) -> Bool {
  claim result == (@releases.has((name, id)) and @rows.row(id)?.is_wanted != true)

  @releases.has((name, id)) and @rows.get(id)?.is_wanted != true
}

pub fn Pieces.confirm_release(edit self, name: Name, id: PieceId) { @releases.remove((name, id)) }
