// What RESTORE found: the pieces that a member's node had kept, and the room that they take.
part of pieces

// What RESTORE has shown of the room that older pieces take at a member's node. If that member
// makes the calls, this node has no other way to learn that it's short of room.
pub data Restored {
  left_behind: Size = 0,  // the room of those that the latest one listed and didn't get
  found_at: Hour = 0,     // when one last listed a piece that wasn't known to be there
}

pub fn Pieces.bytes_kept_by(self, name: Name) -> Size { @rows.sum_by(it => it.kept, name) }

// Records that a member's node has this piece, so that it needn't be sent there.
pub fn Pieces.note_kept(edit self, id: PieceId, name: Name, now: Hour) {
  var piece = @rows.get(id) else return
  if edit piece.copies.get(name) is some(remote) {
    if remote.stage.is_taken { return }
    remote.mark_taken(now)
  } else {
    if piece.is_wanted or piece.kept_by.has(name) { return }
    piece.kept_by.push(name)
  }

  @rows.put(id, piece)
  @releases.remove((name, id))
}

pub fn Pieces.note_all_kept(edit self, ids: [PieceId], name: Name, now: Hour) {
  for id in ids {
    invariant @adds_no_pass(old self)

    @note_kept(id, name, now)
  }
}

// Whether the records allow for that member's having this piece.
pub fn Pieces.is_known_at(self, id: PieceId, name: Name) -> Bool {
  @releases.has((name, id))
    or (@rows.get(id) is some(piece) and (piece.copies.has(name) or piece.kept_by.has(name)))
}

pub fn Pieces.restored_from(self, name: Name) -> Restored { @restores.get(name) else Restored {} }

pub fn Pieces.note_restore(edit self, name: Name, left_behind: Size, found_any: Bool, now: Hour) {
  found_at = if found_any { now } else { @restored_from(name).found_at }
  @restores.put(name, Restored { left_behind, found_at })
}
