// Reads and writes the node's own copies of the owner's pieces.
import ./node { Node }
import ./refusal { Refusal }
import ./state { change, database }
import ./units { Digest, Name, Nonce, PieceId }
import ./vault

pub fn add(node: Node, id: PieceId, bytes: [u8]) {
  vault.store(node, bytes, (state, file) => state.add_piece(id, bytes.size, file))
}

pub fn load(node: Node, id: PieceId) -> List<u8> {
  file = database.state().pieces.get(id).file
  vault.load(node, file, id) catch refusal {
    // If another request replaced the file meanwhile, the piece itself isn't damaged.
    fail if database.state().pieces.get(id).file == file { refusal } else { Refusal.busy }
  }
}

// Returns a piece for the partner that it's entrusted to. That's recorded before a byte is sent.
pub fn hand_out(node: Node, name: Name, id: PieceId) -> List<u8> {
  _ = database.state().pieces.copy_at(id, name)
  bytes = load(node, id)
  change(state => state.hand_out(name, id))
  bytes
}

// Judges a partner's answer to a spot check, and returns true if it passed.
pub fn judge(node: Node, name: Name, id: PieceId, nonce: Nonce, answer: Digest) -> Bool {
  saved = database.state()
  piece = saved.pieces.get(id)
  remote = saved.pieces.copy_at(id, name)
  if not remote.is_asked(nonce, saved.hour) { fail Refusal.no_check }

  spot = remote.next_check.spot(piece.size)
  is_right = answer == vault.answer(node, piece.file, spot)
  change(state => state.judge_answer(name, id, nonce, is_right))
  is_right
}
