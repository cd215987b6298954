// Reads and writes the node's own copies of the owner's pieces.
import ./node { Node }
import ./refusal { Refusal }
import ./state { database }
import ./units { PieceId }
import ./vault

pub fn add(node: Node, id: PieceId, bytes: [u8]) {
  vault.store(node, bytes, (state, file) => state.add_piece(id, bytes.size, file))
}

pub fn load(node: Node, id: PieceId) -> List<u8> {
  file = database.state().pieces.get(id).file
  vault.load(node, file, id) catch refusal {
    // If another request replaced the file meanwhile, the piece itself isn't damaged.
    fail if database.state().pieces.get(id).file == file { refusal } else { Refusal.busy }
  }
}
