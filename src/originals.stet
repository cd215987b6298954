// Reads and writes the node's own copies of the owner's pieces.
import server/slots
import ./copies { Answer }
import ./node { Node }
import ./refusal { Refusal }
import ./spots { Spot }
import ./state { State, change, database }
import ./units { Digest, FileId, Name, PieceId, id_of }
import ./vault

// A recheck holds a whole piece in memory. It has slots of its own, since a client can keep a
// transfer's slot for as long as it goes on sending.
const max_rechecks = 2

pub fn add(node: Node, id: PieceId, bytes: [u8]) {
  proved require id_of(bytes) == id

  vault.store(node, bytes, (state, file) => state.add_piece(id, bytes.size, file))
}

// Takes a wanted piece back from a member. Its id has shown that it's the right one.
pub fn take_back(node: Node, id: PieceId, bytes: [u8]) {
  proved require id_of(bytes) == id

  database.state().pieces.check_wanted(id)
  vault.store(node, bytes, (state, file) => {
    state.pieces.check_wanted(id)
    state.add_piece(id, bytes.size, file)
  })
}

pub fn load(node: Node, id: PieceId) -> List<u8> {
  claim if succeeds { id_of(result) == id }

  file = database.state().pieces.get(id).file else fail Refusal.wanted
  read_file(id, file, () => vault.load(node, file, id))
}

// Whether the piece can be read back byte for byte. If so, it's no longer wanted.
pub fn reads_back(node: Node, id: PieceId) -> Bool {
  claim if succeeds and result {
    any load(_, _) returned bytes { id_of(bytes) == id }
  }

  bytes = load(node, id) catch :missing | :wanted | :busy { return false }
  if not database.state().pieces.is_here(id) { take_back(node, id, bytes) }
  true
}

// If the file turns out to be damaged, the partners are asked for the piece.
fn read_file<T: Owned>(id: PieceId, file: FileId, read: fn() -> T fails Refusal) -> T {
  read() catch :damaged {
    change(state => state.pieces.mark_damaged(id, file))
    fail Refusal.wanted
  }
}

// Returns a piece for the partner that it's entrusted to. That's recorded before a byte is sent.
pub fn hand_out(node: Node, name: Name, id: PieceId) -> List<u8> {
  claim if succeeds { State.hand_out called and id_of(result) == id }

  _ = database.state().pieces.copy_at(id, name)
  bytes = load(node, id)
  change(state => state.hand_out(name, id))
  bytes
}

// Judges a partner's answer to a spot check, and returns true if it passed.
pub fn judge(node: Node, name: Name, id: PieceId, answer: Answer) -> Bool {
  // **Rule 3.** Only an answer that matches the node's own passes, and one that doesn't is saved
  // before anything else can go wrong.
  claim before State.judge_answer(_, who, which, given, is_right, _) {
    who == name
      and which == id
      and given == answer
      and (not is_right or vault.answer returned answer.digest or recheck returned answer.digest)
  }

  claim after vault.answer(_, _, _) returned own { own == answer.digest or save_doubt called }
  claim before recheck(_, _, _, _) { save_doubt returned _ }

  // **Rule 5.** An answer is judged wrong only by bytes that have the piece's id.
  claim before State.judge_answer(_, _, _, _, is_right, _) {
    is_right
      or any recheck(_, checked, _, _) returned own { checked == id and own != answer.digest }
  }

  saved = database.state()
  saved.pieces.check_asked(id, name, answer, saved.hour)
  piece = saved.pieces.get(id)
  file = piece.file else fail Refusal.wanted

  spot = saved.pieces.copy_at(id, name).next_check.spot(piece.size)
  var is_right = answer.digest == read_file(id, file, () => vault.answer(node, file, spot))
  if not is_right {
    save_doubt(name, id, answer)
    is_right = answer.digest == recheck(node, id, file, spot)
  }

  change(state => state.judge_answer(name, id, answer, is_right, Clock.now()))
  is_right
}

fn save_doubt(name: Name, id: PieceId, answer: Answer) {
  change(state => state.doubt_answer(name, id, answer))
}

// It may be this node's copy that's wrong. So before the partner is blamed, the answer is worked
// out again, from bytes that have been checked against the piece's id.
fn recheck(node: Node, id: PieceId, file: FileId, spot: Spot) -> Digest {
  claim if succeeds {
    any vault.load(_, _, checked) returned bytes {
      checked == id and result == spot.answer(bytes[spot.offset..spot.offset + spot.length])
    }
  }

  slots.run_when_free("rechecks", () => max_rechecks, 1m, () => {
    bytes = read_file(id, file, () => vault.load(node, file, id))
    spot.answer(bytes[spot.offset..spot.offset + spot.length])
  }) else fail Refusal.busy
}
