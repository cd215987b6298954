// What this node does in a call as an honest partner, with the other member's pieces.
import ./deposits { Deposits }
import ./headway { Headway }
import ./link { Link }
import ./node { Node }
import ./partner
import ./refusal { Refusal }
import ./requests { Task }
import ./spots { Spot }
import ./state { change, database }
import ./units { Name, PieceId, PieceSize, bytes_in }

pub fn carry_out(node: Node, edit link: Link, edit headway: Headway, task: Task) {
  // **Rule 2.** A piece is deleted only if the member's node named it.
  claim before Deposits.withdraw(_, holder, deleted) {
    holder == old link.name and task is :release(named) and deleted == named
  }

  match task {
    :release(id) => release(edit link, edit headway, id)
    :collect(id, size) => collect(node, edit link, edit headway, id, size)
    :check(id, spot) => answer(node, edit link, edit headway, id, spot) catch Refusal(refusal) {
      if refusal is not :missing | :damaged { fail refusal }

      // The download was cut off, or the piece has been lost since.
      collect(node, edit link, edit headway, id, spot.length)
    }
  }
}

// Whether this node has that member's piece, as far as the call has found.
pub fn can_answer(name: Name, headway: Headway, id: PieceId) -> Bool {
  database.state().deposits.rows.has((name, id)) and not headway.is_unreadable(id)
}

pub fn answer(node: Node, edit link: Link, edit headway: Headway, id: PieceId, spot: Spot) {
  if headway.has_answered(id, spot.nonce) { return }  // Two polls have shown the same check.

  digest = partner.prove_spot(node, link.name, id, spot) catch :damaged {
    headway.note_unreadable(id)
    fail Refusal.damaged
  }

  _ = link.ask("ANSWER {id} {spot.nonce} {digest}")
  headway.note_answer(id, spot.nonce)
}

fn release(edit link: Link, edit headway: Headway, id: PieceId) {
  name = link.name
  was_held = database.state().deposits.rows.has((name, id))
  if was_held { change(state => state.withdraw(name, id)) }
  _ = link.ask("RELEASED {id}")
  if was_held { headway.note_release() }
}

// `min_size` spares a download that couldn't be kept. The deposit goes by the real size.
fn collect(node: Node, edit link: Link, edit headway: Headway, id: PieceId, min_size: PieceSize) {
  saved = database.state()
  saved.deposits.check_room(saved.swaps, link.name, id, min_size)
  if not headway.may_collect(id, room: bytes_in(saved.swaps.get(link.name).terms.takes)) { return }

  bytes = link.download("COLLECT {id}", id)
  partner.deposit(node, link.name, id, bytes)
  headway.note_collected(id, bytes.size)
}

// Returns the pieces that the member has lost, and that this node holds for it.
pub fn list_returns(edit link: Link) -> List<PieceId> {
  wanted = requests.list_all(edit link, "WANTED").map(line => line.id)
  saved = database.state()
  wanted.filter(id => saved.deposits.rows.has((link.name, id)))
}

pub fn give_back(node: Node, edit link: Link, id: PieceId) {
  bytes = partner.fetch(node, link.name, id)
  _ = link.ask("RETURN {id} {bytes.size}", bytes)
}
