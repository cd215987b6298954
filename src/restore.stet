// Gets the owner's pieces back from a member's node, whose word it takes for which they are.
import ./deposits { Deposits }
import ./link { Link }
import ./node { Node }
import ./pieces { Pieces }
import ./refusal { Refusal }
import ./requests { Listed }
import ./state { batch_size, change, database }
import ./transfers
import ./units { Name, PieceId, footprint, id_of }
import ./vault

pub data Tally { restored: Size = 0, failed: Size = 0 }

pub fn run(node: Node, edit link: Link) -> Tally {
  // **Rules 14 and 15,** as for any other call.
  claim never uses Deposits.withdraw
  claim never uses Deposits.discard
  claim never uses Pieces.forget
  claim never uses transfers.in_turn

  listed = requests.list_all(edit link, "LIST")
  unknown = unknown_among(listed, link.name)
  var tally = Tally {}
  for ids in listed.map(line => line.id).chunks(batch_size) {
    for id in ids {
      if not is_needed(id) { continue }
      if link.unless_refused(it => fetch(node, edit it, id)) is none {
        tally.failed += 1
      } else {
        tally.restored += 1
      }
    }

    // It has also kept the pieces that were here already, as from another member's node.
    change(state => state.pieces.note_all_kept(ids, link.name, state.hour))
  }

  left_behind = unknown_among(unknown, link.name).filter_map(line => line.size).sum(footprint)
  change(state => {
    state.pieces.note_restore(link.name, left_behind, found_any: not unknown.is_empty(), state.hour)
  })

  tally
}

fn unknown_among(listed: [Listed], name: Name) -> List<Listed> {
  saved = database.state()
  listed.filter(line => not saved.pieces.is_known_at(line.id, name))
}

fn is_needed(id: PieceId) -> Bool {
  saved = database.state()
  not saved.pieces.is_here(id) and not saved.is_forgotten(id)
}

fn fetch(node: Node, edit link: Link, id: PieceId) {
  claim before Pieces.put(_, stored, _, _, _) { stored == id }
  claim before vault.store(_, written, _) { id_of(written) == id }

  bytes = link.download("FETCH {id}", id)
  vault.store(node, bytes, (state, file) => {
    if state.is_forgotten(id) { fail Refusal.missing }  // It was forgotten while it was on its way.
    state.add_piece(id, bytes.size, file)
    state.pieces.note_kept(id, link.name, state.hour)
  })
}
