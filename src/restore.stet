// Gets the owner's pieces back from a member's node, whose word it takes for which they are.
import ./deposits { Deposits }
import ./link { Link }
import ./node { Node }
import ./originals
import ./pieces { Pieces }
import ./refusal { Refusal }
import ./requests { Listed }
import ./rounds { Call, turn_length }
import ./state { State, batch_size, change, database }
import ./swaps { Swaps }
import ./timers { Timer }
import ./transfers
import ./units { Name, PieceId, footprint, id_of }
import ./vault

pub data Tally { restored: Size = 0, failed: Size = 0 }

pub fn run(node: Node, edit link: Link) -> Tally {
  // **Rules 14 and 15,** as for any other call.
  claim never uses Deposits.withdraw except [tend_swap]
  claim never uses Deposits.discard
  claim never uses Pieces.forget
  claim never uses transfers.in_turn

  listed = requests.list_all(edit link, "LIST")

  // This has to come before the fetches, which put what they get on record.
  discovered = unknown_among(listed, link.name)
  var tally = Tally {}, call = Call(), next_serving = Timer(turn_length)
  for lines in listed.chunks(batch_size) {
    for line in lines {
      tend_swap(node, edit link, edit call, edit next_serving)
      was_fetched = link.unless_refused(it => fetch_if_needed(node, edit it, line.id))
      if was_fetched == true { tally.restored += 1 }
      if was_fetched is none {
        tally.failed += 1
        ask_for(line)
      }
    }

    // It has also kept the pieces that were here already, as from another member's node.
    ids = lines.map(line => line.id)
    change(state => state.pieces.note_all_kept(ids, link.name, state.hour))
  }

  // Those that are still unknown weren't restored, and take up room there that no copy accounts
  // for.
  left_behind = unknown_among(discovered, link.name).filter_map(line => line.size).sum(footprint)
  change(state => {
    state.pieces.note_restore(
      link.name,
      left_behind,
      found_any: not discovered.is_empty(),
      state.hour,
    )
  })

  tally
}

// Keeps any swap going between the fetches, since a RESTORE holds up that member's other calls.
fn tend_swap(node: Node, edit link: Link, edit call: Call, edit next_serving: Timer) {
  // **Rules 2, 4 and 14,** as for `rounds.run`.
  claim before Deposits.get(_, holder, _) { holder == old link.name }
  claim before Deposits.put(_, _, holder, _, _) { holder == old link.name }
  claim before Deposits.withdraw(_, holder, _) { holder == old link.name }
  claim before Swaps.receive_notice(_, noticed, _) { noticed == old link.name }

  if not database.state().swaps.is_offered(link.name) { return }
  _ = link.unless_refused(it => {
    call.catch_up(node, edit it)
    if next_serving.is_due() {
      _ = call.serve(node, edit it)
      next_serving.restart()
    }
  })
}

// The listed pieces that the records don't place at that member's node.
fn unknown_among(listed: [Listed], name: Name) -> List<Listed> {
  saved = database.state()
  listed.filter(line => not saved.pieces.is_known_at(line.id, name))
}

// Returns true if it fetched the piece.
fn fetch_if_needed(node: Node, edit link: Link, id: PieceId) -> Bool {
  // **Rule 16.** The records alone never pass a piece as sound.
  claim if succeeds {
    State.is_forgotten(_, id) returned true
      or originals.reads_back(_, id) returned true
      or fetch(_, _, id) returned _
  }

  if database.state().is_forgotten(id) or originals.reads_back(node, id) { return false }
  fetch(node, edit link, id)
  true
}

fn fetch(node: Node, edit link: Link, id: PieceId) {
  claim before Pieces.put(_, stored, _, _, _) { stored == id }
  claim before vault.store(_, written, _) { id_of(written) == id }

  bytes = link.download("FETCH {id}", id)
  vault.store(node, bytes, (state, file) => {
    if state.is_forgotten(id) { fail Refusal.missing }  // It was forgotten while it was on its way.
    state.add_piece(id, bytes.size, file)
    state.pieces.note_kept(id, link.name, state.hour)
  })
}

// Makes a piece wanted though it has no record. One whose file is damaged is wanted already.
fn ask_for(line: Listed) {
  size = line.size else return
  change(state => {
    if not state.is_forgotten(line.id) { state.pieces.recall(line.id, size) }
  }) catch :quota {}  // The owner has all the pieces that it may have.
}
