// What this node does in a call with the owner's pieces.
import ./copies { Answer, RemoteCopy }
import ./link { Link, Refused }
import ./node { Node }
import ./originals
import ./pieces { Pieces }
import ./refusal { Refusal }
import ./requests
import ./state { batch_size, change, database }
import ./units { Name, PieceId, page_size }

pub fn withdraw(edit link: Link, id: PieceId) {
  // **Rule 8.** The owner may have asked for the piece back since the call began.
  claim before requests.withdraw(_, withdrawn) {
    Pieces.is_released(_, old link.name, withdrawn) returned true
  }

  name = copy link.name
  if not database.state().pieces.is_released(name, id) { return }

  requests.withdraw(edit link, id) catch Refused { reason: :missing } {}
  change(state => state.pieces.confirm_release(name, id))
}

pub fn fetch_wanted(node: Node, edit link: Link, id: PieceId) {
  originals.take_back(node, id, link.download("FETCH {id}", id))
  change(state => state.pieces.note_kept(id, link.name, state.hour))
}

// A page of the pieces whose check with that member is open, and whose copy passes the test.
pub fn open_checks(name: Name, test: fn(PieceId, RemoteCopy) -> Bool) -> List<PieceId> {
  saved = database.state()
  saved.pieces.open_checks_where(name, saved.hour, page_size, test)
}

pub type CheckOutcome =
  | passed
  | failed
  | not_due  // Nothing was asked, since the copy passed while it waited its turn.

// Makes a copy's open check, and first sends the piece if that's needed.
pub fn check(node: Node, edit link: Link, id: PieceId) -> CheckOutcome {
  name = copy link.name
  if database.state().pieces.copy_at(id, name).stage.is_unsent { deposit(node, edit link, id) }

  piece = database.state().pieces.get(id)
  asked = piece.copies.get(name)?.next_check else fail Refusal.missing
  if asked.opens > database.state().hour { return :not_due }

  // An answer that was left in doubt can't be changed, so it's judged without asking again.
  digest = asked.doubted else {
    requests.prove_spot(edit link, id, asked.spot(piece.size)) catch Refused(refused) {
      if refused.reason is not some(:missing | :damaged) { fail refused }
      change(state => state.lose_copy(name, id))
      return :failed
    }
  }

  has_passed = originals.judge(node, name, id, Answer { nonce: asked.nonce, digest })
  if has_passed { :passed } else { :failed }
}

// It's recorded only once it's confirmed, so a deposit that's cut off is made again.
fn deposit(node: Node, edit link: Link, id: PieceId) {
  name = copy link.name
  if database.state().swaps.get(name).notice is not none { fail Refusal.ending }

  bytes = originals.load(node, id)
  _ = link.ask("DEPOSIT {id} {bytes.size}", bytes) catch Refused(refused) {
    note_refusal(edit link, id, refused)
    fail refused
  }

  change(state => state.confirm_deposit(name, id))
}

// Placement stays within the swap, so ERR quota means that it has pieces this node doesn't know of.
fn note_refusal(edit link: Link, id: PieceId, refused: Refused) {
  name = copy link.name
  is_for_quota = refused.reason == :quota
  if is_for_quota {
    link.report("older pieces may be using its room, so send RESTORE {name}")
  }

  // Each call tries the piece again, and the same refusal needn't be saved each time.
  saved = database.state()
  delivery = saved.pieces.copy_at(id, name).delivery
  if delivery.after_refusal(is_for_quota, saved.hour) != delivery {
    change(state => state.note_refused_deposit(name, id, is_for_quota))
  }
}

// Records that the pieces which have yet to be sent are waiting for the call's other work.
pub fn excuse_unsent(name: Name) {
  for ids in database.state().untried_deposits(name).chunks(batch_size) {
    change(state => state.hold_up_deposits(name, ids))
  }
}

pub fn lose_all_copies(name: Name) {
  for ids in database.state().pieces.not_lost_at(name).chunks(batch_size) {
    change(state => state.lose_copies_to_no_swap(name, ids))
  }
}
