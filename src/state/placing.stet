// Entrusting the owner's pieces to partners, and sending them there.
part of state

// Makes copies of a page of the pieces that a member's node kept, and has those that it hasn't
// taken give way. They're there already, so neither its other work nor a notice holds this up.
pub fn State.take_up_kept(edit self, name: Name) {
  swap = @swaps.by_partner.get(name) else return
  for id in placement.crowded_out(@pieces, swap, name).first_items(batch_size) {
    invariant @pieces.adds_no_pass(old @pieces)

    @pieces.drop_copy(id, name)
  }

  for id in placement.choose_kept(@pieces, swap, name) {
    invariant @pieces.adds_no_pass(old @pieces)

    @pieces.entrust(id, name, @hour)
  }
}

// A partner is given more pieces once it has dealt with those that it has. A node that's called may
// refuse some, which holds up no others until there's a page of them.
pub fn State.place_pieces(edit self, name: Name, home: Location) {
  if not @swaps.by_partner.has(name) { return }
  backlog = if @swaps.is_offered(name) { page_size } else { 1 }
  if @pieces.checks_open_by(name, @hour, backlog).size == backlog { return }

  for id in placement.choose(@pieces, @swaps, name, home) {
    invariant @pieces.adds_no_pass(old @pieces)

    @pieces.entrust(id, name, @hour)
  }
}

// ## Sending

// The partner is collecting the piece.
pub fn State.hand_out(edit self, name: Name, id: PieceId) {
  claim if succeeds and copy_in(old self, id, name)?.stage is some(:held | :held_of_old) {
    copy_in(self, id, name)?.verdict == :failed(:lost)
  }

  // **Rule 7.** No recovery excuses the loss of a piece that has passed since.
  claim if succeeds and has_passed_since_loss(old self, id, name) { has_fresh_strike(self, name) }

  now = @hour
  earlier = @pieces.copy_at(id, name)
  was_lost = @pieces.update_copy(id, name, remote => remote.hand_out(now))
  if was_lost { @record_bad_copy(name, earlier) }
  @note_recovery(name, id, earlier)
}

// The partner's node has confirmed a call's deposit of a copy that was unsent.
pub fn State.confirm_deposit(edit self, name: Name, id: PieceId) {
  now = @hour
  earlier = @pieces.copy_at(id, name)
  @pieces.update_copy(id, name, remote => remote.mark_taken(now))
  @note_recovery(name, id, earlier)
}

pub fn State.note_refused_deposit(edit self, name: Name, id: PieceId, is_for_quota: Bool) {
  now = @hour
  @pieces.update_copy(id, name, remote => remote.note_refusal(is_for_quota, now))
}

pub fn State.untried_deposits(self, name: Name) -> List<PieceId> {
  @pieces.open_checks_where(name, @hour, max_pieces, (_, remote) => {
    remote.stage.is_unsent and remote.delivery.attempt is :untried
  })
}

pub fn State.hold_up_deposits(edit self, name: Name, ids: [PieceId]) {
  for id in ids {
    invariant @pieces.adds_no_pass(old @pieces)

    // The owner may just have forgotten it.
    @pieces.update_copy(id, name, remote => remote.hold_up()) catch :missing {}
  }
}
