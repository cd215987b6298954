// Copies that a partner has lost, and its getting them back.
part of state

fn State.loss_of(self, name: Name) -> Loss { @losses.get(name) else Loss() }

// This copy has turned out to be gone or wrong. That's a new loss, unless the latest explains it.
fn State.note_loss(edit self, name: Name, remote: RemoteCopy) {
  loss = @loss_of(name)
  if not loss.may_include(remote) { @losses.put(name, loss.next(@hour)) }
}

fn State.blame_for_loss(edit self, name: Name) {
  if strikes.is_earned_by_loss(@swaps.get(name), @loss_of(name), @hour) {
    @swaps.add_strike(name, @hour)
  }
}

// The partner has given a wrong answer for this copy, or has had to collect it again.
fn State.record_bad_copy(edit self, name: Name, remote: RemoteCopy) {
  @note_loss(name, remote)
  @blame_for_loss(name)
}

// The partner's node has answered a check with ERR missing or ERR damaged.
pub fn State.lose_copy(edit self, name: Name, id: PieceId) {
  if @mark_lost(name, [id]) { @blame_for_loss(name) }
}

// The partner's node has said swap=none, so it has none of these.
pub fn State.lose_copies_to_no_swap(edit self, name: Name, ids: [PieceId]) {
  // **Rule 7.** A strike for knowing no swap is the first since the latest offer.
  claim if strikes_in(self, name) != strikes_in(old self, name) {
    (old @swaps).by_partner.get(name)?.has_paid_for_no_swap == false
      and @swaps.by_partner.get(name)?.has_paid_for_no_swap == true
      and (old @swaps).by_partner.get(name)?.their_last_hour is none
  }

  was_any_sent = @mark_lost(name, ids)
  if was_any_sent and strikes.must_pay_for_no_swap(@swaps.get(name)) {
    @swaps.mark_paid_for_no_swap(name)
    @blame_for_loss(name)
  }
}

// Fails these copies as lost. Returns true if any had been sent, so that it's the partner's loss.
fn State.mark_lost(edit self, name: Name, ids: [PieceId]) -> Bool {
  now = @hour
  var was_any_sent = false
  for id in ids {
    invariant @pieces.adds_no_pass(old @pieces)

    // The owner may just have forgotten it.
    earlier = @pieces.rows.get(id)?.copies.get(name) else continue
    if not earlier.stage.is_unsent {
      was_any_sent = true
      @note_loss(name, earlier)
    }

    @pieces.update_copy(id, name, remote => remote.lose(now))
  }

  was_any_sent
}

// A piece has just been sent, so the latest loss no longer includes it. If the partner had taken it
// before, it counts toward the pace of the recovery.
fn State.note_recovery(edit self, name: Name, id: PieceId, earlier: RemoteCopy) {
  var loss = @loss_of(name)
  if not loss.may_include(earlier) { return }

  @pieces.update_copy(id, name, remote => remote.outlive(loss.number))
  if earlier.stage.is_taken {
    loss.regain(@hour)
    @losses.put(name, loss)
  }
}
