// Copies that a partner has lost, and its getting them back.
part of state

fn State.loss_of(self, name: Name) -> Loss { @losses.get(name) else Loss() }

// This copy has turned out to be gone or wrong. That's a new loss, unless the latest explains it.
fn State.note_loss(edit self, name: Name, remote: RemoteCopy) {
  loss = @loss_of(name)
  if not loss.may_include(remote) { @losses.put(name, loss.next(@hour)) }
}

fn State.strike_for_loss(edit self, name: Name) {
  if not @loss_of(name).is_excused(@swaps.get(name), @hour) { @swaps.add_strike(name, @hour) }
}

// The partner's node has said that it doesn't have these. It's blamed only for one that it was
// sent, and only once for knowing no swap, unless its grace period may simply have run out.
pub fn State.lose_copies(edit self, name: Name, ids: [PieceId], knows_swap: Bool) {
  // **Rule 7.** A strike for knowing no swap is the first since the latest offer.
  claim if not knows_swap and strikes_in(self, name) != strikes_in(old self, name) {
    (old @swaps).by_partner.get(name)?.has_paid_for_denial == false
      and @swaps.by_partner.get(name)?.has_paid_for_denial == true
      and (old @swaps).by_partner.get(name)?.their_last_hour is none
  }

  now = @hour
  var was_any_sent = false
  for id in ids {
    invariant @pieces.adds_no_pass(old @pieces)

    // The owner may just have forgotten it.
    earlier = @pieces.rows.get(id)?.copies.get(name) else continue
    if earlier.stage is not :assigned {
      was_any_sent = true
      @note_loss(name, earlier)
    }

    @pieces.update_copy(id, name, remote => remote.lose(now))
  }

  was_ending = @swaps.by_partner.get(name)?.their_last_hour is not none
  if was_any_sent and (knows_swap or (not was_ending and @swaps.charge_for_denial(name))) {
    @strike_for_loss(name)
  }
}
