// Notice, pardons, and clearing out a swap that has ended.
part of state

pub fn State.review(edit self, name: Name) -> conduct.Step {
  step = conduct.review(@swaps.get(name), @availability(name), @hour)
  match step {
    :carry_on => {}
    :give_notice(reason) => @swaps.give_notice(name, reason)
    :take_notice_back => @swaps.take_notice_back(name, @hour)
  }

  step
}

pub fn State.pardon(edit self, name: Name) {
  // A member can always be let back: after the owner has asked, it's never too unavailable to
  // trade.
  claim @availability(name) >= offers.min_availability
  claim if (old self).availability(name) < 20 {
    succeeds and @availability(name) == 50
  } else {
    identical(@attendance, old @attendance)
  }

  claim @attendance.differs_only_at(old @attendance, name)
  claim @is_counting_hours() == (old self).is_counting_hours()

  if @availability(name) >= offers.min_availability {
    if @swaps.get(name).notice is none { fail Refusal.no_notice }
    return @swaps.pardon(name, @hour)
  }

  @start_afresh(name)

  // A swap that has ended is as good as gone, even if it's still being cleared out.
  if @swaps.by_partner.get(name) is some(swap) and not swap.has_ended(@hour) {
    @swaps.pardon(name, @hour)
    @watch(name)
  }
}

pub fn State.ended_swaps(self) -> List<Name> {
  @swaps.by_partner.filter_map((name, swap) => if swap.has_ended(@hour) { name } else { none })
}

// Discards a batch of what an ended swap has left here. Returns true once the swap is closed.
pub fn State.clear_out(edit self, name: Name) -> Bool {
  if not @swaps.get(name).has_ended(@hour) { panic("a swap that has ended can't be pardoned") }
  for file in @deposits.discard(name, batch_size) { @release_file(file) }
  has_no_copies = @pieces.forget_partner(name, batch_size)
  if not has_no_copies or @deposits.rows.count_under(name) > 0 { return false }

  @losses.remove(name)
  @swaps.close(name)
  true
}
