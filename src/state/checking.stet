// Spot checks on the owner's pieces: opening them, and recording how they end.
part of state

// Opens a page of the partner's checks that are due by the clock. That waits for its poll, and is
// saved, so that its time to answer doesn't depend on where the clock goes next.
pub fn State.open_due_checks(edit self, name: Name, date: Moment) {
  now = @hour
  for id in @pieces.passed_by(name, date - 1h * hours_between_checks, page_size) {
    invariant @pieces.adds_no_pass(old @pieces)

    if @pieces.copy_at(id, name).is_check_open(now) { continue }
    @pieces.update_copy(id, name, remote => remote.open_check(now))
  }
}

// The open checks that a poll shows.
pub fn State.checks_to_show(self, name: Name) -> List<PieceId> {
  is_under_notice = @swaps.by_partner.get(name)?.notice is not none
  loss = @loss_of(name)
  @pieces.page_of_checks(name, @hour, remote => {
    // Under notice, a download that was cut off can't be made again.
    is_needed = if is_under_notice { remote.stage.awaits_piece() } else { remote.stage.is_unsent }
    if is_needed { return :needed }
    if loss.may_include(remote) { :possible } else { :needless }
  })
}

// Stops a copy from counting until this answer has been judged.
pub fn State.doubt_answer(edit self, name: Name, id: PieceId, answer: Answer) {
  claim if succeeds { copy_in(self, id, name)?.next_check.doubted == answer.digest }
  claim if succeeds {
    (copy_in(old self, id, name)?.next_check.doubted else answer.digest) == answer.digest
  }

  @pieces.check_asked(id, name, answer, @hour)
  @pieces.update_copy(id, name, remote => remote.doubt(answer.digest))
}

// A check is judged once, so of several answers only the first counts.
pub fn State.judge_answer(
  edit self,
  name: Name,
  id: PieceId,
  answer: Answer,
  is_right: Bool,
  date: Moment,
) {
  claim if succeeds {
    copy_in(old self, id, name) is some(asked)
      and asked.next_check.nonce == answer.nonce
      and (asked.next_check.doubted else answer.digest) == answer.digest
  }

  claim if succeeds {
    copy_in(self, id, name)?.verdict
      == if is_right { :passed(Time { hour: @hour, date }) } else { :failed(:wrong) }
  }

  // **Rule 7,** as for `hand_out`.
  claim if succeeds and is_right { has_passed_since_loss(self, id, name) }
  claim if succeeds and not is_right and has_passed_since_loss(old self, id, name) {
    has_fresh_strike(self, name)
  }

  now = @time_at(date)
  @pieces.check_asked(id, name, answer, now.hour)
  if not is_right { @record_bad_copy(name, @pieces.copy_at(id, name)) }

  losses = @loss_of(name).number
  @pieces.update_copy(id, name, remote => {
    remote.judge(is_right, now)
    if is_right { remote.outlive(losses) }
  })
}

// Fails a batch of a partner's overdue checks. Returns true if none are left.
pub fn State.expire_checks(edit self, name: Name) -> Bool {
  // **Rule 6.** A strike takes a copy that isn't waiting for quota, and a poll since the
  // partner's node last knew no swap.
  claim if strikes_in(self, name) != strikes_in(old self, name) {
    any id: PieceId {
      copy_in(old self, id, name) is some(remote) and remote.delivery.room_since is not none
    }
  }

  claim if strikes_in(self, name) != strikes_in(old self, name)
      and (old @swaps).by_partner.get(name)?.last_knew_no_swap is some(latest) {
    (old self).attendance_of(name).was_seen(latest + 1, Int.max_value())
  }

  // **Rule 6.** Under notice it takes a copy that the partner has no need to collect.
  claim if strikes_in(self, name) != strikes_in(old self, name)
      and (old @swaps).by_partner.get(name)?.notice is not none {
    any id: PieceId {
      copy_in(old self, id, name) is some(remote) and remote.stage is :taken | :held | :held_of_old
    }
  }

  now = @hour
  opened = Hour.of(now - hours_to_answer) else return true
  overdue = @pieces.checks_open_by(name, opened, batch_size)
  facts = strikes.Facts {
    swap: @swaps.get(name),
    loss: @loss_of(name),
    attendance: @attendance_of(name),
    restored: @pieces.restored_from(name),
    now,
  }

  if overdue.any(id => strikes.is_earned_by_miss(@pieces.copy_at(id, name), facts)) {
    @swaps.add_strike(name, now)
  }

  for id in overdue {
    invariant @pieces.adds_no_pass(old @pieces)

    @pieces.update_copy(id, name, remote => remote.miss(now))
  }

  overdue.size < batch_size
}

spec fn copy_in(state: State, id: PieceId, name: Name) -> RemoteCopy? {
  state.pieces.rows.row(id)?.copies.get(name)
}

spec fn strikes_in(state: State, name: Name) -> List<Hour>? {
  state.swaps.by_partner.get(name)?.strikes
}

spec fn has_passed_since_loss(state: State, id: PieceId, name: Name) -> Bool {
  copy_in(state, id, name) is some(remote)
    and remote.stage is :held | :held_of_old
    and remote.losses_outlived == (state.losses.row(name)?.number else 0)
}

spec fn has_fresh_strike(state: State, name: Name) -> Bool {
  strikes_in(state, name) is some(struck) and struck.any(hour => state.hour - hour < 120)
}
