// The rules that every change to the State has to follow.
part of state

pub State is saved_state.Stored {
  // This runs after every change, and nothing is saved if a rule is broken. Those with a `proved
  // require` are also proved, for every change that the node can make.
  fn rules(before: State, after: State, edit tx: saved_state.Tx) {
    space_rules(after, edit tx)
    file_rules(before, after, edit tx)

    kept_pace = tx.keeps_rule("time passes an hour at a time", moves_an_hour_at_most(before, after))
    proved require kept_pace

    kept_reach = tx.keeps_rule(
      "at most 24 hours in a row count without a poll",
      counts_only_within_reach(before, after),
    )
    proved require kept_reach

    kept_start =
      tx.keeps_rule("a grace period never starts in the past", backdates_no_grace(before, after))
    proved require kept_start

    kept_length = tx.keeps_rule(
      "a grace period keeps the length it started with",
      keeps_grace_lengths(before, after),
    )
    proved require kept_length

    kept_stretch =
      tx.keeps_rule("a grace period that was drawn out stays so", keeps_stretches(before, after))
    proved require kept_stretch

    kept_pieces = tx.keeps_rule(
      "pieces are discarded only after a full grace period",
      discards_only_after_grace(before, after),
    )
    proved require kept_pieces

    kept_intake = tx.keeps_rule(
      "pieces are taken only by a swap that isn't under notice",
      takes_only_before_notice(before, after),
    )
    proved require kept_intake

    kept_space = tx.keeps_rule(
      "a swap is closed only once it has ended and is empty",
      closes_only_when_empty(before, after),
    )
    proved require kept_space

    kept_passes = tx.keeps_rule(
      "a copy passes only in this hour, on an open check",
      records_only_fresh_passes(before, after),
    )
    proved require kept_passes
  }
}

// ## Hours

// **Rule 2.** A grace period can't be cut short by skipping hours.
fn moves_an_hour_at_most(before: State, after: State) -> Bool { 0 <= after.hour - before.hour <= 1 }

// **Rule 5.** An outage costs a partner a day at most.
fn counts_only_within_reach(before: State, after: State) -> Bool {
  after.hour == before.hour or was_polled_within_a_day(before)
}

// Whether there was a poll in this hour or the 24 before it. A new node has its first 24 hours.
fn was_polled_within_a_day(state: State) -> Bool {
  state.hour < 24
    or state.attendance.all()
      .values()
      .any(member => member.was_seen(state.hour - 24, state.hour + 1))
}

// ## Grace periods, which are rule 2

fn backdates_no_grace(before: State, after: State) -> Bool {
  after.swaps.by_partner.all((name, swap) => {
    received = swap.notice?.received
    received is none
      or received == after.hour
      or received == before.swaps.by_partner.get(name)?.notice?.received
  })
}

// No new length cuts short the hours that a partner was told it had.
fn keeps_grace_lengths(before: State, after: State) -> Bool {
  after.swaps.by_partner.all((name, swap) => {
    swap.notice?.received is none or swap.notice?.grace_hours == grace_owed(before, name)
  })
}

// The length of the partner's grace period if it's running, or else of one that starts now.
fn grace_owed(state: State, name: Name) -> GraceHours {
  if state.swaps.by_partner.get(name)?.notice is some(notice) and notice.received is not none {
    notice.grace_hours
  } else {
    state.swaps.grace_hours
  }
}

// Nor is a period cut short once it has been drawn out.
fn keeps_stretches(before: State, after: State) -> Bool {
  after.swaps.by_partner.all((name, swap) => {
    earlier = before.swaps.by_partner.get(name)?.notice?.stretched_to else return true
    swap.notice.map(notice => notice.stretched_to >= earlier) else true
  })
}

fn discards_only_after_grace(before: State, after: State) -> Bool {
  is_withdrawal = after.deposits.withdrawals > before.deposits.withdrawals
  after.deposits.rows.all_changes(before.deposits.rows, (key, _, held) => {
    was_withdrawn = is_withdrawal and after.deposits.last_withdrawn == key
    held is not none or was_withdrawn or has_had_full_grace(before, key.0)
  })
}

// A piece that came later wouldn't get a full grace period, and one without a swap would get none.
fn takes_only_before_notice(before: State, after: State) -> Bool {
  after.deposits.rows.all_changes(before.deposits.rows, (key, earlier, _) => {
    earlier is not none or (after.swaps.by_partner.get(key.0) is some(swap) and swap.notice is none)
  })
}

fn closes_only_when_empty(before: State, after: State) -> Bool {
  before.swaps.by_partner.all((name, _) => {
    after.swaps.by_partner.has(name)
      or (has_had_full_grace(before, name) and after.deposits.rows.count_under(name) == 0)
  })
}

// This is kept apart from `Swap.has_ended`, so that one slip can't change both.
fn has_had_full_grace(state: State, name: Name) -> Bool {
  state.swaps.by_partner.get(name)?.notice is some(notice)
    and notice.received is some(received)
    and state.hour - (received + 1) >= notice.grace_hours
    and state.hour > notice.stretched_to
}

// ## Passes

// **Rule 3.** No change brings back an old pass over a failure, or makes one up.
fn records_only_fresh_passes(before: State, after: State) -> Bool {
  after.pieces.rows.all_changes(before.pieces.rows, (_, earlier, piece) => {
    changed = piece else return true
    changed.copies.all((name, remote) => {
      is_fair_verdict(earlier?.copies.get(name), remote, after.hour)
    })
  })
}

fn is_fair_verdict(earlier: RemoteCopy?, remote: RemoteCopy, now: Hour) -> Bool {
  :passed(pass) = remote.verdict else return true
  asked = earlier else return false
  asked.verdict == remote.verdict
    or (pass.hour == now
      and asked.stage is not :assigned | :spoiled
      and asked.next_check.opens <= now)
}

// ## Space and files, which are checked on each change and aren't proved

fn space_rules(after: State, edit tx: saved_state.Tx) {
  for name, swap in after.swaps.by_partner {
    is_within_promise = after.deposits.bytes_used_by(name) <= bytes_in(swap.terms.takes)
    tx.guard_rule("no partner stores more than it was promised", is_within_promise)

    is_within_offer = after.pieces.bytes_entrusted_to(name) <= bytes_in(swap.terms.gives)
    tx.guard_rule("no partner is asked to hold more than it offered", is_within_offer)
  }
}

fn file_rules(before: State, after: State, edit tx: saved_state.Tx) {
  only_unheld_files_go = after.loose_files.all_changes(
    before.loose_files,
    (file, _, loose) => loose is none or not after.holds_file(file),
  )
  tx.guard_rule("a file that holds a piece is never deleted", only_unheld_files_go)

  // The sweep may already have read that a file is unneeded, so it can't be taken back.
  deposits_are_safe = after.deposits.rows.all_new_values(
    before.deposits.rows,
    held => held.file,
    file => can_be_held(before, after, file),
  )
  pieces_are_safe = after.pieces.rows.all_new_values(
    before.pieces.rows,
    piece => piece.file,
    file => file.map(named => can_be_held(before, after, named)) else true,
  )
  tx.guard_rule(
    "no piece is put in a file that may be deleted",
    deposits_are_safe and pieces_are_safe,
  )
}

fn can_be_held(before: State, after: State, file: FileId) -> Bool {
  before.loose_files.get(file) != :unneeded and not after.loose_files.has(file)
}
