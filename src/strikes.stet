// Decides what earns a partner a strike. Every excuse is here, and the State only records the
// result. A strike is for a copy that's gone or wrong, for knowing no swap, or for a missed check.
import ./attendance { Attendance }
import ./copies { RemoteCopy, hours_to_answer }
import ./losses { Loss }
import ./pieces { Restored }
import ./swaps { Swap }
import ./units { Hour }

const hours_between_strikes = 5 * 24

// A poll gives a fair chance at a check only if it leaves this long to answer.
const hours_to_spare = 24

// ## One accident is one strike
//
// **Rule 7.** A dead disk fails many checks. Those of the first five days are too soon after its
// strike to earn another, and the later ones are excused while the partner is recovering.

fn is_too_soon(swap: Swap, now: Hour) -> Bool {
  swap.strikes.any(hour => now - hour < hours_between_strikes)
}

// Whether the latest loss has had its strike or a pardon, and the pieces are going back fast
// enough.
fn is_recovering(swap: Swap, loss: Loss, now: Hour) -> Bool {
  is_paid_for = swap.began >= loss.found_at or swap.strikes.any(hour => hour >= loss.found_at)
  is_paid_for and loss.keeps_pace(now)
}

// ## A copy that's gone or wrong

// The partner answered wrongly, collected a piece that it held, or said that it lacks one that it
// was sent. `loss` is the one that this copy is part of, which may have begun with it.
pub fn is_earned_by_loss(swap: Swap, loss: Loss, now: Hour) -> Bool {
  not is_too_soon(swap, now) and not is_recovering(swap, loss, now)
}

// ## A node that says swap=none

// Whether the copies that it was sent are held against it, like any other loss. That happens once
// between offers, and not if its grace period may simply have run out.
pub fn must_pay_for_no_swap(swap: Swap) -> Bool {
  not swap.has_paid_for_no_swap and swap.their_last_hour is none
}

// ## A missed check

// What the node knows of a partner when its checks run out.
pub data Facts { swap: Swap, loss: Loss, attendance: Attendance, restored: Restored, now: Hour }

// **Rule 6.** It's a strike only if a poll gave the partner a fair chance. One who didn't poll was
// just away, which its availability already reflects.
pub fn is_earned_by_miss(remote: RemoteCopy, facts: Facts) -> Bool {
  if is_too_soon(facts.swap, facts.now) { return false }

  // A copy that has been sent again is still part of the loss until it passes.
  is_in_loss = facts.loss.may_include(remote) or not remote.stage.is_held
  if is_in_loss and is_recovering(facts.swap, facts.loss, facts.now) { return false }

  could_answer = answerable_from(remote, facts) else return false
  too_late = remote.next_check.opens + hours_to_answer - hours_to_spare
  facts.attendance.was_seen(max(shown_from(remote), could_answer), too_late)
}

// The first hour whose polls count as having shown the check.
fn shown_from(remote: RemoteCopy) -> Int {
  opens = remote.next_check.opens

  // **Rule 5.** While the node's own copy was damaged, polls showed no check.
  if remote.next_check.is_restarted { return opens + 1 }

  // A poll on the last day of a missed check counts toward the one that replaced it.
  if remote.verdict is :failed(:missed) { opens - hours_to_spare } else { opens }
}

// The first hour in which nothing kept the partner from answering, or none if something still does.
fn answerable_from(remote: RemoteCopy, facts: Facts) -> Int? {
  // It was this node that didn't get to sending the piece.
  if remote.delivery.attempt is :held_up { return none }

  had_room = try had_room_from(remote, facts)
  could_get_piece = try could_get_piece_from(remote, facts.swap)
  knew_swap = hour_after(facts.swap.last_knew_no_swap)
  max(max(had_room, could_get_piece), knew_swap)
}

// The owner's older pieces may have been using its room. A node that's called says ERR quota. A
// member who makes the calls says nothing, and it takes a RESTORE to find that out.
fn had_room_from(remote: RemoteCopy, facts: Facts) -> Int? {
  room_since = try remote.delivery.room_since
  if facts.swap.is_offered or remote.stage.is_taken { return room_since }
  max(room_since, facts.restored.found_at)
}

// A node under notice neither sends nor collects a piece, whichever side calls.
fn could_get_piece_from(remote: RemoteCopy, swap: Swap) -> Int? {
  if not remote.stage.awaits_piece() { return 0 }
  if swap.notice is none { hour_after(swap.last_lifted) } else { none }
}

fn hour_after(event: Hour?) -> Int {
  if event is some(hour) { hour + 1 } else { 0 }
}
