// Decides when a partnership has gone bad, and when it has recovered.
import ./attendance { Attendance }
import ./copies { RemoteCopy, hours_to_answer }
import ./offers { min_availability }
import ./pieces { Restored }
import ./swaps { Reason, Swap }
import ./units { Hour, Percent }

const max_strikes = 3
const trial_hours = 7 * 24

// This is above `min_availability`, so that a notice doesn't come and go by the hour.
const recovered_availability = 30

pub type Step = carry_on | give_notice(Reason) | take_notice_back

pub fn review(swap: Swap, availability: Percent, now: Hour) -> Step {
  // A partner who is there, and whose checks pass, is never given notice.
  claim if swap.strikes.size < 3 and availability >= 20 { result is not :give_notice(_) }

  // Three strikes always leave a partner under a notice that only the owner can take back.
  claim if swap.recent_strikes(now) >= 3 {
    result is :give_notice(:failed_checks)
      or (result is :carry_on
        and swap.notice is some(notice)
        and notice.reason is not :unavailable
        and not (swap.is_offered and notice.reason is :partner_asked))
  }

  // The node takes back only a notice that it gave, for absence, and hasn't sent as LEAVE.
  claim if result is :take_notice_back {
    swap.notice?.reason == :unavailable and swap.notice?.is_sent == false
  }

  may_lift = swap.notice?.reason == :unavailable or swap.has_their_notice()
  if swap.notice is not none and not may_lift { return :carry_on }
  if swap.recent_strikes(now) >= max_strikes { return :give_notice(:failed_checks) }

  if swap.notice is some(notice) {
    if notice.is_sent or swap.has_their_notice() { return :carry_on }
    has_recovered = availability >= recovered_availability and not swap.has_ended(now)
    return if has_recovered { :take_notice_back } else { :carry_on }
  }

  if availability < min_availability and now >= swap.began + trial_hours {
    return :give_notice(:unavailable)
  }

  :carry_on
}

// Whether the partner was shown an overdue check with a day to spare. If not, it was just away,
// which its availability already reflects. Polls before `earliest` don't count.
pub fn was_ignored(remote: RemoteCopy, attendance: Attendance, earliest: Int = 0) -> Bool {
  opens = remote.next_check.opens

  from = if remote.next_check.is_restarted {
    opens + 1  // **Rule 5.** Polls showed no check until partway through that hour.
  } else if remote.verdict is :failed(:missed) {
    opens - 24  // A poll on the last day of a missed check counts toward the one that replaced it.
  } else {
    opens
  }

  attendance.was_seen(max(from, earliest), opens + hours_to_answer - 24)
}

// The first hour in which a poll gave the partner a fair chance at this copy's check, if there has
// been one.
pub fn askable_from(remote: RemoteCopy, swap: Swap, restored: Restored) -> Int? {
  // **Rule 6.** The owner's older pieces may have been using its room. A member who makes the
  // calls doesn't say so, and it takes a RESTORE to find that out.
  had_room = match remote.shortage {
    some(:lasting) => return none
    some(:ended(hour)) => hour
    none => if swap.is_offered or remote.is_taken() { 0 } else { restored.found_at }
  }

  // **Rule 5.** It was this node that didn't get to sending the piece.
  if remote.next_check.deposit is :held_up { return none }

  // **Rule 6.** A node under notice neither sends nor collects a piece, whichever side calls.
  if remote.awaits_piece() and swap.notice is not none { return none }
  could_get_piece = if remote.awaits_piece() { hour_after(swap.last_lifted) } else { 0 }

  // **Rule 6.** Nothing is asked of a node that knows no swap.
  max(max(had_room, could_get_piece), hour_after(swap.last_denied))
}

fn hour_after(event: Hour?) -> Int {
  if event is some(hour) { hour + 1 } else { 0 }
}
