// Decides when a partnership has gone bad, and when it has recovered.
import ./offers { min_availability }
import ./swaps { Reason, Swap }
import ./units { Hour, Percent }

const max_strikes = 3
const trial_hours = 7 * 24

// This is above `min_availability`, so that a notice doesn't come and go by the hour.
const recovered_availability = 30

pub type Step = carry_on | give_notice(Reason) | take_notice_back

pub fn review(swap: Swap, availability: Percent, now: Hour) -> Step {
  // A partner who is there, and whose checks pass, is never given notice.
  claim if swap.strikes.size < 3 and availability >= 20 { result is not :give_notice(_) }

  // Three strikes always leave a partner under a notice that only the owner can take back.
  claim if swap.recent_strikes(now) >= 3 {
    result is :give_notice(:failed_checks)
      or (result is :carry_on
        and swap.notice is some(notice)
        and notice.reason is not :unavailable
        and not (swap.is_offered and notice.reason is :partner_asked))
  }

  // The node takes back only a notice that it gave, for absence, and hasn't sent as LEAVE.
  claim if result is :take_notice_back {
    swap.notice?.reason == :unavailable and swap.notice?.is_sent == false
  }

  may_lift = swap.notice?.reason == :unavailable or swap.has_their_notice()
  if swap.notice is not none and not may_lift { return :carry_on }
  if swap.recent_strikes(now) >= max_strikes { return :give_notice(:failed_checks) }

  if swap.notice is some(notice) {
    if notice.is_sent or swap.has_their_notice() { return :carry_on }
    has_recovered = availability >= recovered_availability and not swap.has_ended(now)
    return if has_recovered { :take_notice_back } else { :carry_on }
  }

  if availability < min_availability and now >= swap.began + trial_hours {
    return :give_notice(:unavailable)
  }

  :carry_on
}
