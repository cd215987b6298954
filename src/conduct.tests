import ./losses { Loss }
import ./strikes
import ./swaps { Notice, Swaps, Terms }

// The step at hour `now`, for a partner who is always there and failed checks in these hours.
fn step_after(failures: [Hour], now: Hour) -> Step {
  var swaps = Swaps()
  swaps.agree("ana", "salta", Terms { gives: 0, takes: 0 }, 0)
  for hour in failures {
    if strikes.is_earned_by_loss(swaps.get("ana"), Loss().next(hour), hour) {
      swaps.add_strike("ana", hour)
    }
  }

  review(swaps.get("ana"), 100, now)
}

test "notice takes three strikes that are five days apart, within thirty days" {
  expect step_after([0, 120, 240], 240) == :give_notice(:failed_checks)
  expect step_after([0, 120, 239], 240) == :carry_on
  expect step_after([0, 120, 719], 719) == :give_notice(:failed_checks)
  expect step_after([0, 120, 719], 720) == :carry_on
}

// The step for a partner who is always there, with this notice on a swap that the owner offered.
fn step_under(notice: Notice, struck: List<Hour>) -> Step {
  terms = Terms { gives: 0, takes: 0 }
  review(
    Swap { location: "salta", terms, began: 0, notice, strikes: struck, is_offered: true },
    100,
    240,
  )
}

test "a notice for absence stays once it has been sent" {
  expect step_under(Notice { reason: :unavailable }, []) == :take_notice_back
  expect step_under(Notice { reason: :unavailable, is_sent: true }, []) == :carry_on
}

test "a node can't wait its strikes out under a notice of its own" {
  theirs = Notice { reason: :partner_asked, received: 130 }
  expect step_under(theirs, [0, 120]) == :carry_on
  expect step_under(theirs, [0, 120, 240]) == :give_notice(:failed_checks)
}
