import ./swaps { Notice, Swaps, Terms }

// Whether a check that opened in hour 100 was ignored by a partner who polled only in this hour.
fn is_ignored(follows_a_miss: Bool, polled: Hour) -> Bool {
  var remote = RemoteCopy(100), attendance = Attendance(0)
  if follows_a_miss { remote.miss(100) }
  attendance.mark_seen(polled)
  was_ignored(remote, attendance)
}

test is_ignored {
  false, 99  => false
  false, 100 => true
  false, 147 => true
  false, 148 => false
  true, 75   => false
  true, 76   => true
}

// The step at hour `now`, for a partner who is always there and failed checks in these hours.
fn step_after(failures: [Hour], now: Hour) -> Step {
  var swaps = Swaps()
  swaps.agree("ana", "salta", Terms { gives: 0, takes: 0 }, 0)
  for hour in failures { swaps.add_strike("ana", hour) }
  review(swaps.get("ana"), 100, now)
}

test "notice takes three strikes that are five days apart, within thirty days" {
  expect step_after([0, 120, 240], 240) == :give_notice(:failed_checks)
  expect step_after([0, 120, 239], 240) == :carry_on
  expect step_after([0, 120, 719], 719) == :give_notice(:failed_checks)
  expect step_after([0, 120, 719], 720) == :carry_on
}

// The step for a partner who is always there, with this notice on a swap that the owner offered.
fn step_under(notice: Notice, strikes: List<Hour>) -> Step {
  terms = Terms { gives: 0, takes: 0 }
  review(Swap { location: "salta", terms, began: 0, notice, strikes, is_offered: true }, 100, 240)
}

test "a notice for absence stays once it has been sent" {
  expect step_under(Notice { reason: :unavailable }, []) == :take_notice_back
  expect step_under(Notice { reason: :unavailable, is_sent: true }, []) == :carry_on
}

test "a node can't wait its strikes out under a notice of its own" {
  theirs = Notice { reason: :partner_asked, received: 130 }
  expect step_under(theirs, [0, 120]) == :carry_on
  expect step_under(theirs, [0, 120, 240]) == :give_notice(:failed_checks)
}
