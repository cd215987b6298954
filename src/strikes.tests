import ./swaps { Notice, Terms }

const sound_swap = Swap { location: "salta", terms: Terms { gives: 1, takes: 1 }, began: 0 }

// Whether it's a strike when a check runs out in hour 172, for a partner who polled only once.
fn is_strike(remote: RemoteCopy, polled: Hour, swap: Swap = sound_swap) -> Bool {
  var attendance = Attendance(0)
  attendance.mark_seen(polled)
  is_earned_by_miss(remote, Facts {
    swap,
    loss: Loss(),
    attendance,
    restored: Restored {},
    now: 172,
  })
}

// The same, for a new copy whose check opened in hour 100.
fn is_ignored(follows_a_miss: Bool, polled: Hour) -> Bool {
  var remote = RemoteCopy(100)
  if follows_a_miss { remote.miss(100) }
  is_strike(remote, polled)
}

test is_ignored {
  false, 99  => false
  false, 100 => true
  false, 147 => true
  false, 148 => false
  true, 75   => false
  true, 76   => true
}

test "only polls after a notice has lifted, or after swap=none, count toward a strike" {
  swap =
    each(Swap { ..sound_swap, last_lifted: 110 }, Swap { ..sound_swap, last_knew_no_swap: 110 })
  expect not is_strike(RemoteCopy(100), 110, swap)
  expect is_strike(RemoteCopy(100), 111, swap)
}

test "under notice, a missed check is a strike only on a copy that needn't be sent" {
  swap = Swap { ..sound_swap, notice: Notice { reason: :owner_asked } }
  expect not is_strike(RemoteCopy(100), 100, swap)

  var taken = RemoteCopy(100, is_there: true)
  expect is_strike(taken, 100, swap)
  taken.lose(100)
  expect not is_strike(taken, 100, swap)
}

test "a poll counts toward a strike only once the node has stopped saying ERR quota" {
  var remote = RemoteCopy(100)
  remote.note_refusal(is_for_quota: true, 100)
  expect not is_strike(remote, 120)
  remote.note_refusal(is_for_quota: false, 120)
  expect not is_strike(remote, 119) and is_strike(remote, 120)
}

test "a deposit that was kept waiting is a strike only if it's then refused" {
  var remote = RemoteCopy(100)
  remote.hold_up()
  expect not is_strike(remote, 120)
  remote.note_refusal(is_for_quota: false, 110)
  remote.hold_up()
  expect is_strike(remote, 120)
}

test "strikes are five days apart, whatever they're for" {
  (struck, is_next) = each((52, true), (53, false))
  swap = Swap { ..sound_swap, strikes: [struck] }
  expect is_strike(RemoteCopy(100), 100, swap) == is_next
  expect is_earned_by_loss(swap, Loss().next(172), 172) == is_next
}
