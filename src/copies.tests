// The time on a node that has always been on.
fn at(hour: Hour) -> Time { Time { hour, date: Moment.epoch() + 1h * hour } }

fn passed_at(hour: Hour) -> RemoteCopy {
  var remote = RemoteCopy(hour)
  _ = remote.hand_out(hour)
  remote.judge(true, at(hour))
  remote
}

test "a copy counts only once it has passed a check" {
  var remote = RemoteCopy(0)
  expect not remote.counts(at(0))
  for _ in 0..2 { expect not remote.hand_out(0) }
  expect not remote.counts(at(0))
  remote.judge(true, at(0))
  expect remote.counts(at(0))
}

test "the next check opens after two days, and the pass lapses three days later" {
  remote = passed_at(10)
  expect not remote.is_check_open(57) and remote.is_check_open(58)
  expect remote.counts(at(129))
  expect not remote.counts(at(130))
}

test "a pass lapses by the count or by the clock, whichever comes first" {
  remote = passed_at(10)
  expect remote.counts(Time { hour: 10, date: at(130).date - 1us })
  expect not remote.counts(Time { hour: 10, date: at(130).date })
  expect remote.counts(Time { hour: 129, date: at(0).date })
  expect not remote.counts(Time { hour: 130, date: at(0).date })
}

test "each kind of failure stops a copy from counting, and changes the question" {
  var remote = passed_at(10)
  asked = copy remote.next_check
  match each(Failure.all) {
    :wrong => remote.judge(false, at(60))
    :missed => remote.miss(60)
    :lost => expect remote.hand_out(60)
  }

  expect not remote.counts(at(60))
  expect remote.next_check.nonce != asked.nonce
}

test "every byte of a piece is in some spot" {
  size = 2 * spots.max_length + 1
  all = List.filled_by(3, draw => SpotCheck { ..new_check(0), draw }.spot(size))
  expect all.map(spot => (spot.offset, spot.length))
    == [(0, 65_536), (65_536, 65_536), (131_072, 1)]
}
