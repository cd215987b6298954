// Returns the availability after this many hours, of a member who polls in those that pass a test.
fn availability_after(hours: Hour, polls: fn(Int) -> Bool) -> Percent {
  var attendance = Attendance(0)
  for hour in 0..=hours {
    if polls(hour) { attendance.mark_seen(hour) }
  }

  attendance.availability(hours)
}

test "a newcomer starts at half, and moves toward what's observed during a week" {
  expect availability_after(0, _ => true) == 50
  expect availability_after(84, _ => true) == 75
  expect availability_after(84, _ => false) == 25
  expect availability_after(168, _ => true) == 100
  expect availability_after(168, _ => false) == 0
}

test "a computer that's on for six hours a day is available a quarter of the time" {
  expect availability_after(2400, hour => hour % 24 < 6) == 25
}

test "only the last thirty days count" {
  expect availability_after(1000, hour => hour >= 280) == 100
  expect availability_after(1000, hour => hour > 280) == 99
  expect availability_after(1000, hour => hour < 280) == 0
}

test "polling again in the same hour adds nothing" {
  var attendance = Attendance(0)
  for _ in 0..500 { attendance.mark_seen(3) }
  expect attendance.availability(200) == 0
}
