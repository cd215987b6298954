import ./copies { RemoteCopy }

fn upgraded(stage: StageV1, was_taken: Bool, shortage: Shortage? = none) -> RemoteCopy {
  next_check = SpotCheckV1 { opens: 5, nonce: "7".repeat(32), draw: 3, deposit: :held_up }
  RemoteCopy.upgrade(RemoteCopyV1 { stage, verdict: :unchecked, next_check, was_taken, shortage })
}

test "an old copy has got as far as its fields said, before and after it's collected or lost" {
  (stage, was_taken) = (each(StageV1.all), each(false, true))
  var remote = upgraded(stage, was_taken)
  expect remote.stage.is_unsent == (stage is :assigned) and remote.stage.is_held == (stage is :held)
  expect remote.stage.is_taken == (was_taken or stage is :held)

  is_lost = each(false, true)
  if is_lost { remote.lose(9) } else { expect remote.hand_out(9) == (stage is :held) }
  expect remote.stage.is_unsent == is_lost and not remote.stage.is_held
  expect remote.stage.is_taken == was_taken
}

test "an old copy keeps its check, and what held its deposit back" {
  remote = upgraded(:assigned, false, :lasting)
  expect remote.next_check == SpotCheck { opens: 5, nonce: "7".repeat(32), draw: 3 }
  expect remote.delivery == Delivery { attempt: :held_up, room_since: none }
  expect upgraded(:assigned, false, :ended(4)).delivery.room_since == 4
  expect upgraded(:assigned, false).delivery.room_since == 0
}
