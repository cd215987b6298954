test "a swap that has ended isn't drawn out, since some of its pieces may be gone" {
  var state = state_at(731)
  state.swaps.note_their_grace("ana", 1000, 731)
  expect state.ended_swaps() == ["ana"]
}

test "a swap that has ended can't be pardoned, since some of its pieces may be gone" {
  var state = state_at(731)
  expect state.swaps.pardon("ana", 731) fails :ended
  expect state.swaps.pardon("ana", 730) succeeds
}

test "a pardon in the moment that a swap has ended counts as one with no swap" {
  var state = state_at(10)
  _ = state.mark_seen("ana")
  state.hour = 731
  state.pardon("ana")
  expect state.ended_swaps() == ["ana"]
  state.hour = 999
  expect state.availability("ana") == 50
}

test "a full pardon needs no notice, and clears the strikes" {
  var state = State {}
  state.swaps.set_space(1)
  expect state.propose("ana", "salta", Terms { gives: 1, takes: 1 }, "home") is :accept
  state.swaps.add_strike("ana", 0)
  state.hour = 100
  expect state.availability("ana") == 20
  expect state.pardon("ana") fails :no_notice

  state.hour = 101
  state.pardon("ana")
  expect state.swaps.get("ana").strikes == [] and state.swaps.get("ana").began == 101
}

test "with no swap, the week starts at the next poll, and the last one keeps the hours running" {
  var state = State {}
  _ = state.mark_seen("ana")
  state.hour = 500
  _ = state.mark_seen("ana")
  state.pardon("ana")
  expect state.is_counting_hours()

  polls_again = each(true, false)
  if polls_again { expect not state.mark_seen("ana") }
  state.hour = 584
  expect state.availability("ana") == if polls_again { 25 } else { 50 }
}

test "upkeep that takes more than one batch is finished by the next" {
  var state = State {}
  state.swaps.set_space(10)
  state.swaps.agree("ana", "salta", Terms { gives: 10, takes: 10 }, 0)
  for i in 0..=batch_size {
    state.deposit("ana", i.zero_pad(64), Deposit { size: 1, file: i.zero_pad(32) })
    state.add_piece(i.zero_pad(64), 1, "a{i.zero_pad(31)}")
    state.pieces.entrust(i.zero_pad(64), "ana", 0)
  }

  state.swaps.give_notice("ana", :owner_asked)
  state.swaps.receive_notice("ana", 0)
  state.hour = 721
  expect not state.expire_checks("ana") and state.expire_checks("ana")
  expect state.pieces.rows.all().values().all(row => row.copies["ana"].verdict is :failed(:missed))

  expect not state.clear_out("ana") and state.swaps.promised() == 10
  expect state.clear_out("ana") and state.swaps.promised() == 0
  expect state.pieces.bytes_entrusted_to("ana") == 0 and state.loose_files.size() == batch_size + 1
}
