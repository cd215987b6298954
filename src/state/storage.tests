test "a write that was cut off is given up after two hours, even if they aren't counted" {
  var state = State { hour: each(0, 23, 24), uncounted_hours: each(0, 9) }
  state.begin_file(file)
  _ = state.begin_next_hour()
  expect state.unneeded_files() == []
  _ = state.begin_next_hour()
  expect state.unneeded_files() == [file]
}

test "damage to a file that has been replaced isn't held against the new one" {
  var state = State {}
  for holder in ["1", "2"] { state.add_piece(piece, 5, holder.repeat(32)) }
  expect state.pieces.mark_damaged(piece, "1".repeat(32)) fails :busy
  expect state.pieces.wanted_count() == 0
}

test "releases that are held back don't take up the page" {
  var state = state_at(20)
  for i in 0..250 {
    state.add_piece(i.zero_pad(64), 1, i.zero_pad(32))
    state.pieces.entrust(i.zero_pad(64), "ana", 20)
    state.forget_piece(i.zero_pad(64))
    if i < 120 { state.pieces.recall(i.zero_pad(64), 1) }
  }

  expect state.pieces.releases_for("ana") == List.filled_by(100, i => (120 + i).zero_pad(64))
}
