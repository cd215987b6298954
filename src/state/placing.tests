test "kept pieces become copies only as far as the swap has room, and leave with the swap" {
  var state = state_at(20)
  state.swaps.pardon("ana", 20)
  for i in 0..3 {
    state.add_piece(i.zero_pad(64), 1 << 19, i.zero_pad(32))
    if i > 0 or each(true, false) { state.pieces.note_kept(i.zero_pad(64), "ana", 0) }
  }

  expect is_allowed_from(state, draft => draft.take_up_kept("ana"))
  state.take_up_kept("ana")
  copies = state.pieces.rows.all().values().filter_map(row => row.copies.get("ana")?.stage)
  expect copies == [:taken, :taken]

  expect state.pieces.forget_partner("ana", 3)
  expect state.pieces.rows.all().values().all(row => row.kept_by.is_empty())
}
