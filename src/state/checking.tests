test "checks that are due by the clock open a page at a time, until all are answered" {
  var state = state_at(20)
  passed = state.time_at(Moment.epoch())
  for i in 0..250 {
    id: PieceId = i.zero_pad(64)
    state.add_piece(id, 1, i.zero_pad(32))
    state.pieces.entrust(id, "ana", 20)
    state.pieces.update_copy(id, "ana", remote => remote.judge(true, passed))
  }

  due = Moment.epoch() + 48h
  for (date, count) in [(due - 1us, 0), (due, 100), (due, 100), (due, 50), (due, 0)] {
    for _ in 0..2 { state.open_due_checks("ana", date) }
    open = state.pieces.checks_open_by("ana", 20, 250)
    expect open.size == count
    for id in open {
      answer = Answer { nonce: state.pieces.copy_at(id, "ana").next_check.nonce, digest: id }
      state.judge_answer("ana", id, answer, true, date)
    }
  }
}
