// These tests break each rule on purpose, which the commands never do.

test "pieces can't be discarded an hour early, but their partner can withdraw them" {
  expect not is_allowed(730, state => { _ = state.deposits.discard("ana", 1) })
  expect is_allowed(731, state => { _ = state.deposits.discard("ana", 1) })
  expect is_allowed(11, state => state.withdraw("ana", piece))
}

test "a withdrawal excuses only its own piece, and only in its own change" {
  other: PieceId = "b".repeat(64)
  var before = state_at(11)
  before.swaps.agree("beto", "jujuy", Terms { gives: 1, takes: 1 }, 0)
  before.deposit("beto", piece, Deposit { size: 5, file: "1".repeat(32) })
  before.deposit("beto", other, Deposit { size: 5, file: "2".repeat(32) })
  expect is_allowed_from(before, state => state.withdraw("beto", piece))

  victim = each("ana", "beto")
  expect not is_allowed_from(before, state => {
    state.withdraw("beto", piece)
    _ = state.deposits.discard(victim, 1)
  })

  before.withdraw("beto", piece)
  before.deposit("beto", piece, Deposit { size: 5, file: "3".repeat(32) })
  expect not is_allowed_from(before, state => { _ = state.deposits.discard("beto", 1) })
}

test "a grace period can't be cut short by backdating it or by skipping hours" {
  expect not is_allowed(20, state => { state.hour += 2 })
  expect not is_allowed(20, state => {
    state.swaps.pardon("ana", 20)
    state.swaps.give_notice("ana", :owner_asked)
    state.swaps.receive_notice("ana", 9)
  })
}

test "pieces are discarded by the length that their grace period started with" {
  hours = each(168, 2160)
  var before = state_at(20)
  before.swaps.pardon("ana", 20)
  before.swaps.set_grace(hours)
  before.swaps.give_notice("ana", :owner_asked)
  before.swaps.receive_notice("ana", 20)
  before.swaps.set_grace(720)

  before.hour = 20 + hours
  expect not is_allowed_from(before, state => { _ = state.deposits.discard("ana", 1) })
  before.hour += 1
  expect is_allowed_from(before, state => { _ = state.deposits.discard("ana", 1) })
}

test "a grace period that's running can't be given a new length" {
  hours = each(168, 720, 2160)
  expect (hours == 720) == is_allowed(10, state => {
    state.swaps.set_grace(hours)
    state.swaps.pardon("ana", 10)
    state.swaps.give_notice("ana", :owner_asked)
    state.swaps.receive_notice("ana", 10)
  })
}

test "a grace period that was drawn out can't be cut short, or its pieces discarded sooner" {
  var before = state_at(20)
  before.swaps.note_their_grace("ana", 1000, 20)
  before.swaps.note_their_grace("ana", none, 20)
  expect not is_allowed_from(before, state => { state.swaps = state_at(20).swaps })

  before.hour = each(1020, 1021)
  expect is_allowed_from(before, state => { _ = state.deposits.discard("ana", 1) })
    == (before.hour == 1021)
}

test "an hour can't be counted after 24 with no poll" {
  expect is_allowed(23, state => { state.hour += 1 })
  expect not is_allowed(24, state => { state.hour += 1 })

  var before = state_at(100)
  _ = before.mark_seen("beto")
  before.hour = each(124, 125)
  expect is_allowed_from(before, state => { state.hour += 1 }) == (before.hour == 124)
}

test "a partner can't be asked to hold more than it offered" {
  size = each(1 << 20, (1 << 20) + 1)
  expect (size == 1 << 20) == is_allowed(20, state => {
    state.add_piece(piece, size, "1".repeat(32))
    state.pieces.entrust(piece, "ana", 20)
  })
}

test "a piece can't be taken under notice, or without a swap" {
  name = each("ana", "beto")
  var open = Swaps()
  open.set_space(1)
  open.agree(name, "salta", Terms { gives: 1, takes: 1 }, 0)
  expect not is_allowed(20, state => {
    _ = state.deposits.put(open, name, "b".repeat(64), Deposit { size: 5, file: "1".repeat(32) })
  })
}

test "a swap can't be closed or shrunk from under its pieces" {
  expect not is_allowed(731, state => state.swaps.close("ana"))
  expect not is_allowed(
    20,
    state => state.swaps.agree("ana", "salta", Terms { gives: 1, takes: 0 }, 20),
  )
  expect is_allowed(731, state => { _ = state.clear_out("ana") })
}

test "a pass can't be made up, dated ahead, or brought back after a failure" {
  var before = state_at(20)
  before.add_piece(piece, 5, "1".repeat(32))
  before.pieces.entrust(piece, "ana", 20)
  expect not is_allowed_from(before, state => record_pass(edit state, 20))

  before.hand_out("ana", piece)
  expect not is_allowed_from(before, state => record_pass(edit state, 21))
  expect is_allowed_from(before, state => record_pass(edit state, 20))

  record_pass(edit before, 20)
  passed = before.pieces.copy_at(piece, "ana")
  expect not is_allowed_from(before, state => record_pass(edit state, 20, Moment.epoch() + 1h))
  before.hour = 21
  expect not is_allowed_from(before, state => record_pass(edit state, 21))

  before.hand_out("ana", piece)
  expect not is_allowed_from(before, state => state.pieces.update_copy(piece, "ana", remote => {
    remote = passed
  }))
}

fn record_pass(edit state: State, hour: Hour, date: Moment = Moment.epoch()) {
  state.pieces.update_copy(piece, "ana", remote => remote.judge(true, Time { hour, date }))
}

test "a piece's file can't be marked for deletion" {
  expect not is_allowed(20, state => state.release_file(file))

  var before = state_at(20)
  before.add_piece(piece, 5, "1".repeat(32))
  expect not is_allowed_from(before, state => state.release_file("1".repeat(32)))
}

test "a piece can't be put in a file that's unfinished, or marked for deletion" {
  loose: FileId = "1".repeat(32)
  var before = state_at(20)
  before.swaps.pardon("ana", 20)
  before.begin_file(loose)
  is_deposit = each(true, false)
  expect is_allowed_from(before, state => {
    state.finish_file(loose)
    put_piece(edit state, is_deposit, loose)
  })

  expect not is_allowed_from(before, state => put_piece(edit state, is_deposit, loose))

  // A write that takes two hours is given up.
  for _ in 0..2 { _ = before.begin_next_hour() }
  expect before.finish_file(loose) fails :busy
  expect not is_allowed_from(before, state => {
    state.forget_files([loose])
    put_piece(edit state, is_deposit, loose)
  })
}

fn put_piece(edit state: State, is_deposit: Bool, holder: FileId) {
  if is_deposit {
    state.deposit("ana", piece, Deposit { size: 5, file: holder })
  } else {
    state.add_piece(piece, 5, holder)
  }
}
