// These tests break each rule in `State.rules` on purpose, which the commands never do.

const piece: PieceId = "a".repeat(64)
const file: FileId = "f".repeat(32)

// Ana has a deposit, and received notice in hour 10.
fn state_at(hour: Hour) -> State {
  var state = State { hour }
  state.swaps.set_space(10)
  state.swaps.agree("ana", "salta", Terms { gives: 1, takes: 1 }, 0)
  state.deposit("ana", piece, Deposit { size: 5, file })
  state.swaps.give_notice("ana", :owner_asked)
  state.swaps.receive_notice("ana", 10)
  state
}

fn is_allowed(hour: Hour, make_edit: fn(edit State) fails Refusal) -> Bool {
  is_allowed_from(state_at(hour), make_edit)
}

fn is_allowed_from(before: State, make_edit: fn(edit State) fails Refusal) -> Bool {
  var after = copy before, tx = saved_state.fake_tx("", Moment.epoch())
  make_edit(edit after)
  saved_state.run_rules(before, after, edit tx)
  tx.broken_rule is none
}

test "pieces can't be discarded an hour early, but their partner can withdraw them" {
  expect not is_allowed(730, state => { _ = state.deposits.discard("ana", 1) })
  expect is_allowed(731, state => { _ = state.deposits.discard("ana", 1) })
  expect is_allowed(11, state => state.withdraw("ana", piece))
}

test "a withdrawal excuses only its own piece, and only in its own change" {
  other: PieceId = "b".repeat(64)
  var before = state_at(11)
  before.swaps.agree("beto", "jujuy", Terms { gives: 1, takes: 1 }, 0)
  before.deposit("beto", piece, Deposit { size: 5, file: "1".repeat(32) })
  before.deposit("beto", other, Deposit { size: 5, file: "2".repeat(32) })
  expect is_allowed_from(before, state => state.withdraw("beto", piece))

  victim = each("ana", "beto")
  expect not is_allowed_from(before, state => {
    state.withdraw("beto", piece)
    _ = state.deposits.discard(victim, 1)
  })

  before.withdraw("beto", piece)
  before.deposit("beto", piece, Deposit { size: 5, file: "3".repeat(32) })
  expect not is_allowed_from(before, state => { _ = state.deposits.discard("beto", 1) })
}

test "a grace period can't be cut short by backdating it or by skipping hours" {
  expect not is_allowed(20, state => { state.hour += 2 })
  expect not is_allowed(20, state => {
    state.swaps.pardon("ana", 20)
    state.swaps.give_notice("ana", :owner_asked)
    state.swaps.receive_notice("ana", 9)
  })
}

test "pieces are discarded by the length that their grace period started with" {
  hours = each(168, 2160)
  var before = state_at(20)
  before.swaps.pardon("ana", 20)
  before.swaps.set_grace(hours)
  before.swaps.give_notice("ana", :owner_asked)
  before.swaps.receive_notice("ana", 20)
  before.swaps.set_grace(720)

  before.hour = 20 + hours
  expect not is_allowed_from(before, state => { _ = state.deposits.discard("ana", 1) })
  before.hour += 1
  expect is_allowed_from(before, state => { _ = state.deposits.discard("ana", 1) })
}

test "a grace period that's running can't be given a new length" {
  hours = each(168, 720, 2160)
  expect (hours == 720) == is_allowed(10, state => {
    state.swaps.set_grace(hours)
    state.swaps.pardon("ana", 10)
    state.swaps.give_notice("ana", :owner_asked)
    state.swaps.receive_notice("ana", 10)
  })
}

test "a grace period that was drawn out can't be cut short, or its pieces discarded sooner" {
  var before = state_at(20)
  before.swaps.note_their_grace("ana", 1000, 20)
  before.swaps.note_their_grace("ana", none, 20)
  expect not is_allowed_from(before, state => { state.swaps = state_at(20).swaps })

  before.hour = each(1020, 1021)
  expect is_allowed_from(before, state => { _ = state.deposits.discard("ana", 1) })
    == (before.hour == 1021)
}

test "a swap that has ended isn't drawn out, since some of its pieces may be gone" {
  var state = state_at(731)
  state.swaps.note_their_grace("ana", 1000, 731)
  expect state.ended_swaps() == ["ana"]
}

test "an hour can't be counted after 24 with no poll" {
  expect is_allowed(23, state => { state.hour += 1 })
  expect not is_allowed(24, state => { state.hour += 1 })

  var before = state_at(100)
  _ = before.mark_seen("beto")
  before.hour = each(124, 125)
  expect is_allowed_from(before, state => { state.hour += 1 }) == (before.hour == 124)
}

test "a write that was cut off is given up after two hours, even if they aren't counted" {
  var state = State { hour: each(0, 23, 24), uncounted_hours: each(0, 9) }
  state.begin_file(file)
  _ = state.begin_next_hour()
  expect state.unneeded_files() == []
  _ = state.begin_next_hour()
  expect state.unneeded_files() == [file]
}

test "a swap that has ended can't be pardoned, since some of its pieces may be gone" {
  var state = state_at(731)
  expect state.swaps.pardon("ana", 731) fails :ended
  expect state.swaps.pardon("ana", 730) succeeds
}

test "a pardon in the moment that a swap has ended counts as one with no swap" {
  var state = state_at(10)
  _ = state.mark_seen("ana")
  state.hour = 731
  state.pardon("ana")
  expect state.ended_swaps() == ["ana"]
  state.hour = 999
  expect state.availability("ana") == 50
}

test "a full pardon needs no notice, and clears the strikes" {
  var state = State {}
  state.swaps.set_space(1)
  expect state.propose("ana", "salta", Terms { gives: 1, takes: 1 }, "home") is :accept
  state.swaps.add_strike("ana", 0)
  state.hour = 100
  expect state.availability("ana") == 20
  expect state.pardon("ana") fails :no_notice

  state.hour = 101
  state.pardon("ana")
  expect state.swaps.get("ana").strikes == [] and state.swaps.get("ana").began == 101
}

test "with no swap, the week starts at the next poll, and the last one keeps the hours running" {
  var state = State {}
  _ = state.mark_seen("ana")
  state.hour = 500
  _ = state.mark_seen("ana")
  state.pardon("ana")
  expect state.is_counting_hours()

  polls_again = each(true, false)
  if polls_again { expect not state.mark_seen("ana") }
  state.hour = 584
  expect state.availability("ana") == if polls_again { 25 } else { 50 }
}

test "a partner can't be asked to hold more than it offered" {
  size = each(1 << 20, (1 << 20) + 1)
  expect (size == 1 << 20) == is_allowed(20, state => {
    state.add_piece(piece, size, "1".repeat(32))
    state.pieces.entrust(piece, "ana", 20)
  })
}

test "damage to a file that has been replaced isn't held against the new one" {
  var state = State {}
  for holder in ["1", "2"] { state.add_piece(piece, 5, holder.repeat(32)) }
  expect state.pieces.mark_damaged(piece, "1".repeat(32)) fails :busy
  expect state.pieces.wanted_count() == 0
}

test "a piece can't be taken under notice, or without a swap" {
  name = each("ana", "beto")
  var open = Swaps()
  open.set_space(1)
  open.agree(name, "salta", Terms { gives: 1, takes: 1 }, 0)
  expect not is_allowed(20, state => {
    _ = state.deposits.put(open, name, "b".repeat(64), Deposit { size: 5, file: "1".repeat(32) })
  })
}

test "a swap can't be closed or shrunk from under its pieces" {
  expect not is_allowed(731, state => state.swaps.close("ana"))
  expect not is_allowed(
    20,
    state => state.swaps.agree("ana", "salta", Terms { gives: 1, takes: 0 }, 20),
  )
  expect is_allowed(731, state => { _ = state.clear_out("ana") })
}

test "a pass can't be made up, dated ahead, or brought back after a failure" {
  var before = state_at(20)
  before.add_piece(piece, 5, "1".repeat(32))
  before.pieces.entrust(piece, "ana", 20)
  expect not is_allowed_from(before, state => record_pass(edit state, 20))

  before.hand_out("ana", piece)
  expect not is_allowed_from(before, state => record_pass(edit state, 21))
  expect is_allowed_from(before, state => record_pass(edit state, 20))

  record_pass(edit before, 20)
  passed = before.pieces.copy_at(piece, "ana")
  expect not is_allowed_from(before, state => record_pass(edit state, 20, Moment.epoch() + 1h))
  before.hour = 21
  expect not is_allowed_from(before, state => record_pass(edit state, 21))

  before.hand_out("ana", piece)
  expect not is_allowed_from(before, state => state.pieces.update_copy(piece, "ana", remote => {
    remote = passed
  }))
}

fn record_pass(edit state: State, hour: Hour, date: Moment = Moment.epoch()) {
  state.pieces.update_copy(piece, "ana", remote => remote.judge(true, Time { hour, date }))
}

test "a piece's file can't be marked for deletion" {
  expect not is_allowed(20, state => state.release_file(file))

  var before = state_at(20)
  before.add_piece(piece, 5, "1".repeat(32))
  expect not is_allowed_from(before, state => state.release_file("1".repeat(32)))
}

test "a piece can't be put in a file that's unfinished, or marked for deletion" {
  loose: FileId = "1".repeat(32)
  var before = state_at(20)
  before.swaps.pardon("ana", 20)
  before.begin_file(loose)
  is_deposit = each(true, false)
  expect is_allowed_from(before, state => {
    state.finish_file(loose)
    put_piece(edit state, is_deposit, loose)
  })

  expect not is_allowed_from(before, state => put_piece(edit state, is_deposit, loose))

  // A write that takes two hours is given up.
  for _ in 0..2 { _ = before.begin_next_hour() }
  expect before.finish_file(loose) fails :busy
  expect not is_allowed_from(before, state => {
    state.forget_files([loose])
    put_piece(edit state, is_deposit, loose)
  })
}

fn put_piece(edit state: State, is_deposit: Bool, holder: FileId) {
  if is_deposit {
    state.deposit("ana", piece, Deposit { size: 5, file: holder })
  } else {
    state.add_piece(piece, 5, holder)
  }
}

test "upkeep that takes more than one batch is finished by the next" {
  var state = State {}
  state.swaps.set_space(10)
  state.swaps.agree("ana", "salta", Terms { gives: 10, takes: 10 }, 0)
  for i in 0..=batch_size {
    state.deposit("ana", i.zero_pad(64), Deposit { size: 1, file: i.zero_pad(32) })
    state.add_piece(i.zero_pad(64), 1, "a{i.zero_pad(31)}")
    state.pieces.entrust(i.zero_pad(64), "ana", 0)
  }

  state.swaps.give_notice("ana", :owner_asked)
  state.swaps.receive_notice("ana", 0)
  state.hour = 721
  expect not state.expire_checks("ana") and state.expire_checks("ana")
  expect state.pieces.rows.all().values().all(row => row.copies["ana"].verdict is :failed(:missed))

  expect not state.clear_out("ana") and state.swaps.promised() == 10
  expect state.clear_out("ana") and state.swaps.promised() == 0
  expect state.pieces.bytes_entrusted_to("ana") == 0 and state.loose_files.size() == batch_size + 1
}

test "checks that are due by the clock open a page at a time, until all are answered" {
  var state = state_at(20)
  passed = state.time_at(Moment.epoch())
  for i in 0..250 {
    id: PieceId = i.zero_pad(64)
    state.add_piece(id, 1, i.zero_pad(32))
    state.pieces.entrust(id, "ana", 20)
    state.pieces.update_copy(id, "ana", remote => remote.judge(true, passed))
  }

  due = Moment.epoch() + 48h
  for (date, count) in [(due - 1us, 0), (due, 100), (due, 100), (due, 50), (due, 0)] {
    for _ in 0..2 { state.open_due_checks("ana", date) }
    open = state.pieces.checks_open_by("ana", 20, 250)
    expect open.size == count
    for id in open {
      answer = Answer { nonce: state.pieces.copy_at(id, "ana").next_check.nonce, digest: id }
      state.judge_answer("ana", id, answer, true, date)
    }
  }
}

test "releases that are held back don't take up the page" {
  var state = state_at(20)
  for i in 0..250 {
    state.add_piece(i.zero_pad(64), 1, i.zero_pad(32))
    state.pieces.entrust(i.zero_pad(64), "ana", 20)
    state.forget_piece(i.zero_pad(64))
    if i < 120 { state.pieces.recall(i.zero_pad(64), 1) }
  }

  expect state.pieces.releases_for("ana") == List.filled_by(100, i => (120 + i).zero_pad(64))
}

test "kept pieces become copies only as far as the swap has room, and leave with the swap" {
  var state = state_at(20)
  state.swaps.pardon("ana", 20)
  for i in 0..3 {
    state.add_piece(i.zero_pad(64), 1 << 19, i.zero_pad(32))
    if i > 0 or each(true, false) { state.pieces.note_kept(i.zero_pad(64), "ana", 0) }
  }

  expect is_allowed_from(state, draft => draft.take_up_kept("ana"))
  state.take_up_kept("ana")
  copies = state.pieces.rows.all().values().filter_map(row => row.copies.get("ana")?.stage)
  expect copies == [:sent, :sent]

  expect state.pieces.forget_partner("ana", 3)
  expect state.pieces.rows.all().values().all(row => row.kept_by.is_empty())
}
