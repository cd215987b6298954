// What the tests of the State's parts share.

const piece: PieceId = "a".repeat(64)
const file: FileId = "f".repeat(32)

// Ana has a deposit, and received notice in hour 10.
fn state_at(hour: Hour) -> State {
  var state = State { hour }
  state.swaps.set_space(10)
  state.swaps.agree("ana", "salta", Terms { gives: 1, takes: 1 }, 0)
  state.deposit("ana", piece, Deposit { size: 5, file })
  state.swaps.give_notice("ana", :owner_asked)
  state.swaps.receive_notice("ana", 10)
  state
}

fn is_allowed(hour: Hour, make_edit: fn(edit State) fails Refusal) -> Bool {
  is_allowed_from(state_at(hour), make_edit)
}

fn is_allowed_from(before: State, make_edit: fn(edit State) fails Refusal) -> Bool {
  var after = copy before, tx = saved_state.fake_tx("", Moment.epoch())
  make_edit(edit after)
  saved_state.run_rules(before, after, edit tx)
  tx.broken_rule is none
}
