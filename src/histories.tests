// Runs generated histories on the State, and compares it with a plain model of space, counted
// hours, availability, grace periods, deposits, releases and the copies that count. After each
// step, `State.rules` also has to accept the change.
import codec
import server/saved_state
import ./copies { Answer }
import ./deposits { Deposit, DepositKey }
import ./notices
import ./protection
import ./refusal { Refusal }
import ./replies
import ./requests { Standing }
import ./state { State }
import ./swaps { Terms }
import ./units { GraceHours, Time, id_of }

type Member = ana | beto
type Label = one | two
type Amount = Int where 1 <= it <= 3

table Delay | hours: Int {
  an_hour   | 1
  two_days  | 48
  five_days | 120
  a_month   | 720
}

// Each is a sum of delays, so that a history can stop in a grace period's last hour.
table Grace    | hours: GraceHours {
  a_week       | 168
  a_month      | 720
  three_months | 2160
}

// What a member's node shows at a poll.
table Sign     | standing: Standing {
  active       | :active
  notice       | :notice
  last_hour    | :grace(0)
  a_month      | :grace(720)
  three_months | :grace(2160)
}

type Step =
  | set_space(Amount)
  | set_grace(Grace)
  | propose(Member, Amount)
  | offer(Member, Amount)
  | hear(Member, Sign)
  | lose(Member, knows_swap: Bool)
  | find_kept(Member, Label)
  | deposit(Member, Label)
  | withdraw(Member, Label)
  | end(Member, is_received: Bool)
  | pardon(Member)
  | add(Label)
  | forget(Label)
  | recall(Label)
  | work(Member, is_honest: Bool)
  | collect(Member, Label)
  | doubt(Member)
  | damage(Label)
  | pass(Delay, is_reachable: Bool)
  | set_clock(Delay, is_forward: Bool)

data Model {
  hour: Int = 0,
  date: Moment = Moment.epoch(),
  silent_hours: Int = 0,                // how many have been counted in a row with no poll
  was_polled: Bool = false,             // in this hour
  polls: Set<(Text, Int)> = Set(),      // who polled in which hour
  first_hours: Map<Text, Int> = Map(),  // when each member's first week began
  space: Int = 3,
  promised: Map<Text, Int> = Map(),
  offered: Set<Text> = Set(),  // the swaps that the owner offered
  grace: Int = 720,
  hours_left: Map<Text, Int> = Map(),    // in each grace period that has started
  grace_starts: Map<Text, Int> = Map(),  // the hour in which each of those started
  shown_ends: Map<Text, Int> = Map(),    // the last hour of each that a called node last showed
  deposits: Set<DepositKey> = Set(),
  passes: Map<(Text, Text), Time> = Map(),  // the copies whose latest check passed, and when
  doubted: Set<(Text, Text)> = Set(),  // the copies with an answer that hasn't been judged
  entrusted: Set<(Text, Text)> = Set(),  // the copies that partners were given, and may still have
}

fn Model.begin_week(edit self, name: Str) { _ = @first_hours.get_or_insert(name, @hour) }

fn Model.begin_grace(edit self, name: Str) {
  if @hours_left.has(name) { return }
  @hours_left[name] = max(@grace, (@shown_ends.get(name) else 0) - @hour)
  @grace_starts[name] = @hour
}

fn Model.availability(self, name: Str) -> Int {
  hours = min(@hour - (@first_hours.get(name) else @hour), 720)
  present = @polls.count(((who, hour)) => who == name and @hour - hours <= hour < @hour)
  (100 * present + 50 * max(168 - hours, 0)) / max(hours, 168)
}

// Makes one change as the store would. Returns false if it was refused.
fn attempt(edit state: State, apply: fn(edit State) fails Refusal) -> Bool {
  var draft = copy state, tx = saved_state.fake_tx("", Moment.epoch())
  apply(edit draft) catch _ { return false }
  saved_state.run_rules(state, draft, edit tx)
  expect tx.broken_rule is none
  state = draft
  true
}

fn new_file() -> Text { codec.hex(Random.bytes(16)) }

fn take_step(edit state: State, edit model: Model, step: Step) {
  match step {
    :set_space(space) => {
      is_allowed = space >= model.promised.values().sum()
      expect attempt(edit state, draft => draft.swaps.set_space(space)) == is_allowed
      if is_allowed { model.space = space }
    }
    :set_grace(length) => {
      expect attempt(edit state, draft => draft.swaps.set_grace(length.hours))
      model.grace = length.hours
    }
    :propose(member, takes) => {
      terms = Terms { gives: 10, takes }
      if model.offered.has(member.name) {
        expect state.propose(member.name, member.name, terms, "home") fails :called
      } else if state.propose(member.name, member.name, terms, "home") is :accept {
        model.promised[member.name] = takes
        model.begin_week(member.name)
      }
    }
    :offer(member, takes) => offer(edit state, edit model, member.name, takes)
    :hear(member, sign) => hear(edit state, edit model, member.name, sign.standing)
    :lose(member, knows_swap) => {
      ids = state.pieces.not_lost_at(member.name)
      strikes = copy state.swaps.by_partner.get(member.name)?.strikes
      expect attempt(edit state, draft => {
        if not knows_swap { return draft.lose_copies_to_no_swap(member.name, ids) }
        for id in ids { draft.lose_copy(member.name, id) }
      })

      if not knows_swap and model.shown_ends.has(member.name) {
        expect state.swaps.by_partner.get(member.name)?.strikes == strikes
      }

      model.passes.retain((key, _) => key.0 != member.name)
    }
    :find_kept(member, label) => {
      id = id_of(label.name)
      expect attempt(edit state, draft => draft.pieces.note_kept(id, member.name, draft.hour))
      if state.pieces.is_here(id) { model.entrusted.add((member.name, id)) }
    }
    :deposit(member, label) => {
      id = id_of(label.name)
      held = Deposit { size: 1 << 20, file: new_file() }
      others = model.deposits.count(key => key.0 == member.name and key.1 != id)
      is_allowed = others < (model.promised.get(member.name) else 0)
        and state.swaps.get(member.name).notice is none
      expect attempt(edit state, draft => draft.deposit(member.name, id, held)) == is_allowed
      if is_allowed { model.deposits.add((member.name, id)) }
    }
    :withdraw(member, label) => {
      id = id_of(label.name)
      _ = attempt(edit state, draft => draft.withdraw(member.name, id))
      model.deposits.swap_remove((member.name, id))
    }
    :end(member, is_received) => {
      if attempt(edit state, draft => draft.swaps.give_notice(member.name, :owner_asked))
          and is_received {
        expect attempt(edit state, draft => draft.swaps.receive_notice(member.name, draft.hour))
        model.begin_grace(member.name)
      }
    }
    :pardon(member) => pardon(edit state, edit model, member.name)
    :add(label) =>
      expect attempt(edit state, draft => draft.add_piece(id_of(label.name), 5, new_file()))
    :forget(label) => {
      _ = attempt(edit state, draft => draft.forget_piece(id_of(label.name)))
      model.passes.retain((key, _) => key.1 != id_of(label.name))
    }
    :recall(label) => expect attempt(edit state, draft => draft.pieces.recall(id_of(label.name), 5))
    :work(member, is_honest) => work(edit state, edit model, member.name, is_honest)
    :collect(member, label) => {
      _ = attempt(edit state, draft => draft.hand_out(member.name, id_of(label.name)))
      _ = model.passes.swap_remove((member.name, id_of(label.name)))
    }
    :doubt(member) => doubt(edit state, edit model, member.name)
    :damage(label) => {
      id = id_of(label.name)
      file = state.pieces.rows.get(id)?.file else return
      expect attempt(edit state, draft => draft.pieces.mark_damaged(id, file))
      model.doubted.retain(key => key.1 != id)
    }
    :pass(delay, is_reachable) => pass(edit state, edit model, delay.hours, is_reachable)
    :set_clock(delay, is_forward) =>
      model.date += 1h * (if is_forward { delay.hours } else { -delay.hours })
  }
}

// The member's node accepts whatever this one may offer.
fn offer(edit state: State, edit model: Model, name: Str, takes: Amount) {
  terms = Terms { gives: 10, takes }
  if model.promised.has(name) and not model.offered.has(name) {
    expect state.record_offer(name, name, terms) fails :called
    return
  }

  to_others = model.promised.values().sum() - (model.promised.get(name) else 0)
  is_allowed = model.deposits.count(key => key.0 == name) <= takes <= model.space - to_others
    and state.swaps.by_partner.get(name)?.notice is none
  expect attempt(edit state, draft => {
    expect (draft.record_offer(name, name, terms) is :accept) == is_allowed
  })

  if is_allowed {
    if not model.promised.has(name) { model.first_hours[name] = model.hour }
    model.promised[name] = takes
    model.offered.add(name)
    _ = model.shown_ends.swap_remove(name)
  }
}

fn pardon(edit state: State, edit model: Model, name: Str) {
  is_full = model.availability(name) < 20
  is_allowed = is_full or state.swaps.by_partner.get(name)?.notice is not none
  expect attempt(edit state, draft => draft.pardon(name)) == is_allowed
  _ = model.hours_left.swap_remove(name)
  if is_full {
    _ = model.first_hours.swap_remove(name)
    if model.promised.has(name) { model.begin_week(name) }
  }
}

// A poll of the member's node says whether that node is ending the swap.
fn hear(edit state: State, edit model: Model, name: Str, standing: Standing) {
  if not model.offered.has(name) { return }
  reason = copy state.swaps.get(name).notice?.reason
  expect attempt(edit state, draft => notices.follow(edit draft.swaps, name, standing, draft.hour))

  _ = model.shown_ends.swap_remove(name)
  if standing is not :active and reason is none { model.begin_grace(name) }
  if standing is :active and reason == :partner_asked { _ = model.hours_left.swap_remove(name) }

  :grace(shown) = standing else return
  model.shown_ends[name] = model.hour + shown
  left = model.hours_left.get(name) else return
  is_mine = reason is some(given) and given is not :partner_asked
  most = if is_mine { 2160 - (model.hour - model.grace_starts[name]) } else { 2160 }
  model.hours_left[name] = max(left, min(shown, most))
}

fn mark_seen(edit state: State, edit model: Model, name: Str) {
  _ = state.mark_seen(name)
  model.was_polled = true
  model.polls.add((name, model.hour))
  model.begin_week(name)
}

fn work(edit state: State, edit model: Model, name: Str, is_honest: Bool) {
  mark_seen(edit state, edit model, name)
  expect attempt(edit state, draft => draft.open_due_checks(name, model.date))
  expect attempt(edit state, draft => draft.take_up_kept(name))
  expect attempt(edit state, draft => draft.place_pieces(name, "home"))
  for id in state.pieces.checks_open_by(name, state.hour, 100) {
    model.entrusted.add((name, id))
    remote = state.pieces.copy_at(id, name)
    if remote.stage is :assigned | :spoiled { state.hand_out(name, id) }
    answer = Answer { nonce: remote.next_check.nonce, digest: id_of("any") }
    expect attempt(edit state, draft => draft.judge_answer(name, id, answer, is_honest, model.date))
    model.doubted.swap_remove((name, id))
    if is_honest {
      model.passes[(name, id)] = Time { hour: model.hour, date: model.date }
    } else {
      _ = model.passes.swap_remove((name, id))
    }
  }
}

// The partner answers its open checks, and the node is stopped before it has judged them.
fn doubt(edit state: State, edit model: Model, name: Str) {
  for id in state.pieces.checks_open_by(name, state.hour, 100) {
    answer = Answer { nonce: state.pieces.copy_at(id, name).next_check.nonce, digest: id_of("any") }
    if attempt(edit state, draft => draft.doubt_answer(name, id, answer)) {
      model.doubted.add((name, id))
    }
  }
}

// A partner who knew a check early, or another's check, could keep just that block of the piece.
fn expect_checks_secret(state: State) {
  for member in Member.all {
    reply = replies.tasks_for(state, member.name)
    for (_, piece) in state.pieces.page(none) {
      for name, remote in piece.copies {
        is_open = remote.next_check.opens <= state.hour and not piece.is_wanted
        may_know = name == member.name and is_open and remote.stage is not :assigned | :spoiled
        expect reply.contains(remote.next_check.nonce) == may_know
      }
    }
  }
}

// A partner is told to delete each copy that's no longer tracked, unless the owner wants it back.
fn expect_right_releases(state: State, model: Model) {
  for member in Member.all {
    reply = replies.tasks_for(state, member.name)
    for id in Label.all.map(label => id_of(label.name)) {
      is_of_use = state.pieces.rows.get(id) is some(piece)
        and (piece.is_wanted or piece.copies.has(member.name) or piece.kept_by.has(member.name))
      expect reply.contains("release {id}")
        == (model.entrusted.has((member.name, id)) and not is_of_use)
    }
  }
}

// The upkeep runs only after the last of these hours, as if it had failed in the others.
fn pass(edit state: State, edit model: Model, hours: Int, is_reachable: Bool) {
  for hour in 0..hours {
    if is_reachable and hour % 24 == 0 { mark_seen(edit state, edit model, "bystander") }
    _ = state.begin_next_hour()

    if model.was_polled or model.silent_hours < 24 {
      model.hour += 1
      for name in model.hours_left.keys() { model.hours_left[name] -= 1 }
      model.silent_hours = if model.was_polled { 0 } else { model.silent_hours + 1 }
      model.was_polled = false
    }
  }

  model.date += 1h * hours
  expect state.hour == model.hour
  for name in state.swaps.by_partner.keys() {
    expect attempt(edit state, draft => { _ = draft.expire_checks(name) })
    expect attempt(edit state, draft => { _ = draft.review(name) })
  }

  for name in state.ended_swaps() {
    expect attempt(edit state, draft => { _ = draft.clear_out(name) })
  }

  for name, left in copy model.hours_left {
    if left >= 0 { continue }
    _ = model.hours_left.swap_remove(name)
    _ = model.promised.swap_remove(name)
    _ = model.shown_ends.swap_remove(name)
    model.offered.swap_remove(name)
    model.deposits.retain(key => key.0 != name)
    model.passes.retain((key, _) => key.0 != name)
    model.entrusted.retain(key => key.0 != name)
  }
}

test "any history agrees with the model" (steps: List<Step>) {
  var state = State(), model = Model {}
  opening: List<Step> = [
    :set_space(3),
    :propose(:ana, 1),
    each(Step.propose(:beto, 1), Step.offer(:beto, 1)),
    :deposit(:ana, :one),
    :add(:one),
    :work(:ana, true),
    :pass(:two_days, true),  // Ana's copy counts, and her next check is open.
  ]

  for step in opening + steps {
    take_step(edit state, edit model, step)

    for member in Member.all {
      expect state.availability(member.name) == model.availability(member.name)
      shown = replies.standing(state, member.name).first_where(it => it.starts_with("hours_left="))
      expect shown == model.hours_left.get(member.name).map(left => "hours_left={left}")
    }

    expect_checks_secret(state)
    expect_right_releases(state, model)
    expect state.swaps.promised() == model.promised.values().sum() <= model.space
    expect Set.of(state.deposits.rows.all().keys()) == model.deposits
    for name, space in model.promised { expect model.deposits.count(key => key.0 == name) <= space }
    for (id, piece) in state.pieces.page(none) {
      good = model.passes.count((key, passed) => {
        is_recent = model.hour - passed.hour < 120 and model.date - passed.date < 120h
        key.1 == id and is_recent and not model.doubted.has(key)
      })

      expect protection.of(piece, state.swaps, state.time_at(model.date), "home").coverage.copies
        == good
    }
  }
}
