// The stored data, and the rules that every change to it has to follow.
import clock
import error
import server/rules
import server/saved_state
import server/store
import ./attendance { Attendance }
import ./conduct
import ./copies { Answer, RemoteCopy, hours_between_checks, hours_to_answer }
import ./deposits { Deposit, Deposits }
import ./losses { Loss }
import ./offers
import ./peers { Peer }
import ./pieces { Pieces }
import ./placement
import ./refusal { Refusal }
import ./swaps { Swaps, Terms }
import ./units {
  FileId, GraceHours, Hour, Location, Name, Percent, PieceId, PieceSize, Time, bytes_in, max_pieces,
  mib_for, page_size,
}

// The most rows that background work edits in one change, since other changes wait for it.
pub const batch_size = 1000

// After this many hours in a row with no poll, it may be the node that can't be reached.
const max_silent_hours = 24

// A file that no piece's row holds. `since` is in `State.hours_run`.
type LooseFile = being_written(since: Hour) | unneeded

pub type State {
  pub readonly hour: Hour = 0,
  uncounted_hours: Hour = 0,  // those in which the node ran with its count stopped
  pub swaps: Swaps = Swaps(),
  attendance: store.Table<Name, Attendance> = store.Table(),
  pub readonly deposits: Deposits = Deposits(),
  pub pieces: Pieces = Pieces(),
  loose_files: store.Table<FileId, LooseFile> = store.Table(),
  pub peers: store.Table<Name, Peer> = store.Table(),
  losses: store.Table<Name, Loss> = store.Table(),
}

pub State is store.Tables

pub const database = saved_state.Database<State>.new()

pub fn State.new() -> State { State {} }

pub State is saved_state.Stored {
  // This runs after every change, and nothing is saved if a rule is broken.
  fn rules(before: State, after: State, edit tx: saved_state.Tx) {
    space_rules(after, edit tx)
    file_rules(before, after, edit tx)

    // **Rule 2.** Its parts are also proved, for every change that the node can make.
    kept_pace = tx.keeps_rule("time passes an hour at a time", 0 <= after.hour - before.hour <= 1)
    proved require kept_pace

    // **Rule 5.** An outage costs a partner a day at most.
    only_within_reach = after.hour == before.hour or was_polled_within_a_day(before)
    kept_reach = tx.keeps_rule("at most 24 hours in a row count without a poll", only_within_reach)
    proved require kept_reach

    no_backdating = after.swaps.by_partner.all((name, swap) => {
      received = swap.notice?.received
      received is none
        or received == after.hour
        or received == before.swaps.by_partner.get(name)?.notice?.received
    })

    kept_start = tx.keeps_rule("a grace period never starts in the past", no_backdating)
    proved require kept_start

    // **Rule 2.** No new length cuts short the hours that a partner was told it had.
    lengths_stand = after.swaps.by_partner.all((name, swap) => {
      swap.notice?.received is none or swap.notice?.grace_hours == grace_owed(before, name)
    })

    kept_length = tx.keeps_rule("a grace period keeps the length it started with", lengths_stand)
    proved require kept_length

    // **Rule 2.** Nor is one cut short once it has been drawn out.
    stretches_stand = after.swaps.by_partner.all((name, swap) => {
      earlier = before.swaps.by_partner.get(name)?.notice?.stretched_to else return true
      swap.notice.map(notice => notice.stretched_to >= earlier) else true
    })

    kept_stretch = tx.keeps_rule("a grace period that was drawn out stays so", stretches_stand)
    proved require kept_stretch

    is_withdrawal = after.deposits.withdrawals > before.deposits.withdrawals
    only_after_grace = after.deposits.rows.all_changes(before.deposits.rows, (key, _, held) => {
      was_withdrawn = is_withdrawal and after.deposits.last_withdrawn == key
      held is not none or was_withdrawn or has_had_full_grace(before, key.0)
    })

    kept_pieces =
      tx.keeps_rule("pieces are discarded only after a full grace period", only_after_grace)
    proved require kept_pieces

    // A piece that came later wouldn't get a full grace period, and one without a swap would get
    // none.
    only_before_notice = after.deposits.rows.all_changes(
      before.deposits.rows,
      (key, earlier, _) => {
        earlier is not none
          or (after.swaps.by_partner.get(key.0) is some(swap) and swap.notice is none)
      },
    )

    kept_intake =
      tx.keeps_rule("pieces are taken only by a swap that isn't under notice", only_before_notice)
    proved require kept_intake

    only_when_empty = before.swaps.by_partner.all((name, _) => {
      after.swaps.by_partner.has(name)
        or (has_had_full_grace(before, name) and after.deposits.rows.count_under(name) == 0)
    })

    kept_space =
      tx.keeps_rule("a swap is closed only once it has ended and is empty", only_when_empty)
    proved require kept_space

    // **Rule 3.** No change brings back an old pass over a failure, or makes one up.
    only_fresh_passes = after.pieces.rows.all_changes(before.pieces.rows, (_, earlier, piece) => {
      changed = piece else return true
      changed.copies.all((name, remote) => {
        is_fair_verdict(earlier?.copies.get(name), remote, after.hour)
      })
    })

    kept_passes =
      tx.keeps_rule("a copy passes only in this hour, on an open check", only_fresh_passes)
    proved require kept_passes
  }
}

fn space_rules(after: State, edit tx: saved_state.Tx) {
  for name, swap in after.swaps.by_partner {
    is_within_promise = after.deposits.bytes_used_by(name) <= bytes_in(swap.terms.takes)
    tx.guard_rule("no partner stores more than it was promised", is_within_promise)

    is_within_offer = after.pieces.bytes_entrusted_to(name) <= bytes_in(swap.terms.gives)
    tx.guard_rule("no partner is asked to hold more than it offered", is_within_offer)
  }
}

fn file_rules(before: State, after: State, edit tx: saved_state.Tx) {
  only_unheld_files_go = after.loose_files.all_changes(
    before.loose_files,
    (file, _, loose) => loose is none or not after.holds_file(file),
  )
  tx.guard_rule("a file that holds a piece is never deleted", only_unheld_files_go)

  // The sweep may already have read that a file is unneeded, so it can't be taken back.
  deposits_are_safe = after.deposits.rows.all_new_values(
    before.deposits.rows,
    held => held.file,
    file => can_be_held(before, after, file),
  )
  pieces_are_safe = after.pieces.rows.all_new_values(
    before.pieces.rows,
    piece => piece.file,
    file => file.map(named => can_be_held(before, after, named)) else true,
  )
  tx.guard_rule(
    "no piece is put in a file that may be deleted",
    deposits_are_safe and pieces_are_safe,
  )
}

fn can_be_held(before: State, after: State, file: FileId) -> Bool {
  before.loose_files.get(file) != :unneeded and not after.loose_files.has(file)
}

// This is kept apart from `Swap.has_ended`, so that one slip can't change both.
fn has_had_full_grace(state: State, name: Name) -> Bool {
  state.swaps.by_partner.get(name)?.notice is some(notice)
    and notice.received is some(received)
    and state.hour - (received + 1) >= notice.grace_hours
    and state.hour > notice.stretched_to
}

// The length of the partner's grace period if it's running, or else of one that starts now.
fn grace_owed(state: State, name: Name) -> GraceHours {
  if state.swaps.by_partner.get(name)?.notice is some(notice) and notice.received is not none {
    notice.grace_hours
  } else {
    state.swaps.grace_hours
  }
}

// Whether there was a poll in this hour or the 24 before it. A new node has its first 24 hours.
fn was_polled_within_a_day(state: State) -> Bool {
  state.hour < 24
    or state.attendance.all()
      .values()
      .any(member => member.was_seen(state.hour - 24, state.hour + 1))
}

fn is_fair_verdict(earlier: RemoteCopy?, remote: RemoteCopy, now: Hour) -> Bool {
  :passed(pass) = remote.verdict else return true
  asked = earlier else return false
  asked.verdict == remote.verdict
    or (pass.hour == now and asked.stage is not :assigned and asked.next_check.opens <= now)
}

pub type Change<T: Any> = pure fn(edit State) -> T fails Refusal allowing clock.Rerunnable

// Runs `apply` on a draft of the State, and waits until its edits are on disk. If it fails, they're
// discarded. It may use the store's reserve, so that a full disk doesn't make a partner look
// absent.
pub fn change<T: Copy + Owned>(apply: Change<T>) -> T { save(may_use_reserve: true, apply) }

// Like `change`, for work that should be refused when the disk or the memory is nearly full.
pub fn change_if_room<T: Copy + Owned>(apply: Change<T>) -> T {
  save(may_use_reserve: false, apply)
}

fn save<T: Copy + Owned>(may_use_reserve: Bool, apply: Change<T>) -> T {
  database.change(rules.no_caller(), (state, tx) => {
    if may_use_reserve { tx.allow_when_full() }
    apply(edit state)
  }) catch error.Error(failure) {
    Log.line("can't save a change: {failure}")
    if not failure.had_no_effect() { fail Refusal.down }
    fail if failure.status == 507 { Refusal.full } else { Refusal.busy }
  }
}

// ## Hours

pub fn State.is_counting_hours(self) -> Bool {
  from = @hour - max_silent_hours
  from < 0 or @attendance.all().values().any(member => member.was_seen(from, @hour + 1))
}

pub fn State.time_at(self, date: Moment) -> Time { Time { hour: @hour, date } }

fn State.hours_run(self) -> Hour { @hour + @uncounted_hours }

// Call this after each hour of running. Returns true if the count has just stopped.
pub fn State.begin_next_hour(edit self) -> Bool {
  was_counting = @is_counting_hours()
  if was_counting { @hour += 1 } else { @uncounted_hours += 1 }

  // A write that's this old was cut off, as by a crash.
  for (file, loose) in @loose_files.all().to_list() {
    if loose is :being_written(since) and @hours_run() - since >= 2 { @abandon_file(file) }
  }

  was_counting and not @is_counting_hours()
}

// ## Availability

pub fn State.attendance_of(self, name: Name) -> Attendance {
  @attendance.get(name) else Attendance(@hour)
}

pub fn State.availability(self, name: Name) -> Percent { @attendance_of(name).availability(@hour) }

// Records a poll. Returns true if it started the count of hours again.
pub fn State.mark_seen(edit self, name: Name) -> Bool {
  var attendance = @attendance_of(name)
  if attendance.is_watched() and attendance.was_seen(@hour, @hour + 1) { return false }

  was_stopped = not @is_counting_hours()
  attendance.mark_seen(@hour)
  @attendance.put(name, attendance)
  was_stopped
}

// A partner's first week begins with its swap, even if it hasn't polled.
fn State.watch(edit self, name: Name) {
  var attendance = @attendance_of(name)
  attendance.watch(@hour)
  @attendance.put(name, attendance)
}

// ## Offers

// `home` is where this node is. Only an offer that's accepted changes anything.
pub fn State.propose(
  edit self,
  name: Name,
  location: Location,
  offer: Terms,
  home: Location,
) -> offers.Decision {
  // **Rule 1.** What's recorded as promised is just what the partner is told.
  claim if succeeds and result is :accept {
    @swaps.by_partner.get(name)?.terms == offer
  } else {
    identical(@swaps, old @swaps)
  }

  claim @swaps.set_aside == old @swaps.set_aside
  claim every other: Name {
    other == name or @swaps.by_partner.get(other) == (old @swaps).by_partner.get(other)
  }

  // **Rule 9.** An offer is accepted only for the location that's on record.
  claim if succeeds and result is :accept { @swaps.by_partner.get(name)?.location == location }

  if @swaps.by_partner.get(name) is some(swap) {
    if swap.is_offered { fail Refusal.called }
    if swap.notice is not none { return :decline(:ending) }
    if swap.location != location { return :decline(:moved) }
  }

  decision = offers.decide(offer, offers.Facts {
    availability: @availability(name),
    is_new_location: location != home and not @swaps.covers(location, except: name),
    in_use: @space_in_use(name),
    room: @swaps.room_for(name),
  })

  if decision is :accept {
    @swaps.agree(name, location, offer, @hour)
    @watch(name)
  }

  decision
}

fn State.space_in_use(self, name: Name) -> Terms {
  Terms {
    gives: mib_for(@pieces.bytes_entrusted_to(name)),
    takes: mib_for(@deposits.bytes_used_by(name)),
  }
}

// Why the owner can't make this offer, if there's a reason. It isn't valued.
pub fn State.objection_to_offer(
  self,
  name: Name,
  location: Location,
  offer: Terms,
) -> offers.Objection? {
  claim if succeeds and result is none { offer.takes <= @swaps.room_for(name) }

  if @swaps.by_partner.get(name) is some(swap) {
    if not swap.is_offered { fail Refusal.called }
    if swap.notice is not none { return :ending }
    if swap.location != location { return :moved }
  }

  if offer.takes > @swaps.room_for(name) { return :no_space }
  in_use = @space_in_use(name)
  if offer.takes < in_use.takes or offer.gives < in_use.gives { :in_use } else { none }
}

// Records an offer of the owner's that the member's node has accepted.
pub fn State.record_offer(
  edit self,
  name: Name,
  location: Location,
  offer: Terms,
) -> offers.Decision {
  // **Rules 1 and 9.** What's recorded is just what the owner offered.
  claim if succeeds and result is :accept {
    @swaps.by_partner.get(name) is some(swap)
      and swap.terms == offer
      and swap.location == location
      and swap.is_offered
  } else {
    identical(@swaps, old @swaps)
  }

  claim every other: Name {
    other == name or @swaps.by_partner.get(other) == (old @swaps).by_partner.get(other)
  }

  // **Rules 5 and 10.** This node made no calls without a swap, so a new one starts its member as a
  // newcomer. New terms change nobody's availability.
  claim if succeeds and result is :accept and not (old @swaps).by_partner.has(name) {
    @availability(name) == 50
  } else {
    @availability(name) == (old self).availability(name)
  }

  claim @attendance.differs_only_at(old @attendance, name)

  if @objection_to_offer(name, location, offer) is some(objection) { return :decline(objection) }

  var attendance = @attendance_of(name)
  if not @swaps.by_partner.has(name) { attendance.start_afresh() }
  attendance.watch(@hour)

  // allow(slow-guard): it adds up the swaps' terms, once for each offer.
  @swaps.agree(name, location, offer, @hour, is_offered: true)
  @attendance.put(name, attendance)
  :accept
}

// ## Partners' pieces

pub fn State.deposit(edit self, name: Name, id: PieceId, deposit: Deposit) {
  if @deposits.put(@swaps, name, id, deposit) is some(replaced) { @release_file(replaced) }
}

pub fn State.withdraw(edit self, name: Name, id: PieceId) {
  @release_file(@deposits.withdraw(name, id))
}

// ## The owner's pieces

pub fn State.add_piece(edit self, id: PieceId, size: PieceSize, file: FileId) {
  if @pieces.put(id, size, file, @hour) is some(replaced) { @release_file(replaced) }
}

pub fn State.forget_piece(edit self, id: PieceId) {
  if @pieces.forget(id) is some(file) { @release_file(file) }
}

pub fn State.is_forgotten(self, id: PieceId) -> Bool {
  @pieces.is_forgotten(id, @swaps.by_partner.keys() + @peers.all().keys())
}

// Makes copies of a page of the pieces that a member's node kept, and has those that it hasn't
// taken give way. They're there already, so neither its other work nor a notice holds this up.
pub fn State.take_up_kept(edit self, name: Name) {
  swap = @swaps.by_partner.get(name) else return
  for id in placement.crowded_out(@pieces, swap, name).first_items(batch_size) {
    invariant @pieces.adds_no_pass(old @pieces)

    @pieces.drop_copy(id, name)
  }

  for id in placement.choose_kept(@pieces, swap, name) {
    invariant @pieces.adds_no_pass(old @pieces)

    @pieces.entrust(id, name, @hour)
  }
}

// A partner is given more pieces once it has dealt with those that it has. A node that's called may
// refuse some, which holds up no others until there's a page of them.
pub fn State.place_pieces(edit self, name: Name, home: Location) {
  if not @swaps.by_partner.has(name) { return }
  backlog = if @swaps.is_offered(name) { page_size } else { 1 }
  if @pieces.checks_open_by(name, @hour, backlog).size == backlog { return }

  for id in placement.choose(@pieces, @swaps, name, home) {
    invariant @pieces.adds_no_pass(old @pieces)

    @pieces.entrust(id, name, @hour)
  }
}

// Opens a page of the partner's checks that are due by the clock. That waits for its poll, and is
// saved, so that its time to answer doesn't depend on where the clock goes next.
pub fn State.open_due_checks(edit self, name: Name, date: Moment) {
  now = @hour
  for id in @pieces.passed_by(name, date - 1h * hours_between_checks, page_size) {
    invariant @pieces.adds_no_pass(old @pieces)

    if @pieces.copy_at(id, name).is_check_open(now) { continue }
    @pieces.update_copy(id, name, remote => remote.open_check(now))
  }
}

// The open checks that a poll shows.
pub fn State.checks_to_show(self, name: Name) -> List<PieceId> {
  is_under_notice = @swaps.by_partner.get(name)?.notice is not none
  loss = @loss_of(name)
  @pieces.page_of_checks(name, @hour, remote => {
    if remote.stage is :assigned or (is_under_notice and remote.awaits_piece()) { return :needed }
    if loss.may_include(remote) { :possible } else { :needless }
  })
}

pub fn State.hand_out(edit self, name: Name, id: PieceId) {
  claim if succeeds and copy_in(old self, id, name)?.stage == :held {
    copy_in(self, id, name)?.verdict == :failed(:lost)
  }

  // **Rule 7.** No recovery excuses the loss of a piece that has passed since.
  claim if succeeds and has_passed_since_loss(old self, id, name) { has_fresh_strike(self, name) }

  now = @hour
  earlier = @pieces.copy_at(id, name)
  was_lost = @pieces.update_copy(id, name, remote => remote.hand_out(now))
  if was_lost {
    @note_loss(name, earlier)
    @strike_for_loss(name)
  }

  var loss = @loss_of(name)
  if not loss.may_include(earlier) { return }

  @pieces.update_copy(id, name, remote => remote.outlive(loss.number))
  if earlier.is_taken() {
    loss.regain(now)
    @losses.put(name, loss)
  }
}

fn State.loss_of(self, name: Name) -> Loss { @losses.get(name) else Loss() }

// This copy has turned out to be gone or wrong. That's a new loss, unless the latest explains it.
fn State.note_loss(edit self, name: Name, remote: RemoteCopy) {
  loss = @loss_of(name)
  if not loss.may_include(remote) { @losses.put(name, loss.next(@hour)) }
}

fn State.strike_for_loss(edit self, name: Name) {
  if not @loss_of(name).is_excused(@swaps.get(name), @hour) { @swaps.add_strike(name, @hour) }
}

pub fn State.confirm_deposit(edit self, name: Name, id: PieceId) {
  now = @hour
  @hand_out(name, id)
  @pieces.update_copy(id, name, remote => remote.mark_taken(now))
}

pub fn State.note_refused_deposit(edit self, name: Name, id: PieceId, is_for_quota: Bool) {
  now = @hour
  @pieces.update_copy(id, name, remote => remote.note_refusal(is_for_quota, now))
}

pub fn State.untried_deposits(self, name: Name) -> List<PieceId> {
  @pieces.open_checks_where(name, @hour, max_pieces, (_, remote) => {
    remote.stage is :assigned and remote.next_check.deposit is :untried
  })
}

pub fn State.hold_up_deposits(edit self, name: Name, ids: [PieceId]) {
  for id in ids {
    invariant @pieces.adds_no_pass(old @pieces)

    // The owner may just have forgotten it.
    @pieces.update_copy(id, name, remote => remote.hold_up()) catch :missing {}
  }
}

// The partner's node has said that it doesn't have these. It's blamed only for one that it was
// sent, and only once for knowing no swap, unless its grace period may simply have run out.
pub fn State.lose_copies(edit self, name: Name, ids: [PieceId], knows_swap: Bool) {
  // **Rule 7.** A strike for knowing no swap is the first since the latest offer.
  claim if not knows_swap and strikes_in(self, name) != strikes_in(old self, name) {
    (old @swaps).by_partner.get(name)?.has_paid_for_denial == false
      and @swaps.by_partner.get(name)?.has_paid_for_denial == true
      and (old @swaps).by_partner.get(name)?.their_last_hour is none
  }

  now = @hour
  var was_any_sent = false
  for id in ids {
    invariant @pieces.adds_no_pass(old @pieces)

    // The owner may just have forgotten it.
    earlier = @pieces.rows.get(id)?.copies.get(name) else continue
    if earlier.stage is not :assigned {
      was_any_sent = true
      @note_loss(name, earlier)
    }

    @pieces.update_copy(id, name, remote => remote.lose(now))
  }

  was_ending = @swaps.by_partner.get(name)?.their_last_hour is not none
  if was_any_sent and (knows_swap or (not was_ending and @swaps.charge_for_denial(name))) {
    @strike_for_loss(name)
  }
}

// Stops a copy from counting until this answer has been judged.
pub fn State.doubt_answer(edit self, name: Name, id: PieceId, answer: Answer) {
  claim if succeeds { copy_in(self, id, name)?.next_check.doubted == answer.digest }
  claim if succeeds {
    (copy_in(old self, id, name)?.next_check.doubted else answer.digest) == answer.digest
  }

  @pieces.check_asked(id, name, answer, @hour)
  @pieces.update_copy(id, name, remote => remote.doubt(answer.digest))
}

// A check is judged once, so of several answers only the first counts.
pub fn State.judge_answer(
  edit self,
  name: Name,
  id: PieceId,
  answer: Answer,
  is_right: Bool,
  date: Moment,
) {
  claim if succeeds {
    copy_in(old self, id, name) is some(asked)
      and asked.next_check.nonce == answer.nonce
      and (asked.next_check.doubted else answer.digest) == answer.digest
  }

  claim if succeeds {
    copy_in(self, id, name)?.verdict
      == if is_right { :passed(Time { hour: @hour, date }) } else { :failed(:wrong) }
  }

  // **Rule 7,** as for `hand_out`.
  claim if succeeds and is_right { has_passed_since_loss(self, id, name) }
  claim if succeeds and not is_right and has_passed_since_loss(old self, id, name) {
    has_fresh_strike(self, name)
  }

  now = @time_at(date)
  @pieces.check_asked(id, name, answer, now.hour)
  if not is_right {
    @note_loss(name, @pieces.copy_at(id, name))
    @strike_for_loss(name)
  }

  losses = @loss_of(name).number
  @pieces.update_copy(id, name, remote => {
    remote.judge(is_right, now)
    if is_right { remote.outlive(losses) }
  })
}

spec fn copy_in(state: State, id: PieceId, name: Name) -> RemoteCopy? {
  state.pieces.rows.row(id)?.copies.get(name)
}

spec fn strikes_in(state: State, name: Name) -> List<Hour>? {
  state.swaps.by_partner.get(name)?.strikes
}

spec fn has_passed_since_loss(state: State, id: PieceId, name: Name) -> Bool {
  copy_in(state, id, name) is some(remote)
    and remote.stage is :held
    and remote.losses_outlived == (state.losses.row(name)?.number else 0)
}

spec fn has_fresh_strike(state: State, name: Name) -> Bool {
  strikes_in(state, name) is some(strikes) and strikes.any(hour => state.hour - hour < 120)
}

// Fails a batch of a partner's overdue checks. Returns true if none are left.
pub fn State.expire_checks(edit self, name: Name) -> Bool {
  // **Rule 6.** A strike takes a copy that isn't waiting for quota, and a poll since the
  // partner's node last knew no swap.
  claim if strikes_in(self, name) != strikes_in(old self, name) {
    any id: PieceId {
      copy_in(old self, id, name) is some(remote) and remote.shortage != :lasting
    }
  }

  claim if strikes_in(self, name) != strikes_in(old self, name)
      and (old @swaps).by_partner.get(name)?.last_denied is some(denied) {
    (old self).attendance_of(name).was_seen(denied + 1, Int.max_value())
  }

  // **Rule 6.** Under notice it takes a copy that the partner has no need to collect.
  claim if strikes_in(self, name) != strikes_in(old self, name)
      and (old @swaps).by_partner.get(name)?.notice is not none {
    any id: PieceId {
      copy_in(old self, id, name) is some(remote)
        and remote.is_taken()
        and remote.stage is not :assigned
    }
  }

  now = @hour
  opened = Hour.of(now - hours_to_answer) else return true
  overdue = @pieces.checks_open_by(name, opened, batch_size)
  attendance = @attendance_of(name)
  swap = @swaps.get(name)
  loss = @loss_of(name)
  is_recovering = loss.is_excused(swap, now)
  is_to_blame = overdue.any(id => {
    remote = @pieces.copy_at(id, name)
    if is_recovering and loss.still_affects(remote) { return false }

    conduct.askable_from(remote, swap, @pieces.restored_from(name)) is some(earliest)
      and conduct.was_ignored(remote, attendance, earliest)
  })

  if is_to_blame { @swaps.add_strike(name, now) }

  for id in overdue {
    invariant @pieces.adds_no_pass(old @pieces)

    @pieces.update_copy(id, name, remote => remote.miss(now))
  }

  overdue.size < batch_size
}

// ## Winding down

pub fn State.review(edit self, name: Name) -> conduct.Step {
  step = conduct.review(@swaps.get(name), @availability(name), @hour)
  match step {
    :carry_on => {}
    :give_notice(reason) => @swaps.give_notice(name, reason)
    :take_notice_back => @swaps.take_notice_back(name, @hour)
  }

  step
}

pub fn State.pardon(edit self, name: Name) {
  // A member can always be let back: after the owner has asked, it's never too unavailable to
  // trade.
  claim @availability(name) >= offers.min_availability
  claim if (old self).availability(name) < 20 {
    succeeds and @availability(name) == 50
  } else {
    identical(@attendance, old @attendance)
  }

  claim @attendance.differs_only_at(old @attendance, name)
  claim @is_counting_hours() == (old self).is_counting_hours()

  if @availability(name) >= offers.min_availability {
    if @swaps.get(name).notice is none { fail Refusal.no_notice }
    return @swaps.pardon(name, @hour)
  }

  var attendance = @attendance_of(name)
  attendance.start_afresh()

  // A swap that has ended is as good as gone, even if it's still being cleared out.
  if @swaps.by_partner.get(name) is some(swap) and not swap.has_ended(@hour) {
    @swaps.pardon(name, @hour)
    attendance.watch(@hour)
  }

  @attendance.put(name, attendance)
}

pub fn State.ended_swaps(self) -> List<Name> {
  @swaps.by_partner.filter_map((name, swap) => if swap.has_ended(@hour) { name } else { none })
}

// Discards a batch of what an ended swap has left here. Returns true once the swap is closed.
pub fn State.clear_out(edit self, name: Name) -> Bool {
  if not @swaps.get(name).has_ended(@hour) { panic("a swap that has ended can't be pardoned") }
  for file in @deposits.discard(name, batch_size) { @release_file(file) }
  has_no_copies = @pieces.forget_partner(name, batch_size)
  if not has_no_copies or @deposits.rows.count_under(name) > 0 { return false }

  @losses.remove(name)
  @swaps.close(name)
  true
}

// ## Files

fn State.holds_file(self, file: FileId) -> Bool {
  @deposits.rows.count_by(it => it.file, file) > 0 or @pieces.rows.count_by(it => it.file, file) > 0
}

pub fn State.begin_file(edit self, file: FileId) {
  @loose_files.insert(file, :being_written(@hours_run()))
}

// Call this in the change that puts the file in a row.
pub fn State.finish_file(edit self, file: FileId) {
  if @loose_files.get(file) is not some(:being_written(_)) { fail Refusal.busy }
  @loose_files.remove(file)
}

// This does nothing to a file that was finished after all, by a change whose outcome was unknown.
pub fn State.abandon_file(edit self, file: FileId) {
  if @loose_files.has(file) { @release_file(file) }
}

fn State.release_file(edit self, file: FileId) { @loose_files.put(file, :unneeded) }

pub fn State.unneeded_files(self) -> List<FileId> {
  claim every file in result { @loose_files.row(file) == :unneeded }

  var files = List<FileId>()
  for row in @loose_files.all() {
    if row.value() is :unneeded { files.push(row.key()) }
    if files.size == batch_size { break }
  }

  files
}

pub fn State.forget_files(edit self, deleted: [FileId]) {
  for file in deleted { @loose_files.remove(file) }
}
