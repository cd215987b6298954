// One partner's copy of one of the owner's pieces, and how its spot checks have gone.
import codec
import server/store
import ./old_copies { RemoteCopyV1 }
import ./progress { Delivery, Stage }
import ./spots { Spot }
import ./units { Digest, Hour, Nonce, PieceSize, Time }

pub const hours_between_checks = 48
pub const hours_to_answer = 72
const pass_lifetime_hours = hours_between_checks + hours_to_answer

pub type Failure =
  | wrong   // The answer was wrong.
  | missed  // No answer came in time.
  | lost    // The partner had to collect the piece again, or its node said that it was gone.

// The result of the latest spot check.
pub type Verdict = unchecked | passed(Time) | failed(Failure)

// A copy always has its next check ready, which stays secret until it opens.
pub data SpotCheck {
  opens: Hour,
  nonce: Nonce,
  draw: Size,
  // An answer that didn't match, kept while the node makes sure of its own copy of the piece.
  doubted: Digest? = none,
  is_restarted: Bool = false,  // It replaced a check that the node couldn't judge.
}

fn new_check(opens: Hour) -> SpotCheck {
  claim result.opens == opens and result.doubted is none

  SpotCheck { opens, nonce: codec.hex(Random.bytes(16)), draw: Random.below(1 << 40) }
}

// Each block of the piece is equally likely to be asked for.
pub fn SpotCheck.spot(self, size: PieceSize) -> Spot {
  claim result.offset + result.length <= size

  offset = @draw % size.ceil_div(spots.max_length) * spots.max_length
  Spot { nonce: @nonce, offset, length: min(size - offset, spots.max_length) }
}

pub data Answer { nonce: Nonce, digest: Digest }

pub type RemoteCopy {
  pub readonly stage: Stage,
  pub readonly delivery: Delivery = Delivery {},
  pub readonly verdict: Verdict,
  pub readonly next_check: SpotCheck,

  // How many losses the swap had had when this copy was last sent, or last passed.
  pub readonly losses_outlived: Size = 0,
}
  // Nothing but a right answer records a pass.
  claim every method except [judge] { @verdict is :failed(_) or @verdict == old @verdict }

pub RemoteCopy is store.Row {
  version = 2
  fn upgrade(take old: RemoteCopyV1) -> RemoteCopy {
    RemoteCopy {
      stage: old_copies.stage_of(old.stage, old.was_taken),
      delivery: old_copies.delivery_of(old.next_check.deposit, old.shortage),
      verdict: old.verdict,
      next_check: old_copies.check_of(old.next_check),
      losses_outlived: old.losses_outlived,
    }
  }
}

pub fn RemoteCopy.new(now: Hour, is_there: Bool = false) -> RemoteCopy {
  claim result.verdict is :unchecked

  stage: Stage = if is_there { :taken } else { :assigned }
  RemoteCopy { stage, verdict: :unchecked, next_check: new_check(now) }
}

fn RemoteCopy.renew_check(edit self, opens: Hour) {
  @next_check = new_check(opens)
  @delivery.attempt = :untried
}

// The partner's node has confirmed a deposit of the piece, or has listed it.
pub fn RemoteCopy.mark_taken(edit self, now: Hour) {
  @stage = :taken
  @delivery = @delivery.after_success(now)
}

pub fn RemoteCopy.outlive(edit self, losses: Size) { @losses_outlived = losses }

pub fn RemoteCopy.hold_up(edit self) {
  if @delivery.attempt is :untried { @delivery.attempt = :held_up }
}

pub fn RemoteCopy.note_refusal(edit self, is_for_quota: Bool, now: Hour) {
  @delivery = @delivery.after_refusal(is_for_quota, now)
}

pub fn RemoteCopy.is_check_open(self, now: Hour) -> Bool { @next_check.opens <= now }

// Opens the next check ahead of its hour.
pub fn RemoteCopy.open_check(edit self, now: Hour) {
  // **Rule 5.** The time to answer starts now, unless it had started already.
  claim @next_check.opens == if (old self).is_check_open(now) { old @next_check.opens } else { now }

  @next_check.opens = min(@next_check.opens, now)
}

// An answer that's in doubt can be sent again, but can't be changed.
pub fn RemoteCopy.takes_answer(self, answer: Answer, now: Hour) -> Bool {
  is_asked = not @stage.is_unsent and @is_check_open(now) and @next_check.nonce == answer.nonce
  is_asked and (@next_check.doubted is none or @next_check.doubted == answer.digest)
}

pub fn RemoteCopy.doubt(edit self, digest: Digest) { @next_check.doubted = digest }

// The node's own copy is damaged, so the mismatch says nothing about the partner's.
pub fn RemoteCopy.drop_doubt(edit self) { @next_check.doubted = none }

// Records that the piece is being sent. A partner who needs it again can't have kept it, and could
// otherwise pass every check by downloading the piece first. Returns true in that case.
pub fn RemoteCopy.hand_out(edit self, now: Hour) -> Bool {
  claim result == (old @stage is :held | :held_of_old)
  claim if result { @verdict is :failed(:lost) }

  // Collecting over and over doesn't put a deadline off.
  claim result or @next_check == old @next_check

  was_held = @stage.is_held
  if was_held { @lose(now) }
  @stage = progress.after_download(@stage)
  was_held
}

pub fn RemoteCopy.judge(edit self, is_right: Bool, now: Time) {
  claim if is_right { @verdict == :passed(now) } else { @verdict is :failed(:wrong) }

  if is_right {
    @verdict = :passed(now)
    @stage = :held
    @renew_check(now.hour + hours_between_checks)
  } else {
    // The partner has to start again, so that it can't keep trying until it meets a block it has.
    @verdict = :failed(:wrong)
    @stage = :spoiled
    @renew_check(now.hour)
  }
}

pub fn RemoteCopy.lose(edit self, now: Hour) {
  claim @verdict is :failed(:lost) and @stage is :assigned | :spoiled

  @verdict = :failed(:lost)
  @stage = progress.after_loss(@stage)
  @renew_check(now)
}

// A partner who was away can answer the new check when it's back, without collecting again.
pub fn RemoteCopy.miss(edit self, now: Hour) {
  claim @verdict is :failed(:missed)

  @verdict = :failed(:missed)
  @renew_check(now)
}

// Gives the partner its full time again for a check that the node couldn't judge.
pub fn RemoteCopy.restart_check(edit self, now: Hour) {
  if @is_check_open(now) {
    @renew_check(now)
    @next_check.is_restarted = true
  }
}

// Whether a pass is too old to count, in counted hours or by the clock.
pub fn has_lapsed(pass: Time, now: Time) -> Bool {
  now.hour - pass.hour >= pass_lifetime_hours or now.date - pass.date >= 1h * pass_lifetime_hours
}

// Whether this copy counts toward the owner's protection.
pub fn RemoteCopy.counts(self, now: Time) -> Bool {
  if @next_check.doubted is not none { return false }
  @verdict is :passed(pass) and not has_lapsed(pass, now)
}
