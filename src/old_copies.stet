// A copy as earlier releases saved it, with its progress spread over four fields.
import ./copies { SpotCheck, Verdict }
import ./progress { Attempt, Delivery, Stage }
import ./units { Digest, Hour, Nonce }

pub data RemoteCopyV1 {
  stage: StageV1,
  verdict: Verdict,
  next_check: SpotCheckV1,
  was_taken: Bool = false,
  shortage: Shortage? = none,
  losses_outlived: Size = 0,
}

pub type StageV1 = assigned | sent | held
pub type Shortage = lasting | ended(Hour)

pub data SpotCheckV1 {
  opens: Hour,
  nonce: Nonce,
  draw: Size,
  doubted: Digest? = none,
  is_restarted: Bool = false,
  deposit: Attempt = :untried,
}

// The first releases didn't save `was_taken`. So one of their copies counts as taken only while
// it's held, until it next answers a check.
pub table stage_of(stage: StageV1, was_taken: Bool) -> Stage {
  :assigned | false => :assigned
  :assigned | true  => :spoiled
  :sent     | false => :collected
  :sent     | true  => :taken
  :held     | false => :held_of_old
  :held     | true  => :held
}

pub fn delivery_of(attempt: Attempt, shortage: Shortage?) -> Delivery {
  room_since: Hour? = match shortage {
    none => 0
    some(:lasting) => none
    some(:ended(hour)) => hour
  }

  Delivery { attempt, room_since }
}

pub fn check_of(check: SpotCheckV1) -> SpotCheck {
  SpotCheckV1 { opens, nonce, draw, doubted, is_restarted, .. } = check
  SpotCheck { opens, nonce, draw, doubted, is_restarted }
}
