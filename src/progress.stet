// How far a copy has got, and what has held it back.
import ./units { Hour }

// A copy is taken once the partner has shown that it had the piece, and held once it has passed a
// check since it was last sent.
pub table Stage | is_unsent: Bool | is_taken: Bool | is_held: Bool {
  assigned      | true            | false          | false
  collected     | false           | false          | false  // The download may have been cut off.
  taken         | false           | true           | false
  held          | false           | true           | true
  spoiled       | true            | true           | false  // It was wrong or lost.
  held_of_old   | false           | true           | true   // See src/old_copies.stet.
}

// Whether the piece may have to be sent before the partner can answer for it.
pub fn Stage.awaits_piece(self) -> Bool { @is_unsent or not @is_taken }

pub table after_download(stage: Stage) -> Stage {
  :assigned or :collected or :held_of_old => :collected
  :taken or :held or :spoiled             => :taken
}

pub table after_loss(stage: Stage) -> Stage {
  :assigned or :collected or :held_of_old => :assigned
  :taken or :held or :spoiled             => :spoiled
}

pub type Attempt =
  | untried
  | held_up  // It was in line behind the other work of a long call.
  | refused  // The partner's node wouldn't take it.

// How this node's calls have fared in depositing the piece.
pub data Delivery {
  attempt: Attempt = :untried,  // since the copy's latest check was made ready
  room_since: Hour? = 0,        // It's none while the partner's latest answer is ERR quota.
}

pub fn Delivery.after_refusal(self, is_for_quota: Bool, now: Hour) -> Delivery {
  Delivery { attempt: :refused, room_since: if is_for_quota { none } else { @room_since else now } }
}

pub fn Delivery.after_success(self, now: Hour) -> Delivery {
  Delivery { ..self, room_since: @room_since else now }
}
