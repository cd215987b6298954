// What one call has done so far, which decides when it ends.
//
// A call ends after a round that does nothing new. Every kind of job is new only so often: a piece
// is collected, answered for or checked once, released only while it's held, and fetched or
// returned from a list that's made once. Answers and checks become new again only while pieces are
// moving. So a call ends whatever the other node asks.
import ./timers { Timer }
import ./units { Nonce, PieceId, PieceSize, footprint, max_pieces }

// A long call does again what the next call would, but no more often than this.
const retry_interval = 4h

pub type Headway {
  has_news: Bool = false,  // in this round
  collected: Set<PieceId> = Set(),
  bytes_collected: Size = 0,
  answered: Map<PieceId, Nonce> = Map(),  // each one's latest check, since it was last collected
  unreadable: Set<PieceId> = Set(),       // those found damaged, and not collected since
  unsettled: Set<PieceId> = Set(),        // the copies that didn't pass, and wait to be tried again
  retry: Timer,
  has_moved_piece: Bool = false,  // since the last retry
}

pub fn Headway.new() -> Headway { Headway { retry: Timer(retry_interval) } }

// Returns true if the round did something new, so that another poll may bring more.
pub fn Headway.end_round(edit self) -> Bool { replace(edit @has_news, false) }

pub fn Headway.allow_retries_if_due(edit self) {
  if not @has_moved_piece or not @retry.is_due() { return }

  @answered.clear()
  @unsettled.clear()
  @has_moved_piece = false
  @retry.restart()
}

// A piece has gone from one node to the other, so it can be checked and placed again.
pub fn Headway.note_transfer(edit self) {
  @has_news = true
  @has_moved_piece = true
}

// A turn ran out with pieces still on its list.
pub fn Headway.note_work_left(edit self) { @has_news = true }

// ## The other member's pieces

// `room` is the bytes that the swap holds.
pub fn Headway.may_collect(self, id: PieceId, room: Size) -> Bool {
  @collected.size < max_pieces and @bytes_collected < room and not @collected.has(id)
}

pub fn Headway.note_collected(edit self, id: PieceId, size: PieceSize) {
  @collected.add(id)
  @bytes_collected += footprint(size)
  _ = @answered.swap_remove(id)
  @unreadable.swap_remove(id)
  @note_transfer()
}

pub fn Headway.has_answered(self, id: PieceId, nonce: Nonce) -> Bool { @answered.get(id) == nonce }

pub fn Headway.note_answer(edit self, id: PieceId, nonce: Nonce) {
  if not @answered.has(id) { @has_news = true }
  @answered[id] = nonce
}

pub fn Headway.is_unreadable(self, id: PieceId) -> Bool { @unreadable.has(id) }

pub fn Headway.note_unreadable(edit self, id: PieceId) { @unreadable.add(id) }

// A piece that was held here has been released.
pub fn Headway.note_release(edit self) { @has_news = true }

// ## The owner's pieces

pub fn Headway.is_unsettled(self, id: PieceId) -> Bool { @unsettled.has(id) }

// Either way, the next round doesn't try this copy again.
pub fn Headway.note_check(edit self, id: PieceId, is_settled: Bool) {
  @has_news = true
  if not is_settled { @unsettled.add(id) }
}
