// Names and amounts. Each one's range is part of its type, so it's checked once, where it's read
// from a request or from the disk.
import codec
import sha256
import server/store

// Swaps are agreed in mebibytes.
pub type Mib = Int where 0 <= it <= 1 << 30

// A member's name, from the tokens file.
pub type Name = Text where is_plain_word(it)

pub type Caller = owner | partner(Name)

// A town or a neighborhood. There's one way to spell each, so that "Cordoba" can't pass for a
// different place than "cordoba".
pub type Location = Text where is_plain_word(it)

fn is_plain_word(text: Str) -> Bool {
  1 <= text.size <= 64 and text.bytes.all(c => c is 'a'..='z' | '0'..='9' | '-')
}

// How many whole hours the node has counted. Every deadline is in these, so time in which the node
// was off or out of reach counts against nobody, and a wrong date can't shorten one.
pub type Hour = Int where 0 <= it <= 1 << 40

// A time by both the node's count and the computer's clock. The date is used only to age a pass.
pub data Time { hour: Hour, date: Moment }

// A pass used to be saved with just its hour. It's read as older than any date on the clock.
pub Time is store.Row {
  version = 2
  fn upgrade(take old: Hour) -> Time { Time { hour: old, date: Moment.epoch() - forever } }
}

// The length of a grace period, in counted hours. It's from a week to ninety days.
pub type GraceHours = Int where 168 <= it <= 2160

pub const max_grace_hours = 2160

// What another node has left of its grace period.
pub type HoursLeft = Int where 0 <= it <= max_grace_hours

pub type Percent = Int where 0 <= it <= 100

pub const max_piece_size = 16 << 20
pub type PieceSize = Int where 1 <= it <= max_piece_size

pub type Digest = Text where is_hex(it, 64)
pub type PieceId = Digest  // The SHA-256 of the piece's bytes.
pub type Nonce = Text where is_hex(it, 32)

// The name of a file that holds a piece. It's random, and is never used for a second write.
pub type FileId = Text where is_hex(it, 32)

fn is_hex(text: Str, size: Size) -> Bool {
  text.size == size and text.bytes.all(c => c is '0'..='9' | 'a'..='f')
}

pub fn id_of(bytes: [u8]) -> PieceId { codec.hex(sha256.sha256(bytes)) }

// The bytes of a swap that a piece uses. It's whole disk blocks, or else a heap of tiny pieces
// could take far more of the disk than was promised.
pub fn footprint(size: PieceSize) -> Size {
  claim size <= result < size + 4096

  size.round_up(4096)
}

pub fn bytes_in(space: Mib) -> Size { space * (1 << 20) }

pub fn mib_for(bytes: Size) -> Mib { bytes.ceil_div(1 << 20) }

// Each member may have this many pieces. It bounds the node's memory.
pub const max_pieces = 100_000

// The most lines in one reply.
pub const page_size = 100
