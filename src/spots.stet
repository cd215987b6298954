// A spot check's question, which only someone who has a piece's bytes can answer.
import codec
import sha256
import ./units { Digest, Nonce }

pub const max_length = 64 << 10

pub type Length = Int where 1 <= it <= max_length

pub data Spot { nonce: Nonce, offset: Size, length: Length }

// `bytes` are the piece's bytes at this spot. The nonce comes first, so that no part of the hash
// can be worked out ahead of time and kept in their place.
pub fn Spot.answer(self, bytes: [u8]) -> Digest {
  codec.hex(sha256.sha256(concat([@nonce, bytes])))
}

// From `printf 0123456789abcdef0123456789abcdefwork | sha256sum`.
expect Spot { nonce: "0123456789abcdef0123456789abcdef", offset: 0, length: 4 }.answer("work")
  == "51a724bd8402a3b816b5dfcf568b3b120d30739ca32bc3de36f36b2eae151422"
