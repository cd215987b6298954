// Names and amounts. Each one's range is part of its type, so it's checked once, where it's read
// from a request or from the disk.

// Swaps are agreed in mebibytes.
pub type Mib = Int where 0 <= it <= 1 << 30

// A member's name, from the tokens file.
pub type Name = Text where is_plain_word(it)

// A town or a neighborhood. There's one way to spell each, so that "Cordoba" can't pass for a
// different place than "cordoba".
pub type Location = Text where is_plain_word(it)

fn is_plain_word(text: Str) -> Bool {
  1 <= text.size <= 64 and text.bytes.all(c => c is 'a'..='z' | '0'..='9' | '-')
}

// How many whole hours the node has run. It's the only clock that the rules use, so time in which
// the node was off counts against nobody, and a wrong date can't shorten a deadline.
pub type Hour = Int where 0 <= it <= 1 << 40

pub type Percent = Int where 0 <= it <= 100
