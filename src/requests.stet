// The requests that this node makes of another, and what their replies mean. README.md lists them.
import ./link { CallFailure, Link, parse_number }
import ./offers { Decision, Objection }
import ./spots { Spot }
import ./swaps { Terms }
import ./units {
  Digest, HoursLeft, Location, Mib, Nonce, PieceId, PieceSize, max_grace_hours, max_pieces,
}

// What the other node says of the swap.
pub type Standing = no_swap | active | notice | grace(HoursLeft)

pub type Task = release(PieceId) | collect(PieceId, PieceSize) | check(PieceId, Spot)

// A line of a listing. Only LIST gives sizes.
pub data Listed { id: PieceId, size: PieceSize? }

pub data Poll { standing: Standing, wants_pieces: Bool, tasks: List<Task> }

// Both the offer and a counter are as this node sees them, so each is turned around on the way.
pub fn propose(edit link: Link, home: Location, offer: Terms) -> Decision {
  match link.ask("PROPOSE {home} {offer.takes} {offer.gives}") {
    ["accepted"] => :accept
    ["counter", takes, gives] =>
      :counter(Terms { gives: parse_mib(gives), takes: parse_mib(takes) })
    ["declined", word] => :decline(Objection.from_name(word) else fail CallFailure.junk)
    else => fail CallFailure.junk
  }
}

pub fn poll(edit link: Link) -> Poll {
  (fields, tasks) = link.listing("POLL", parse_task)
  standing: Standing = match field_in(fields, "swap=") {
    "none" => :no_swap
    "active" => :active
    "notice" => :notice
    "grace" => :grace(hours_left_in(fields))
    "ended" => :grace(0)
    else => fail CallFailure.junk
  }

  Poll { standing, wants_pieces: parse_number(field_in(fields, "wanted=")) > 0, tasks }
}

// A node that doesn't say is promised no hours, and any number is taken as 2160 at most.
fn hours_left_in(fields: [Text]) -> HoursLeft {
  word = field_in(fields, "hours_left=") catch _ { return 0 }
  if word.is_empty() or not word.bytes.all(c => c.is_digit()) { fail CallFailure.junk }
  hours = word.parse_digits(10) else return max_grace_hours  // It's too large for an Int.
  min(hours, max_grace_hours)
}

fn field_in(fields: [Text], prefix: Str) -> Text {
  field = fields.first_where(each => each.starts_with(prefix)) else fail CallFailure.junk
  field.trim_prefix(prefix)
}

fn parse_task(words: [Text]) -> Task {
  match words {
    ["release", id] => :release(parse_digest(id))
    ["collect", id, size] =>
      :collect(parse_digest(id), PieceSize.of(parse_number(size)) else fail CallFailure.junk)
    ["check", id, nonce, offset, length] => :check(parse_digest(id), Spot {
      nonce: Nonce.of(nonce) else fail CallFailure.junk,
      offset: Size.of(parse_number(offset)) else fail CallFailure.junk,
      length: spots.Length.of(parse_number(length)) else fail CallFailure.junk,
    })
    else => fail CallFailure.junk
  }
}

pub fn prove_spot(edit link: Link, id: PieceId, spot: Spot) -> Digest {
  [word] =
    link.ask("PROVE {id} {spot.nonce} {spot.offset} {spot.length}") else fail CallFailure.junk
  parse_digest(word)
}

pub fn withdraw(edit link: Link, id: PieceId) { _ = link.ask("WITHDRAW {id}") }

pub fn acknowledge(edit link: Link) { _ = link.ask("ACK") }

pub fn leave(edit link: Link) { _ = link.ask("LEAVE") }

// Returns the lines on all the pages of a listing, in order.
pub fn list_all(edit link: Link, command: Str) -> List<Listed> {
  var lines = List<Listed>()
  loop {
    request = if lines.last() is some(after) { "{command} {after.id}" } else { "{command}" }
    (_, page) = link.listing(request, parse_listed)

    // Each page has to get further, so the listing ends whatever the other node says.
    size_before = lines.size
    for line in page.sorted_by(each => each.id[..]) {
      if lines.last().map(last => line.id > last.id) != false { lines.push(line) }
    }

    if lines.size == size_before { return lines }
    if lines.size > max_pieces { fail CallFailure.junk }
  }
}

fn parse_listed(words: [Text]) -> Listed {
  id = parse_digest(words.first() else fail CallFailure.junk)
  size = words.get(1)?.parse_digits(10) else return Listed { id, size: none }
  Listed { id, size: PieceSize.of(size) }
}

fn parse_digest(word: Str) -> Digest { Digest.of(word) else fail CallFailure.junk }

fn parse_mib(word: Str) -> Mib { Mib.of(parse_number(word)) else fail CallFailure.junk }
