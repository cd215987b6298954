// Parses a line into a request. README.md lists the commands.
import net
import ./copies { Answer }
import ./peers { Peer }
import ./refusal { Refusal }
import ./spots { Spot }
import ./swaps { Terms }
import ./units { Digest, GraceHours, Location, Mib, Name, Nonce, PieceId, PieceSize }

pub type Request = of_owner(OwnerRequest) | of_partner(PartnerRequest)

pub type OwnerRequest =
  | space(Mib?)
  | grace(GraceHours?)
  | bad_grace  // It's a syntax error only for the owner, since no partner may send any GRACE.
  | partners
  | end(Name)
  | told(Name)
  | pardon(Name)
  | locate(Name, Location)
  | add(PieceId, PieceSize)
  | get(PieceId)
  | forget(PieceId)
  | recall(PieceId, PieceSize)
  | report
  | pieces(after: PieceId?)
  | peer(Name, Peer)
  | offer(Name, Location, Terms)
  | call(Name)
  | restore(Name)

pub type PartnerRequest =
  | poll
  | propose(Location, Terms)
  | acknowledge
  | leave
  | deposit(PieceId, PieceSize)
  | fetch(PieceId)
  | withdraw(PieceId)
  | list(after: PieceId?)
  | prove_spot(PieceId, Spot)
  | collect(PieceId)
  | answer(PieceId, Answer)
  | released(PieceId)
  | wanted(after: PieceId?)
  | give_back(PieceId, PieceSize)

// Returns the token from a connection's first line.
pub fn parse_hello(line: [u8]) -> Text {
  ["HELLO", token] = words_of(line) else fail Refusal.syntax
  token
}

pub fn parse(line: [u8]) -> Request {
  match words_of(line) {
    ["SPACE"] => :of_owner(:space(none))
    ["SPACE", space] => :of_owner(:space(parse_mib(space)))
    ["GRACE"] => :of_owner(:grace(none))
    ["GRACE", hours] => :of_owner(parse_new_grace(hours))
    ["GRACE", ..] => :of_owner(:bad_grace)
    ["PARTNERS"] => :of_owner(:partners)
    ["END", name] => :of_owner(:end(parse_name(name)))
    ["TOLD", name] => :of_owner(:told(parse_name(name)))
    ["PARDON", name] => :of_owner(:pardon(parse_name(name)))
    ["LOCATE", name, location] => :of_owner(:locate(parse_name(name), parse_location(location)))
    ["ADD", id, size] => :of_owner(:add(parse_digest(id), parse_size(size)))
    ["GET", id] => :of_owner(:get(parse_digest(id)))
    ["FORGET", id] => :of_owner(:forget(parse_digest(id)))
    ["RECALL", id, size] => :of_owner(:recall(parse_digest(id), parse_size(size)))
    ["REPORT"] => :of_owner(:report)
    ["PIECES"] => :of_owner(:pieces(none))
    ["PIECES", after] => :of_owner(:pieces(parse_digest(after)))
    ["PEER", name, address, fingerprint, token] =>
      :of_owner(:peer(parse_name(name), parse_peer(address, fingerprint, token)))
    ["OFFER", name, location, gives, takes] =>
      :of_owner(:offer(parse_name(name), parse_location(location), parse_terms(gives, takes)))
    ["CALL", name] => :of_owner(:call(parse_name(name)))
    ["RESTORE", name] => :of_owner(:restore(parse_name(name)))
    ["POLL"] => :of_partner(:poll)
    ["PROPOSE", location, gives, takes] =>
      :of_partner(:propose(parse_location(location), parse_terms(gives, takes)))
    ["ACK"] => :of_partner(:acknowledge)
    ["LEAVE"] => :of_partner(:leave)
    ["DEPOSIT", id, size] => :of_partner(:deposit(parse_digest(id), parse_size(size)))
    ["FETCH", id] => :of_partner(:fetch(parse_digest(id)))
    ["WITHDRAW", id] => :of_partner(:withdraw(parse_digest(id)))
    ["LIST"] => :of_partner(:list(none))
    ["LIST", after] => :of_partner(:list(parse_digest(after)))
    ["PROVE", id, nonce, offset, length] =>
      :of_partner(:prove_spot(parse_digest(id), parse_spot(nonce, offset, length)))
    ["COLLECT", id] => :of_partner(:collect(parse_digest(id)))
    ["ANSWER", id, nonce, digest] => :of_partner(:answer(parse_digest(id), Answer {
      nonce: parse_nonce(nonce),
      digest: parse_digest(digest),
    }))
    ["RELEASED", id] => :of_partner(:released(parse_digest(id)))
    ["WANTED"] => :of_partner(:wanted(none))
    ["WANTED", after] => :of_partner(:wanted(parse_digest(after)))
    ["RETURN", id, size] => :of_partner(:give_back(parse_digest(id), parse_size(size)))
    else => fail Refusal.syntax
  }
}

fn words_of(line: [u8]) -> List<Str> { (line.utf8() else fail Refusal.syntax).words().list() }

fn parse_number(word: Str) -> Int { word.parse_digits(10) else fail Refusal.syntax }

fn parse_mib(word: Str) -> Mib { Mib.of(parse_number(word)) else fail Refusal.syntax }

fn parse_new_grace(word: Str) -> OwnerRequest {
  number = word.parse_digits(10) else return :bad_grace
  hours = GraceHours.of(number) else return :bad_grace
  :grace(hours)
}

fn parse_terms(gives: Str, takes: Str) -> Terms {
  Terms { gives: parse_mib(gives), takes: parse_mib(takes) }
}

fn parse_name(word: Str) -> Name { Name.of(word) else fail Refusal.syntax }

fn parse_location(word: Str) -> Location { Location.of(word) else fail Refusal.syntax }

fn parse_digest(word: Str) -> Digest { Digest.of(word) else fail Refusal.syntax }

fn parse_size(word: Str) -> PieceSize { PieceSize.of(parse_number(word)) else fail Refusal.syntax }

fn parse_nonce(word: Str) -> Nonce { Nonce.of(word) else fail Refusal.syntax }

fn parse_spot(nonce: Str, offset: Str, length: Str) -> Spot {
  Spot {
    nonce: parse_nonce(nonce),
    offset: Size.of(parse_number(offset)) else fail Refusal.syntax,
    length: spots.Length.of(parse_number(length)) else fail Refusal.syntax,
  }
}

fn parse_peer(address: Str, fingerprint: Str, token: Str) -> Peer {
  (host, port) = net.any_host(address).split_port() else fail Refusal.syntax
  Peer {
    host: "{host}",
    port: peers.PortNumber.of(port) else fail Refusal.syntax,
    security: if fingerprint == "plain" { :plain } else { :certificate(parse_digest(fingerprint)) },
    token,
  }
}
