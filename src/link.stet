// A connection to another member's node, on which this node is the client.
import codec
import net
import tasks
import tls
import server/listener { Connection }
import ./node { Node }
import ./peers { Peer }
import ./refusal { Refusal }
import ./state { database }
import ./transfers
import ./units { Name, PieceId, PieceSize, id_of, max_piece_size, max_pieces }

const max_line_size = 512

// An honest node may take a minute to say that it's busy.
const max_silence = 2m

// A node closes a connection after five idle minutes, which can pass while this one reads its disk.
const max_idle = 4m

// The other node answered ERR. `reason` is none for a word that this node doesn't know.
pub data Refused { reason: Refusal? }

// Why a call can't go on. **Rule 13.** It never holds the other node's own words, since those could
// repeat the token.
pub type CallFailure =
  | unreachable(why: Text)
  | handshake(why: Text)
  | wrong_certificate
  | unencrypted
  | peer_changed
  | not_admitted(Refused)
  | cut_off(listener.EndReason)
  | junk

pub Refused is Shown {
  fn text(self) -> LogLine { "ERR {@reason?.name else "unknown"}" }
}

pub CallFailure is Shown {
  fn text(self) -> LogLine {
    match self {
      :unreachable(why) => "can't connect: {why}"
      :handshake(why) => "can't start TLS: {why}"
      :wrong_certificate => "its certificate isn't the one that PEER named"
      :unencrypted => "PEER said plain, and this node now runs with TLS"
      :peer_changed => "PEER has changed how to reach it"
      :not_admitted(refused) => "it answered HELLO with {refused}"
      :cut_off(reason) => "the connection ended: {reason}"
      :junk => "its reply isn't in the protocol"
    }
  }
}

// The connection stays open for as long as `socket` is kept.
type Session { socket: net.Conn, connection: Connection }

// It dials when there's a request to send.
pub type Link {
  pub readonly name: Name,
  peer: Peer,
  is_allowed: Bool,
  session: Session? = none,
  used_at: MonotonicTime,       // when its last request ended
  setbacks: Set<Text> = Set(),  // those that have been logged
}

pub fn Link.new(node: Node, name: Name) -> Link {
  claim if succeeds { result.name == name }

  peer = database.state().peers.get(name) else fail Refusal.no_peer
  Link { name, is_allowed: node.allows(peer.security), peer, used_at: Clock.monotonic() }
}

pub type Job<T: Any> = fn(edit Link) -> T fails Refusal | Refused | CallFailure

// Does one job. Returns none if either side refused, which settles nothing and lets the call go on.
pub fn Link.unless_refused<T: Owned>(edit self, job: Job<T>) -> T? {
  job(edit self) catch failure {
    @report(match failure {
      Refused(refused) => "it answered {refused}"
      Refusal(own) if own is not :down => "this node found {own.name}"
      else => fail failure
    })

    return none
  }
}

pub fn Link.report(edit self, setback: LogLine) {
  if @setbacks.add(setback) { Log.line("a call to {@name} left work undone: {setback}") }
}

// Sends a request and any bytes that go with it, and returns the words that follow OK.
pub fn Link.ask(edit self, request: Str, body: [u8] = []) -> List<Text> {
  @exchange(request, body, (_, words) => words)
}

// Returns the bytes that come in reply, if they have that id.
pub fn Link.download(edit self, request: Str, id: PieceId) -> List<u8> {
  claim if succeeds { id_of(result) == id and 1 <= result.size <= max_piece_size }

  bytes = @exchange(request, [], (connection, words) => {
    [word] = words else fail CallFailure.junk
    connection.read_exact(PieceSize.of(parse_number(word)) else fail CallFailure.junk)
  })

  if id_of(bytes) != id { fail Refusal.mismatch }
  bytes
}

// Returns the fields of a reply that ends with `lines=N`, and what `parse` makes of each line.
pub fn Link.listing<T: Owned>(
  edit self,
  request: Str,
  parse: fn([Text]) -> T fails CallFailure,
) -> (List<Text>, List<T>) {
  @exchange(request, [], (connection, fields) => {
    count = parse_number(fields.last()?.strip_prefix("lines=") else fail CallFailure.junk)
    if count > max_pieces { fail CallFailure.junk }

    var items = List<T>()
    for _ in 0..count { items.push(parse(read_words(edit connection))) }
    (fields, items)
  })
}

pub fn parse_number(word: Str) -> Int { word.parse_digits(10) else fail CallFailure.junk }

fn Link.exchange<T: Owned>(
  edit self,
  request: Str,
  body: [u8],
  read_rest: fn(edit Connection, take List<Text>) -> T fails CallFailure | listener.EndReason,
) -> T {
  if not @is_allowed { fail CallFailure.unencrypted }

  // A connection can outlive the certificate that it was checked against.
  if database.state().peers.get(@name) != @peer { fail CallFailure.peer_changed }

  if Clock.monotonic() - @used_at >= max_idle { @session = none }

  outcome = tasks.limit_waits(transfers.time_limit, () => {
    if @session is none { @session = sign_in(@peer) }
    edit session = @session else panic("it has just been opened")
    words = round_trip(edit session.connection, request, body)
    read_rest(edit session.connection, words)
  }) catch failure {
    match failure {
      Refused(refused) => {
        @used_at = Clock.monotonic()
        if refused.reason?.ends_connection() != false { @session = none }
        fail refused
      }
      CallFailure(why) => fail why
      listener.EndReason(reason) => fail CallFailure.cut_off(reason)
    }
  }

  @used_at = Clock.monotonic()
  outcome
}

fn sign_in(peer: Peer) -> Session {
  // **Rule 13.** Nothing can be sent, not even the token, until the certificate has been checked.
  claim before listener.wrap_outgoing(_, _) { dial(peer) returned _ }
  claim dial.calls.size <= 1

  socket = dial(peer)
  var connection = listener.wrap_outgoing(socket.id(), max_silence)
  _ = round_trip(edit connection, "HELLO {peer.token}") catch Refused(refused) {
    fail CallFailure.not_admitted(refused)
  }

  Session { socket, connection }
}

fn dial(peer: Peer) -> net.Conn {
  // **Rule 13.** It makes one connection, sends nothing on it, and returns it only if it's to the
  // node that the owner named.
  claim if succeeds and peer.security is :certificate(expected) {
    Tls.connect returned :secured
      and any Tls.peer_certificate(_) returned shown {
        shown is some(certificate) and codec.hex(certificate.sha256) == expected
      }
  }

  claim net.connect.calls.size <= 1
  claim never uses Net.write

  host = net.any_host(peer.host)
  port = net.Port.of(peer.port) else panic("a PortNumber is a port")
  socket = net.connect(host, port) catch failure { fail CallFailure.unreachable("{failure}") }
  :certificate(named) = peer.security else return socket

  // The fingerprint takes the place of an authority. The handshake shows who holds the key.
  outcome = Tls.connect(socket, host, [], Tls.any_trust(), none)
  if outcome is not :secured {
    fail CallFailure.handshake("{tls.describe_connect(outcome)}")
  }

  if fingerprint_of(socket) != named { fail CallFailure.wrong_certificate }
  socket
}

fn fingerprint_of(socket: net.Conn) -> Text? {
  codec.hex((try Tls.peer_certificate(socket)).sha256)
}

fn round_trip(edit connection: Connection, request: Str, body: [u8] = []) -> List<Text> {
  connection.send("{request}\n")
  connection.send(body)
  connection.flush()
  words = read_words(edit connection)
  match words {
    ["OK", ..] => words[1..]
    ["ERR", word] => fail Refused { reason: Refusal.from_name(word) }
    else => fail CallFailure.junk
  }
}

fn read_words(edit connection: Connection) -> List<Text> {
  line = connection.read_line(max_line_size)
  (line.utf8() else fail CallFailure.junk).words().map(word => Text(word))
}
