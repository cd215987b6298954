// Calls that take days, since they go through a relay that's slow with each piece.
import net
import tasks
import server/listener { Connection }
import server/scenarios { host, wait }
import ./nodes { ask_at, call, mine, start_node, tell, with_my_node }
import ./scene { pass_silent_hours }
import ./units { id_of }

// How long the relay takes over each piece. It passes everything else on at once.
type Speed { delay: Duration = 0s }

fn Speed.get(self) -> Duration { @delay }
fn Speed.set(edit self, delay: Duration) { @delay = delay }

shared port PerPiece = Speed { get, set }

with scenarios, PerPiece = Speed {}

fn relay(client: net.Conn) {
  var caller = listener.wrap_outgoing(client.id(), forever)
  greeting = read_line(edit caller)
  var request = copy greeting
  loop {
    // Her node would close a connection that was idle for as long as a piece can take.
    :ok(socket) = Net.connect(net.any_host("ana"), scenarios.port) else return
    var called = listener.wrap_outgoing(socket.id(), forever)
    if request != greeting { _ = exchange(edit called, greeting) }
    loop {
      caller.send(exchange(edit called, request))
      request = read_line(edit caller)
      words = request.words().map(word => Text(word))
      if words is ["DEPOSIT" | "RETURN", _, size] { request += read_piece(edit caller, size) }
      if words[0] is "DEPOSIT" | "RETURN" | "COLLECT" | "FETCH" and PerPiece.get() > 0s { break }
    }

    keep_waiting(edit caller, PerPiece.get())
  }
}

// Spaces before the reply stand in for bytes that trickle through.
fn keep_waiting(edit caller: Connection, time: Duration) {
  until = Clock.monotonic() + time
  while Clock.monotonic() < until {
    if tasks.sleep(min(until - Clock.monotonic(), 90s)) is not :woke { return }
    caller.send(" ")
    caller.flush()
  }
}

fn exchange(edit called: Connection, request: Str) -> Text {
  called.send(request)
  var reply = read_line(edit called)
  last = Text(reply.words().last() else "")
  if request.words().first() is some("COLLECT" | "FETCH") and reply.starts_with("OK") {
    reply += read_piece(edit called, last)
  }

  for _ in 0..(last.strip_prefix("lines=")?.to_int() else 0) { reply += read_line(edit called) }
  reply
}

fn read_line(edit connection: Connection) -> Text { "{connection.read_line(512).utf8_lossy()}\n" }

fn read_piece(edit connection: Connection, size: Str) -> Text {
  connection.read_exact(size.to_int() else panic("it's a size")).utf8_lossy()
}

fn with_relay(scene: fn()) {
  with_my_node(
    () => tasks.cancel_when(
      () => {
        start_node("ana")
        expect mine("PEER ana relay:8090 plain secret-token-of-rosa") == "OK"
        expect mine("OFFER ana cordoba 100 100") == "OK accepted"
        scene()
      },
      () => host("relay").run_function(() => {
        socket = net.listen("0.0.0.0", scenarios.port) catch _ { panic("the port is free") }
        tasks.workers(() => socket.next_client(), client => relay(client) catch _ {})
      }),
    )
  )
}

fn add_many(member: Str, label: Str, count: Size) {
  for pieces in List.filled_by(count, i => "{label} {i} of {member}").chunks(100) {
    requests = pieces.map(piece => "ADD {id_of(piece)} {piece.size}\n{piece}").join("")
    expect ask_at(member, "owner", requests).count("OK") == pieces.size
  }
}

// Does `work` with the relay slowed down, and runs `look` after each of these hours.
fn slowly(per_piece: Duration, hours: Int, work: concurrent fn(), look: concurrent fn()) {
  PerPiece.set(per_piece - 1s)  // so that it ends with a jump of the clock, and not after one
  _ = tasks.all(
    work,
    () => for _ in 0..hours {
      wait(1h, jumps: 36)
      look()
    },
  )
}

fn has_strikes(node: Str, count: Size) -> Bool {
  tell(node, "PARTNERS").ends_with("strikes={count} swap=active")
}

// One owner's old pieces passed 47 hours ago, and one call moves 3,000 new ones of the other's.
fn expect_copies_keep_counting(owner: Str, old_count: Size, other: Str) {
  with_relay(() => {
    add_many(owner, "old", old_count)
    call("ana")
    pass_silent_hours(47)
    add_many(other, "new", 3000)
    slowly(
      100s,
      hours: 85,
      () => {
        call("ana")
        expect tell(other, "REPORT") == "OK protected=0 weak=3000 unprotected=0 wanted=0"
      },
      () => expect tell(owner, "REPORT").contains(" unprotected=0 "),
    )

    expect has_strikes("rosa", 0) and has_strikes("ana", 0)
  })
}

test "her checks are answered while one call deposits for days" {
  set_time_limit(10m)
  expect_copies_keep_counting("ana", 3500, other: "rosa")
}

test "my checks are asked while one call collects for days" {
  set_time_limit(10m)
  expect_copies_keep_counting("rosa", 10_000, other: "ana")
}
