// Calls that take days, since they go through a relay that's slow with each piece.
import net
import tasks
import server/listener { Connection }
import server/scenarios { checkpoint, host, wait }
import ./nodes { call, lose_disk, mine, overwrite, standing_of, start_node, tell, with_my_node }
import ./scene { ask_at, carrying, pass_silent_hours }
import ./units { id_of }

type Settings {
  per_piece: Duration = 0s,  // Everything else is passed on at once.
  refusals: Size = 0,        // It answers this many more deposits with ERR full.
}

fn Settings.delay(self) -> Duration { @per_piece }
fn Settings.set_delay(edit self, per_piece: Duration) { @per_piece = per_piece }
fn Settings.refuse_next(edit self, count: Size) { @refusals = count }

fn Settings.refuses(edit self) -> Bool {
  @refusals = Size.of(@refusals - 1) else return false
  true
}

shared port Relay = Settings { delay, set_delay, refuse_next, refuses }

with scenarios, Relay = Settings {}

fn relay(client: net.Conn) {
  var caller = listener.wrap_outgoing(client.id(), forever)
  greeting = read_line(edit caller)
  var request = copy greeting
  loop {
    // Her node would close a connection that was idle for as long as a piece can take.
    :ok(socket) = Net.connect(net.any_host("ana"), scenarios.port) else return
    var called = listener.wrap_outgoing(socket.id(), forever)
    if request != greeting { _ = exchange(edit called, greeting) }
    loop {
      caller.send(exchange(edit called, request))
      request = read_line(edit caller)
      words = request.words().map(word => Text(word))
      if words is ["DEPOSIT" | "RETURN", _, size] { request += read_piece(edit caller, size) }
      if words[0] is "DEPOSIT" | "RETURN" | "COLLECT" | "FETCH" and Relay.delay() > 0s { break }
    }

    keep_waiting(edit caller, Relay.delay())
  }
}

// Spaces before the reply stand in for bytes that trickle through.
fn keep_waiting(edit caller: Connection, time: Duration) {
  until = Clock.monotonic() + time
  while Clock.monotonic() < until {
    if tasks.sleep(min(until - Clock.monotonic(), 90s)) is not :woke { return }
    caller.send(" ")
    caller.flush()
  }
}

fn exchange(edit called: Connection, request: Str) -> Text {
  if request.starts_with("DEPOSIT") and Relay.refuses() { return "ERR full\n" }

  called.send(request)
  var reply = read_line(edit called)
  last = Text(reply.words().last() else "")
  if request.words().first() is some("COLLECT" | "FETCH") and reply.starts_with("OK") {
    reply += read_piece(edit called, last)
  }

  for _ in 0..(last.strip_prefix("lines=")?.to_int() else 0) { reply += read_line(edit called) }
  reply
}

fn read_line(edit connection: Connection) -> Text { "{connection.read_line(512).utf8_lossy()}\n" }

fn read_piece(edit connection: Connection, size: Str) -> Text {
  connection.read_exact(size.to_int() else panic("it's a size")).utf8_lossy()
}

fn begin_swap() {
  expect mine("PEER ana relay:8090 plain secret-token-of-rosa") == "OK"
  expect mine("OFFER ana cordoba 100 100") == "OK accepted"
}

fn with_relay(scene: fn()) {
  with_my_node(
    () => tasks.cancel_when(
      () => {
        start_node("ana")
        begin_swap()
        scene()
      },
      () => host("relay").run_function(() => {
        socket = net.listen("0.0.0.0", scenarios.port) catch _ { panic("the port is free") }
        tasks.workers(() => socket.next_client(), client => relay(client) catch _ {})
      }),
    )
  )
}

// Makes a request of a node for each of many pieces, and expects that reply to each.
fn ask_for_many(
  node: Str,
  member: Str,
  pieces: [Text],
  request: fn(Str) -> Text,
  reply: Str = "OK",
) {
  for page in pieces.chunks(100) {
    expect ask_at(node, member, page.map(piece => request(piece)).join("")).count(reply)
      == page.size
  }
}

fn pieces_of(owner: Str, label: Str, count: Size) -> List<Text> {
  List.filled_by(count, i => "{label} {i} of {owner}")
}

fn add_many(owner: Str, label: Str, count: Size) {
  ask_for_many(owner, "owner", pieces_of(owner, label, count), piece => carrying("ADD", piece))
}

// Does `work` with the relay slowed down, and runs `look` after each of these hours. The clock
// moves in jumps of about 100 seconds, so a piece may take one more of those.
fn slowly(per_piece: Duration, hours: Int, work: concurrent fn(), look: concurrent fn()) {
  Relay.set_delay(per_piece - 1s)  // so that it ends with a jump of the clock, and not after one
  _ = tasks.all(
    work,
    () => for _ in 0..hours {
      wait(1h, jumps: 36)
      look()
    },
  )
}

fn expect_no_strikes() {
  expect standing_of("ana").ends_with("strikes=0 swap=active")
  expect standing_of("rosa", at: "ana").ends_with("strikes=0 swap=active")
}

// One owner's old pieces passed 47 hours ago, and one call moves 3,000 new ones of the other's.
fn expect_copies_keep_counting(owner: Str, old_count: Size, other: Str) {
  with_relay(() => {
    add_many(owner, "old", old_count)
    call("ana")
    pass_silent_hours(47)
    add_many(other, "new", 3000)
    slowly(
      100s,
      hours: 85,
      () => {
        call("ana")
        expect tell(other, "REPORT") == "OK protected=0 weak=3000 unprotected=0 wanted=0"
      },
      () => expect tell(owner, "REPORT").contains(" unprotected=0 "),
    )

    expect_no_strikes()
  })
}

test "her checks are answered while one call deposits for days" {
  set_time_limit(10m)
  expect_copies_keep_counting("ana", 3500, other: "rosa")
}

test "my checks are asked while one call collects for days" {
  set_time_limit(40m)
  expect_copies_keep_counting("rosa", 10_000, other: "ana")
}

test "a long call tries a refused deposit again, and it's a strike only if she goes on refusing" {
  set_time_limit(5m)
  (refusals, strikes) = each((1, 0), (1000, 1))
  with_relay(() => {
    add_many("rosa", "new", 1)
    add_many("ana", "new", 400)
    Relay.refuse_next(refusals)
    slowly(15m, hours: 105, () => call("ana"), () => {})
    expect standing_of("ana").ends_with("strikes={strikes} swap=active")
  })
}

test "a call that moves nothing tries each deposit once, however long the refusals take" {
  with_relay(() => {
    add_many("rosa", "new", 30)
    Relay.refuse_next(30)
    slowly(
      15m,
      hours: 8,
      () => {
        call("ana")
        expect mine("REPORT").contains("unprotected=30") and not Relay.refuses()
      },
      () => {},
    )
  })
}

test "a lost disk is one strike, though its pieces take a week to go back, whichever side calls" {
  set_time_limit(5m)
  (loser, owner) = each(("rosa", "ana"), ("ana", "rosa"))
  with_relay(() => {
    add_many(owner, "old", 700)
    call("ana")
    pass_silent_hours(47)
    lose_disk(loser)
    slowly(20m, hours: 255, begin_swap, () => {})
    expect standing_of(loser, at: owner).ends_with("strikes=1 swap=active")
    expect tell(owner, "REPORT") == "OK protected=0 weak=700 unprotected=0 wanted=0"
  })
}

test "the copies that I still have go on passing while I collect those that I lost" {
  set_time_limit(5m)
  with_relay(() => {
    add_many("ana", "spoiled", 400)
    add_many("ana", "old", 20)
    call("ana")
    pass_silent_hours(47)
    for piece in pieces_of("ana", "spoiled", 400) { overwrite("rosa", piece, none) }
    slowly(20m, hours: 80, () => {}, () => for i in 0..20 { expect is_passing("ana", i) })
  })
}

test "a long restore passes my notice on" {
  with_relay(() => {
    add_many("rosa", "old", 6)
    call("ana")
    for piece in pieces_of("rosa", "old", 6) { overwrite("rosa", piece, none) }
    Relay.set_delay(20m)
    (reply, _) = tasks.all(
      () => mine("RESTORE ana"),
      () => {
        wait(10m, jumps: 6)
        expect mine("END ana") == "OK"
        wait(100m, jumps: 60)
        expect mine("REPORT").ends_with("wanted=1")  // That's the piece that is on its way.
        expect standing_of("ana").contains("reason=owner_asked swap=grace")
        expect standing_of("rosa", at: "ana").contains("reason=partner_asked swap=grace")
        wait(30m, jumps: 18)
      },
    )

    expect reply == "OK restored=6 failed=0"
  })
}

// ## Any mix of transfers

// Each has more than a page of pieces to move, and takes over 72 hours at the slowest pace.
data Load { deposits: Bool, collects: Bool, returns: Bool, fetches: Fetching }

type Fetching = nothing | wanted | restored

const load_size = 160
const slowest = 1700s  // A request may take 30 minutes.

// Returns how many pieces have to be moved.
fn prepare(load: Load) -> Size {
  if load.returns {
    add_many("ana", "spoiled", load_size)
    call("ana")
    spoiled = pieces_of("ana", "spoiled", load_size)
    for piece in spoiled { overwrite("ana", piece, none) }
    ask_for_many("ana", "owner", spoiled, piece => "GET {id_of(piece)}\n", "ERR wanted")
  }

  kept = pieces_of("rosa", "kept", if load.fetches is :nothing { 0 } else { load_size })
  ask_for_many("ana", "rosa", kept, piece => carrying("DEPOSIT", piece))
  if load.fetches is :wanted {
    ask_for_many("rosa", "owner", kept, piece => "RECALL {id_of(piece)} {piece.size}\n")
  }

  if load.deposits { add_many("rosa", "new", load_size) }
  if load.collects { add_many("ana", "new", load_size) }
  kept.size + load_size * [load.deposits, load.collects, load.returns].count(it => it)
}

// Whether the latest check on one of an owner's old pieces passed, and hasn't lapsed.
fn is_passing(owner: Str, number: Size = 0) -> Bool {
  id = id_of("old {number} of {owner}")
  line = Text(tell(owner, "PIECES {id[..56]}00000000").lines()[1])
  line.starts_with(id) and line.ends_with(":passed")
}

fn expect_no_harm(load: Load) {
  with_relay(() => {
    for owner in ["rosa", "ana"] { add_many(owner, "old", 1) }
    call("ana")
    pass_silent_hours(47)
    count = prepare(load)
    slowly(
      slowest,
      hours: count / 2,
      () => {
        if load.fetches is :restored {
          expect mine("RESTORE ana") == "OK restored={load_size} failed=0"
        }

        call("ana")
        for owner in ["rosa", "ana"] {
          expect tell(owner, "REPORT").ends_with("unprotected=0 wanted=0")
        }
      },
      () => {
        expect is_passing("rosa") and is_passing("ana")
        expect_no_strikes()
      },
    )
  })
}

test "whatever a slow call moves, sound copies go on passing, and nobody gets a strike" (
  load: Load,
) {
  set_time_limit(5m)
  expect_no_harm(load)
}

test "a slow call that moves every kind of piece does no harm either" {
  set_time_limit(5m)
  fetches = each(Fetching.wanted, Fetching.restored)
  expect_no_harm(Load { deposits: true, collects: true, returns: true, fetches })
}
