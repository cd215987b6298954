// Calls to a false node, which says whatever a test has it say.
import net
import tasks
import server/listener
import server/scenarios { checkpoint, host, wait }
import ./nodes { add, call, field_of, mine, standing_of, swap_with_ana, try_request, with_my_node }
import ./scene { ask_at, pass_hours, pass_silent_hours }
import ./units { id_of }

with scenarios

// It's given a request's words, and how many polls there have been on that connection. With no
// reply, the false node gives the one in `plain_reply`.
type Script = concurrent fn([Str], Int) -> Text?

const token = "secret-token-of-rosa"
const work = id_of("my work")
const hers = id_of("her work")

// How Dani's node answers, which a test can change as it goes.
data Manner {
  swap: Text = "active",  // what follows "swap=" in a poll
  deposit: Text = "OK",   // its reply to a DEPOSIT
  is_away: Bool = false,
}

fn Manner.get(self) -> Manner { self }
fn Manner.set(edit self, manner: Manner) { self = manner }

shared port Dani = Manner { get, set }

with Dani = Manner {}

// Runs the scene once Dani's false node has accepted a swap of 1 MiB each way.
fn with_dani(script: Script, scene: fn()) { with_false_nodes(["dani"], script, scene) }

fn with_false_nodes(members: [Str], script: Script, scene: fn()) {
  with_my_node(
    () => tasks.cancel_when(
      () => {
        wait(1s)
        for member in members {
          expect mine("PEER {member} dani:8090 plain {token}") == "OK"
          expect mine("OFFER {member} mendoza 1 1") == "OK accepted"
        }

        scene()
      },
      () => host("dani").run_function(() => {
        socket = net.listen("0.0.0.0", scenarios.port) catch _ { panic("the port is free") }
        tasks.workers(() => socket.next_client(), client => converse(client, script) catch _ {})
      }),
    )
  )
}

fn converse(client: net.Conn, script: Script) {
  var connection = listener.wrap_outgoing(client.id(), forever), polls = 0
  loop {
    line = connection.read_line(512).utf8_lossy()
    words = line.words().list()
    if words is ["DEPOSIT", _, size] { _ = connection.read_exact(size.to_int() else 0) }
    if words is ["POLL"] { polls += 1 }
    reply = if Dani.get().is_away {
      "ERR busy\n"
    } else {
      script(words, polls) else plain_reply(words)
    }

    connection.send(reply)
    connection.flush()
    if reply == "ERR busy\n" { return }
  }
}

fn plain_reply(words: [Str]) -> Text {
  manner = Dani.get()
  match words {
    ["PROPOSE", ..] => "OK accepted\n"
    ["POLL"] => poll_with([], manner.swap)
    ["DEPOSIT", ..] => "{manner.deposit}\n"
    ["LIST", ..] | ["WANTED", ..] => "OK lines=0\n"
    else => "OK\n"
  }
}

fn poll_with(lines: [Text], swap: Str = "active") -> Text {
  "OK swap={swap} wanted=0 lines={lines.size}\n{lines.map(line => "{line}\n").join("")}"
}

fn download_of(piece: Str) -> Text { "OK {piece.size}\n{piece}" }

test "a node can't make mine store more than I offered, or delete another's piece" {
  pieces = ["a", "b", "c"].map(letter => letter.repeat(512 << 10))
  ids = pieces.map(piece => id_of(piece))
  size = each(512 << 10, 1)  // It may understate their size.
  lines = ids.map(id => "collect {id} {size}") + ["release {work}", "release {hers}"]
  with_dani(
    (words, _) => match words {
      ["POLL"] => poll_with(lines)
      ["COLLECT", id] => download_of(pieces[try ids.find(id)])
      ["DEPOSIT", ..] => "ERR full\n"
      else => none
    },
    () => {
      swap_with_ana()
      for _ in 0..2 { call("dani") }
      expect standing_of("dani").contains("deposited=1048576 ")
      expect mine("GET {work}") == download_of("my work")
      expect ask_at("rosa", "ana", "FETCH {hers}\n") == download_of("her work")
    },
  )
}

test "bytes that don't match their id are never stored" {
  with_dani(
    (words, _) => match words {
      ["POLL"] => poll_with(["collect {hers} 4"])
      ["LIST", ..] => "OK lines=2\n{hers} 4\n{work} 4\n"
      ["COLLECT" | "FETCH", _] => download_of("junk")
      else => none
    },
    () => {
      expect mine("RECALL {work} 7") == "OK"
      call("dani")
      expect mine("RESTORE dani") == "OK restored=0 failed=2"
      expect mine("REPORT") == "OK protected=0 weak=0 unprotected=2 wanted=2"
      expect standing_of("dani").contains("deposited=0 ")
    },
  )
}

test "nodes that hang in the middle of a piece hold up nobody else" {
  members = List.filled_by(9, i => "dani-{i}")  // That's more than there are transfers.
  with_false_nodes(
    members.map(member => member[..]),
    (words, _) => match words {
      ["POLL"] => poll_with(["collect {hers} 200000"])
      ["COLLECT", _] => "OK 200000\nher"
      else => none
    },
    () => {
      (replies, _) = tasks.all(
        () => tasks.map(members, member => mine("CALL {member}")),
        () => {
          wait(5s)
          since = checkpoint()
          swap_with_ana()
          expect mine("REPORT") == "OK protected=0 weak=1 unprotected=0 wanted=0"
          expect checkpoint().at - since.at < 5000
        },
      )

      expect replies.all(reply => reply == "ERR call_failed")
    },
  )
}

test "a call ends though every poll has new tasks" {
  set_time_limit(120s)
  kind = each("release", "check", "cycle")
  with_dani(
    (words, polls) => match words {
      ["POLL"] => poll_with(match kind {
        "release" => ["release {id_of("{polls}")}"]
        "check" => ["check {id_of("0")} {polls.zero_pad(32)} 0 1"]
        else => ["release {id_of("{polls - 1}")}", "collect {id_of("{polls}")} 1"]
      })
      ["COLLECT", _] => download_of(if kind == "check" { "0" } else { "{polls}" })
      else => none
    },
    () => call("dani"),
  )
}

test "junk fails the call, and the token never comes back in a reply or the log" {
  (command, reply) = each(
    ("POLL", "{token}\n"),
    ("POLL", "ERR {token}\n"),
    ("POLL", "OK swap={token} wanted=0 lines=0\n"),
    ("POLL", "OK swap=active wanted=0 lines=99999999999\n"),
    ("POLL", "OK {token.repeat(30)}\n"),
    ("POLL", poll_with(["collect {token} 1"])),
    ("POLL", poll_with(["check {hers} {"0".repeat(32)} 0 65537"])),
    ("COLLECT", "OK 16777217\n"),
    ("COLLECT", "OK 0\n"),
    ("PROVE", "OK {token}\n"),
  )
  with_dani(
    (words, _) => match words {
      [word, ..] if word == command => reply
      ["POLL"] => poll_with(["collect {hers} 8"])
      ["COLLECT", _] => download_of("her work")
      ["PROPOSE", _, "2", _] => "OK declined {token}\n"
      else => none
    },
    () => {
      add("rosa", "my work")
      since = checkpoint()
      expect mine("CALL dani") == "ERR call_failed"
      expect mine("OFFER dani mendoza 2 2") == "ERR call_failed"
      expect since.was_logged("the call to dani failed", on: host("rosa"))
      expect not since.was_logged(token, on: host("rosa"))
    },
  )
}

test "a refusal settles nothing, and the remaining work goes on" {
  refusal = each("ERR busy\n", "ERR range\n", "ERR unheard-of\n")
  refused = each("DEPOSIT", "PROVE")
  with_dani(
    (words, _) => match words {
      [word, id, ..] if word == refused and id == work => refusal
      ["PROVE", _, nonce, ..] => "OK {id_of("{nonce}more")}\n"
      else => none
    },
    () => {
      add("rosa", "my work")
      call("dani")
      add("rosa", "more")
      call("dani")
      expect mine("PIECES")
        .contains("{work} 7 here unprotected copies=0 locations=0 dani:unchecked")
      expect mine("REPORT") == "OK protected=0 weak=1 unprotected=1 wanted=0"
      expect standing_of("dani").contains("strikes=0")
    },
  )
}

test "a refused deposit is missed after 72 hours, and is a strike unless it was for quota" {
  (refusal, strikes) = each(("quota", 0), ("full", 1), ("busy", 1), ("unheard-of", 1))
  with_dani(
    (words, _) => if words is ["DEPOSIT", ..] { "ERR {refusal}\n" } else { none },
    () => {
      add("rosa", "my work")
      call("dani")
      pass_silent_hours(71)
      expect mine("PIECES").ends_with("dani:unchecked")
        and standing_of("dani").contains("strikes=0")
      pass_silent_hours(1)
      expect mine("PIECES").ends_with("dani:missed")
      expect standing_of("dani").contains("strikes={strikes}")
    },
  )
}

test "a node that knows no swap can't have its pieces released" {
  with_dani(
    (words, polls) => match words {
      ["POLL"] if polls == 1 => poll_with(["collect {hers} 8"])
      ["POLL"] => poll_with(["release {hers}"], swap: "none")
      ["COLLECT", _] => download_of("her work")
      else => none
    },
    () => {
      call("dani")
      expect standing_of("dani").ends_with("deposited=4096 entrusted=0 strikes=0 swap=active")
    },
  )
}

test "what the owner says during a call holds for the rest of it" {
  is_recalled = each(true, false)
  with_dani(
    (words, _) => match words {
      ["PROVE", _, nonce, ..] => "OK {id_of("{nonce}same")}\n"
      ["WITHDRAW", id] => {
        expect id != id_of("two")
        wait(10s)
        none
      }
      ["FETCH", _] => "ERR missing\n"
      else => none
    },
    () => {
      // They're withdrawn in the order of their ids.
      expect id_of("five") < id_of("two")
      for piece in ["five", "two"] { add("rosa", piece) }
      call("dani")
      for piece in ["five", "two"] { expect mine("FORGET {id_of(piece)}") == "OK" }
      (reply, _) = tasks.all(
        () => mine("CALL dani"),
        () => {
          wait(5s)
          other_peer = "PEER dani dani:8090 {"a".repeat(64)} {token}"
          expect mine(if is_recalled { "RECALL {id_of("two")} 3" } else { other_peer }) == "OK"
        },
      )

      expect reply == if is_recalled { "OK" } else { "ERR call_failed" }
    },
  )
}

test "a long round goes on polling, and doesn't hold up a shutdown" {
  set_time_limit(120s)
  with_dani(
    (words, polls) => match words {
      ["POLL"] if polls == 1 => poll_with(List.filled_by(100, i => "release {i.zero_pad(64)}"))
      ["POLL"] => poll_with([], swap: "grace")
      ["RELEASED", _] => {
        _ = tasks.sleep(100s)
        none
      }
      else => none
    },
    () => {
      _ = tasks.all(() => try_request("rosa", "CALL dani"), () => wait(32m, jumps: 100))
      expect standing_of("dani").contains("swap=grace")

      since = checkpoint()
      host("rosa").send_sigterm()
      expect since.exit_codes(on: host("rosa")) == [0]
      expect checkpoint().at - since.at < 5000
    },
  )
}

// ## Grace periods

test "a node can stretch my own notice to 2160 hours from its start, and no further" {
  set_time_limit(120s)
  with_dani(
    (words, _) => match words {
      ["POLL"] => poll_with(["collect {hers} 8"], swap: Dani.get().swap)
      ["COLLECT", _] => download_of("her work")
      else => none
    },
    () => {
      call("dani")
      expect mine("GRACE 168") == "OK grace_hours=168" and mine("END dani") == "OK"
      Dani.set(Manner { swap: "grace hours_left=2160" })
      call("dani")
      pass_silent_hours(2160)
      expect ask_at("rosa", "dani", "FETCH {hers}\n") == download_of("her work")
      pass_silent_hours(1)
      expect mine("PARTNERS") == "OK lines=0"
    },
  )
}

test "any number of hours is taken as 2160 at most, and a smaller one shortens nothing" {
  with_dani(
    (_, _) => none,
    () => {
      Dani.set(Manner { swap: "grace hours_left={each("2160", "2161", "9".repeat(30))}" })
      call("dani")
      expect standing_of("dani").ends_with("reason=partner_asked swap=grace hours_left=2160")

      for shown in ["grace hours_left=1", "grace", "ended", "notice", "none"] {
        Dani.set(Manner { swap: shown })
        call("dani")
        expect standing_of("dani").ends_with("hours_left=2160")
      }

      Dani.set(Manner { swap: "grace hours_left=-1" })
      expect mine("CALL dani") == "ERR call_failed"
    },
  )
}

// ## Generated timelines

table Mood      | manner: Manner {
  willing       | Manner {}
  over_quota    | Manner { deposit: "ERR quota" }
  full          | Manner { deposit: "ERR full" }
  knows_no_swap | Manner { swap: "none" }
  away          | Manner { is_away: true }
}

// A check has 72 hours, and has to be shown in the first 48.
table Span | hours: Int {
  an_hour  | 1
  two_days | 49
  almost   | 71
  over     | 73
}

// It begins with a new piece, perhaps a new offer, and a call.
data Phase { mood: Mood, span: Span, offers: Bool = false }

type Phases = List<Phase> where it.size <= 4

// Dani's node passes every check on a piece that it has taken.
fn with_moody_dani(scene: fn()) {
  with_dani((words, _) => {
    ["PROVE", id, nonce, ..] = words else return none
    number = try [0, 1, 2, 3].first_where(each => id_of("{each}") == id)
    "OK {id_of("{nonce}{number}")}\n"
  }, scene)
}

fn expect_fair_strikes(phases: [Phase]) {
  var hours_at_fault: Int? = none  // since it began to refuse for a reason of its own
  var has_paid_for_no_swap = false
  for number, phase in phases {
    if not standing_of("dani").ends_with("swap=active") { return }
    if phase.offers {
      Dani.set(Mood.willing.manner)
      expect mine("OFFER dani mendoza 1 1") == "OK accepted"
      has_paid_for_no_swap = false
    }

    hours_at_fault = match phase.mood {
      :full => hours_at_fault else 0
      :away => hours_at_fault
      :willing | :over_quota | :knows_no_swap => none
    }

    var strikes = field_of("dani", "strikes")
    Dani.set(phase.mood.manner)
    add("rosa", "{number}")
    _ = mine("CALL dani")
    if field_of("dani", "strikes") > strikes {
      expect phase.mood is :knows_no_swap and not has_paid_for_no_swap
      has_paid_for_no_swap = true
    }

    for _ in 0..phase.span.hours {
      strikes = field_of("dani", "strikes")
      pass_hours(1, at: "rosa")
      hours_at_fault = hours_at_fault.map(hours => hours + 1)
      if field_of("dani", "strikes") > strikes {
        expect hours_at_fault is some(hours) and hours >= 24
      }
    }

    // Under a notice for absence, it isn't sent anything that it could refuse.
    if phase.mood is :full and phase.span.hours >= 72 {
      expect field_of("dani", "strikes") > 0 or standing_of("dani").contains("unavailable")
    }
  }
}

test "on any timeline, a strike is for a day of its own refusals, or is its one for swap=none" (
  phases: Phases,
) {
  set_time_limit(120s)
  with_moody_dani(() => expect_fair_strikes(phases))
}

test "time that went by for lack of quota or of a swap is never held against it later" {
  set_time_limit(120s)
  with_moody_dani(() => expect_fair_strikes([
    Phase { mood: :full, span: :an_hour },
    Phase { mood: each(Mood.over_quota, Mood.knows_no_swap), span: :almost },
    Phase { mood: each(Mood.all), span: :over, offers: true },
  ]))
}

test "a node that forgets the swap twice gets a second strike only if I offered in between" {
  set_time_limit(120s)
  offers = each(false, true)
  with_moody_dani(() => {
    expect_fair_strikes([
      Phase { mood: :willing, span: :an_hour },
      Phase { mood: :knows_no_swap, span: :over },
      Phase { mood: :willing, span: :over, offers },
      Phase { mood: :knows_no_swap, span: :an_hour },
    ])

    expect field_of("dani", "strikes") == if offers { 2 } else { 1 }
  })
}
