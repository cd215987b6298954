// Calls to a node that lies, hangs, refuses or sends junk.
import tasks
import server/scenarios { checkpoint, host, wait }
import ./nodes { add, call, mine, standing_of, swap_with_ana, try_request }
import ./scene { ask_at }
import ./scripted { Dani, Manner, download_of, poll_with, token, with_dani, with_false_nodes }
import ./units { id_of }

with scenarios, Dani = Manner {}

const work = id_of("my work")
const hers = id_of("her work")

test "a node can't make mine store more than I offered, or delete another's piece" {
  pieces = ["a", "b", "c"].map(letter => letter.repeat(512 << 10))
  ids = pieces.map(piece => id_of(piece))
  size = each(512 << 10, 1)  // It may understate their size.
  lines = ids.map(id => "collect {id} {size}") + ["release {work}", "release {hers}"]
  with_dani(
    (words, _) => match words {
      ["POLL"] => poll_with(lines)
      ["COLLECT", id] => download_of(pieces[try ids.find(id)])
      ["DEPOSIT", ..] => "ERR full\n"
      else => none
    },
    () => {
      swap_with_ana()
      for _ in 0..2 { call("dani") }
      expect standing_of("dani").contains("deposited=1048576 ")
      expect mine("GET {work}") == download_of("my work")
      expect ask_at("rosa", "ana", "FETCH {hers}\n") == download_of("her work")
    },
  )
}

test "bytes that don't match their id are never stored" {
  with_dani(
    (words, _) => match words {
      ["POLL"] => poll_with(["collect {hers} 4"])
      ["LIST", ..] => "OK lines=2\n{hers} 4\n{work} 4\n"
      ["COLLECT" | "FETCH", _] => download_of("junk")
      else => none
    },
    () => {
      expect mine("RECALL {work} 7") == "OK"
      call("dani")
      expect mine("RESTORE dani") == "OK restored=0 failed=2"
      expect mine("REPORT") == "OK protected=0 weak=0 unprotected=2 wanted=2"
      expect standing_of("dani").contains("deposited=0 ")
    },
  )
}

test "nodes that hang in the middle of a piece hold up nobody else" {
  members = List.filled_by(9, i => "dani-{i}")  // That's more than there are transfers.
  with_false_nodes(
    members.map(member => member[..]),
    (words, _) => match words {
      ["POLL"] => poll_with(["collect {hers} 200000"])
      ["COLLECT", _] => "OK 200000\nher"
      else => none
    },
    () => {
      (replies, _) = tasks.all(
        () => tasks.map(members, member => mine("CALL {member}")),
        () => {
          wait(5s)
          since = checkpoint()
          swap_with_ana()
          expect mine("REPORT") == "OK protected=0 weak=1 unprotected=0 wanted=0"
          expect checkpoint().at - since.at < 5000
        },
      )

      expect replies.all(reply => reply == "ERR call_failed")
    },
  )
}

test "a call ends though every poll has new tasks" {
  set_time_limit(120s)
  kind = each("release", "check", "cycle")
  with_dani(
    (words, polls) => match words {
      ["POLL"] => poll_with(match kind {
        "release" => ["release {id_of("{polls}")}"]
        "check" => ["check {id_of("0")} {polls.zero_pad(32)} 0 1"]
        else => ["release {id_of("{polls - 1}")}", "collect {id_of("{polls}")} 1"]
      })
      ["COLLECT", _] => download_of(if kind == "check" { "0" } else { "{polls}" })
      else => none
    },
    () => call("dani"),
  )
}

test "junk fails the call, and the token never comes back in a reply or the log" {
  (command, reply) = each(
    ("POLL", "{token}\n"),
    ("POLL", "ERR {token}\n"),
    ("POLL", "OK swap={token} wanted=0 lines=0\n"),
    ("POLL", "OK swap=active wanted=0 lines=99999999999\n"),
    ("POLL", "OK {token.repeat(30)}\n"),
    ("POLL", poll_with(["collect {token} 1"])),
    ("POLL", poll_with(["check {hers} {"0".repeat(32)} 0 65537"])),
    ("COLLECT", "OK 16777217\n"),
    ("COLLECT", "OK 0\n"),
    ("PROVE", "OK {token}\n"),
  )
  with_dani(
    (words, _) => match words {
      [word, ..] if word == command => reply
      ["POLL"] => poll_with(["collect {hers} 8"])
      ["COLLECT", _] => download_of("her work")
      ["PROPOSE", _, "2", _] => "OK declined {token}\n"
      else => none
    },
    () => {
      add("rosa", "my work")
      since = checkpoint()
      expect mine("CALL dani") == "ERR call_failed"
      expect mine("OFFER dani mendoza 2 2") == "ERR call_failed"
      expect since.was_logged("the call to dani failed", on: host("rosa"))
      expect not since.was_logged(token, on: host("rosa"))
    },
  )
}

test "a refusal settles nothing, and the remaining work goes on" {
  refusal = each("ERR busy\n", "ERR range\n", "ERR unheard-of\n")
  refused = each("DEPOSIT", "PROVE")
  with_dani(
    (words, _) => match words {
      [word, id, ..] if word == refused and id == work => refusal
      ["PROVE", _, nonce, ..] => "OK {id_of("{nonce}more")}\n"
      else => none
    },
    () => {
      add("rosa", "my work")
      call("dani")
      add("rosa", "more")
      call("dani")
      expect mine("PIECES")
        .contains("{work} 7 here unprotected copies=0 locations=0 dani:unchecked")
      expect mine("REPORT") == "OK protected=0 weak=1 unprotected=1 wanted=0"
      expect standing_of("dani").contains("strikes=0")
    },
  )
}

test "a node that knows no swap can't have its pieces released" {
  with_dani(
    (words, polls) => match words {
      ["POLL"] if polls == 1 => poll_with(["collect {hers} 8"])
      ["POLL"] => poll_with(["release {hers}"], swap: "none")
      ["COLLECT", _] => download_of("her work")
      else => none
    },
    () => {
      call("dani")
      expect standing_of("dani").ends_with("deposited=4096 entrusted=0 strikes=0 swap=active")
    },
  )
}

test "what the owner says during a call holds for the rest of it" {
  is_recalled = each(true, false)
  with_dani(
    (words, _) => match words {
      ["PROVE", _, nonce, ..] => "OK {id_of("{nonce}same")}\n"
      ["WITHDRAW", id] => {
        expect id != id_of("two")
        wait(10s)
        none
      }
      ["FETCH", _] => "ERR missing\n"
      else => none
    },
    () => {
      // They're withdrawn in the order of their ids.
      expect id_of("five") < id_of("two")
      for piece in ["five", "two"] { add("rosa", piece) }
      call("dani")
      for piece in ["five", "two"] { expect mine("FORGET {id_of(piece)}") == "OK" }
      (reply, _) = tasks.all(
        () => mine("CALL dani"),
        () => {
          wait(5s)
          other_peer = "PEER dani dani:8090 {"a".repeat(64)} {token}"
          expect mine(if is_recalled { "RECALL {id_of("two")} 3" } else { other_peer }) == "OK"
        },
      )

      expect reply == if is_recalled { "OK" } else { "ERR call_failed" }
    },
  )
}

test "a long round goes on polling, and doesn't hold up a shutdown" {
  set_time_limit(120s)
  with_dani(
    (words, polls) => match words {
      ["POLL"] if polls == 1 => poll_with(List.filled_by(100, i => "release {i.zero_pad(64)}"))
      ["POLL"] => poll_with([], swap: "grace")
      ["RELEASED", _] => {
        _ = tasks.sleep(100s)
        none
      }
      else => none
    },
    () => {
      _ = tasks.all(() => try_request("rosa", "CALL dani"), () => wait(32m, jumps: 100))
      expect standing_of("dani").contains("swap=grace")

      since = checkpoint()
      host("rosa").send_sigterm()
      expect since.exit_codes(on: host("rosa")) == [0]
      expect checkpoint().at - since.at < 5000
    },
  )
}
