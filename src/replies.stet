// The wording of replies.
import server/listener { Connection }
import ./copies { RemoteCopy, has_lapsed }
import ./offers { Decision }
import ./protection
import ./state { Change, State, change }
import ./units { Location, Name, PieceId, Time }

// Makes a change, and says OK once it's on disk.
pub fn confirm(edit connection: Connection, apply: Change<()>) {
  change(apply)
  connection.send("OK\n")
}

// A reply of several lines. The first ends with the number that follow it.
pub fn listing(lines: [Text], fields: [Text] = []) -> Text {
  first = (["OK"] + fields + ["lines={lines.size}"]).join(" ")
  ([first] + lines).join("\n") + "\n"
}

pub fn decision(made: Decision) -> Text {
  match made {
    :accept => "OK accepted\n"
    :counter(terms) => "OK counter {terms.gives} {terms.takes}\n"
    :decline(objection) => "OK declined {objection.name}\n"
  }
}

// What the node makes of a member, as fields that both the member and the owner are shown.
pub fn standing(state: State, name: Name) -> List<Text> {
  var fields: List<Text> = ["availability={state.availability(name)}"]
  swap = state.swaps.by_partner.get(name) else return fields + ["swap=none"]
  fields.append([
    "location={swap.location}",
    "gives={swap.terms.gives}",
    "takes={swap.terms.takes}",
    "deposited={state.deposits.bytes_used_by(name)}",
    "entrusted={state.pieces.bytes_entrusted_to(name)}",
    "strikes={swap.recent_strikes(state.hour)}",
  ])

  notice = swap.notice else return fields + ["swap=active"]
  fields.push("reason={notice.reason.name}")
  last_hour = swap.last_hour() else return fields + ["swap=notice"]
  if swap.has_ended(state.hour) { return fields + ["swap=ended"] }
  fields + ["swap=grace", "hours_left={last_hour - state.hour}"]
}

// The reply to a poll: the member's standing, and a line for each thing that it should do.
pub fn tasks_for(state: State, name: Name) -> Text {
  var lines = state.pieces.releases_for(name).map(id => "release {id}")
  for id in state.checks_to_show(name) {
    size = state.pieces.get(id).size
    remote = state.pieces.copy_at(id, name)
    if remote.stage.is_unsent {
      lines.push("collect {id} {size}")
    } else {
      spot = remote.next_check.spot(size)
      lines.push("check {id} {spot.nonce} {spot.offset} {spot.length}")
    }
  }

  listing(lines, fields: standing(state, name) + ["wanted={state.pieces.wanted_count()}"])
}

pub fn partners(state: State) -> Text {
  listing(state.swaps.by_partner.map((name, _) => "{name} {standing(state, name).join(" ")}"))
}

pub fn report(state: State, home: Location) -> Text {
  // **Rule 3.** Passes are aged by the clock as it reads now.
  claim before protection.summarize(_, _, now, _) { Clock.now() returned now.date }

  summary = protection.summarize(state.pieces, state.swaps, state.time_at(Clock.now()), home)
  levels = "protected={summary.protected} weak={summary.weak} unprotected={summary.unprotected}"
  "OK {levels} wanted={state.pieces.wanted_count()}\n"
}

pub fn pieces(state: State, after: PieceId?, home: Location) -> Text {
  claim before protection.of(_, _, given, _) { Clock.now() returned given.date }

  now = state.time_at(Clock.now())
  listing(state.pieces.page(after).map(((id, piece)) => {
    verdicts = piece.copies.map((name, remote) => "{name}:{verdict_name(remote, now)}")
    protection.Protection { level, coverage } = protection.of(piece, state.swaps, now, home)
    counts = "copies={coverage.copies} locations={coverage.locations}"
    original = if piece.is_wanted { "wanted" } else { "here" }
    (["{id} {piece.size} {original} {level.name} {counts}"] + verdicts).join(" ")
  }))
}

fn verdict_name(remote: RemoteCopy, now: Time) -> Text {
  if remote.next_check.doubted is not none { return "doubted" }
  match remote.verdict {
    :unchecked => "unchecked"
    :passed(pass) => if has_lapsed(pass, now) { "lapsed" } else { "passed" }
    :failed(failure) => failure.name
  }
}
