// The wording of replies.
import server/listener { Connection }
import ./state { Change, State, change }
import ./units { Name, PieceId }

// Makes a change, and says OK once it's on disk.
pub fn confirm(edit connection: Connection, apply: Change<()>) {
  change(apply)
  connection.send("OK\n")
}

// A reply of several lines. The first ends with the number that follow it.
pub fn listing(lines: [Text], fields: [Text] = []) -> Text {
  first = (["OK"] + fields + ["lines={lines.size}"]).join(" ")
  ([first] + lines).join("\n") + "\n"
}

// What the node makes of a member, as fields that both the member and the owner are shown.
pub fn standing(state: State, name: Name) -> List<Text> {
  var fields: List<Text> = ["availability={state.availability(name)}"]
  swap = state.swaps.by_partner.get(name) else return fields + ["swap=none"]
  fields.append([
    "location={swap.location}",
    "gives={swap.terms.gives}",
    "takes={swap.terms.takes}",
    "deposited={state.deposits.bytes_used_by(name)}",
  ])

  notice = swap.notice else return fields + ["swap=active"]
  fields.push("reason={notice.reason.name}")
  last_hour = swap.last_hour() else return fields + ["swap=notice"]
  if swap.has_ended(state.hour) { return fields + ["swap=ended"] }
  fields + ["swap=grace", "hours_left={last_hour - state.hour}"]
}

pub fn partners(state: State) -> Text {
  listing(state.swaps.by_partner.map((name, _) => "{name} {standing(state, name).join(" ")}"))
}

pub fn pieces(state: State, after: PieceId?) -> Text {
  listing(state.pieces.page(after).map(((id, piece)) => "{id} {piece.size}"))
}
