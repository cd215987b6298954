// Helpers for tests that run several whole nodes. Mine is the scene's own, and the others know me
// as the partner rosa.
import net
import system { FakeDisk }
import tasks
import server/scenarios { host }
import ./main
import ./scene { ask_at, pass_silent_hours, tokens }
import ./units { id_of }

const all_tokens = "{tokens}rosa 0 secret-token-of-rosa\n"

table home_of(member: Str) -> Str {
  "ana"  => "cordoba"
  "beto" => "salta"
  "caro" => "jujuy"
  else   => "rosario"
}

pub fn with_my_node(scene: fn()) {
  scenarios.run(main.main, autostart: false, () => {
    start_node("rosa")
    scene()
  })
}

// Starts a member's node on a machine of that name, with 1000 MiB set aside.
pub fn start_node(member: Str) {
  machine = host(member)
  machine.write_file("tokens", all_tokens)
  machine.start_service(
    "PLAINTEXT=1 --listen 0.0.0.0:8090 --home {home_of(member)} --tokens tokens --data data"
  )
  expect tell(member, "SPACE 1000").starts_with("OK")
}

// Starts a member's node, and tells mine how to reach it.
pub fn start_peer(member: Str) {
  start_node(member)
  save_peer(member)
}

pub fn save_peer(member: Str) {
  expect mine("PEER {member} {member}:8090 plain secret-token-of-rosa") == "OK"
}

// Makes a request of a member's node, as its owner.
pub fn tell(member: Str, request: Str, body: Str = "") -> Text {
  ask_at(member, "owner", "{request}\n{body}")
}

// The same, for a node that may be down or stop partway. It waits for the reply, and ignores it.
pub fn try_request(member: Str, request: Str) {
  :ok(socket) = Net.connect(net.any_host(member), scenarios.port) else return
  tasks.limit_waits(5m, () => {
    socket.add("HELLO secret-token-of-owner\n{request}\nBYE\n")
    while socket.next() is not none {}
  }) catch _ {}
}

pub fn mine(request: Str) -> Text { tell("rosa", request) }

pub fn add(member: Str, piece: Str) {
  expect tell(member, "ADD {id_of(piece)} {piece.size}", piece) == "OK"
}

pub fn offer_to(member: Str) {
  expect mine("OFFER {member} {home_of(member)} 80 100") == "OK accepted"
}

// Ana and I have a swap, and a piece each.
pub fn swap_with_ana() {
  start_peer("ana")
  offer_to("ana")
  add("rosa", "my work")
  add("ana", "her work")
  call("ana")
}

// Whether PARTNERS ends with these on my node and on Ana's.
pub fn both_end_with(my_line: Str, her_line: Str) -> Bool {
  mine("PARTNERS").ends_with(my_line) and tell("ana", "PARTNERS").ends_with(her_line)
}

pub fn call(member: Str) { expect mine("CALL {member}") == "OK" }

// Changes the file in which a member's node has that piece. With no bytes, the file is removed.
pub fn overwrite(member: Str, piece: Str, bytes: Str?) {
  host(member).edit_disk(disk => {
    path = disk.files.keys()
        .first_where(each => each.contains("pieces/") and disk.files[each] == piece.bytes)
      else panic("{member} doesn't have {piece}")
    if bytes is some(other) {
      disk.files[path] = copy other.bytes
    } else {
      _ = disk.files.swap_remove(path)
    }
  })
}

// A piece that's deposited again is put in a new file.
pub fn piece_files_of(member: Str) -> List<Text> {
  host(member)
    .edit_disk(disk => disk.files.keys().filter(path => path.contains("pieces/")).sorted())
}

// The line that a member's node has for this piece in PIECES.
pub fn line_of(member: Str, piece: Str) -> Text {
  id = id_of(piece)
  tell(member, "PIECES").lines().first_where(line => line.starts_with(id)) else panic("no {id}")
}

// The line that a node has for this partner in PARTNERS.
pub fn standing_of(partner: Str, at: Str = "rosa") -> Text {
  tell(at, "PARTNERS").lines().first_where(line => line.starts_with("{partner} "))
    else panic("{at} has no swap with {partner}")
}

// A number from that line, such as "strikes".
pub fn field_of(partner: Str, key: Str, at: Str = "rosa") -> Int {
  standing_of(partner, at).cut_text(" {key}=").1?.cut(' ').0.to_int() else panic("no {key}")
}

// Keeps a member's node off for this many hours, while the others run.
pub fn keep_off(member: Str, hours: Int) {
  host(member).kill()
  pass_silent_hours(hours)
  host(member).start()
}

// Sets the clocks of these members' machines forward.
pub fn move_clocks(members: [Str], by: Duration) {
  for member in members { host(member).move_clock(by) }
}

// Replaces a member's node with a new one, whose disk is empty.
pub fn lose_disk(member: Str) {
  host(member).kill()
  host(member).edit_disk(disk => { disk = FakeDisk.new() })
  host(member).write_file("tokens", all_tokens)
  host(member).start()
  expect tell(member, "SPACE 1000") == "OK set_aside=1000 promised=0"
}

pub fn lose_my_disk() {
  lose_disk("rosa")
  save_peer("ana")
}
