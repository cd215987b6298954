// Helpers for tests that run the real main on a simulated network, disk and clock.
import net
import server/scenarios { close, main_host, wait, write_bytes }
import ./main
import ./units { id_of }

pub const tokens = """
  owner 1 secret-token-of-owner
  ana 0 secret-token-of-ana
  beto 0 secret-token-of-beto
  caro 0 secret-token-of-caro
  dani 0 secret-token-of-dani
  bystander 0 secret-token-of-bystander

  """

pub fn with_node(scene: fn()) {
  scenarios.run(
    main.main,
    settings: [
      "PLAINTEXT=1", "--listen", "127.0.0.1:8090", "--home", "rosario", "--tokens", "tokens",
      "--data", "data",
    ],
    files: [("tokens", tokens)],
    scene,
  )
}

// Sends text on the named connection, which stays open, and returns what arrives.
pub fn send(connection: Str, text: Str) -> Text {
  write_bytes(connection, text, 10s).bytes().utf8_lossy()
}

// Makes one request as a member, on a new connection. Returns the reply without its last line
// break, which is empty if there wasn't one.
pub fn ask(member: Str, request: Str, body: Str = "") -> Text {
  connection = "{member}-{Random.below(1 << 40)}"
  greeting = send(connection, "HELLO secret-token-of-{member}\n")
  reply = if greeting.starts_with("OK") { send(connection, "{request}\n{body}") } else { "" }
  close(connection)
  reply.trim_suffix("\n")
}

// Sends requests to the node on that machine, on one connection. Returns what follows the greeting,
// without its last line break.
pub fn ask_at(node: Str, member: Str, requests: Str) -> Text {
  :ok(socket) = Net.connect(net.any_host(node), scenarios.port) else panic("the node is listening")

  // A line that isn't a command has the node close the connection, once it has done the rest.
  socket.add("HELLO secret-token-of-{member}\n{requests}BYE\n")
  var replies = List<u8>()
  while socket.next() is some(bytes) { replies.append(bytes) }
  (replies.utf8_lossy().cut('\n').1 else "").trim_suffix("ERR syntax\n").trim_suffix("\n")
}

// Lets this many hours pass, in each of which these members poll the node on that machine. It
// counts them all, since a member with no swap also polls it once a day.
pub fn pass_hours(count: Int, at: Str = "127.0.0.1", polling: [Str] = []) {
  for hour in 0..count {
    if hour % 24 == 0 { expect ask_at(at, "bystander", "POLL\n").starts_with("OK") }
    for member in polling { expect ask_at(at, member, "POLL\n").starts_with("OK") }
    pass_silent_hours(1)
  }
}

// Lets this many hours pass, in which only the nodes themselves make calls.
pub fn pass_silent_hours(count: Int) {
  for _ in 0..count {
    wait(1h + 200ms, jumps: 1)  // The node's next hour starts only when its upkeep is done.
  }
}

// A request such as DEPOSIT, with its piece.
pub fn carrying(command: Str, piece: Str) -> Text {
  "{command} {id_of(piece)} {piece.size}\n{piece}"
}

// Makes that request as a member.
pub fn upload(member: Str, command: Str, piece: Str) -> Text {
  ask(member, "{command} {id_of(piece)} {piece.size}", piece)
}

// Gives each member a swap of 1 MiB each way, in a location of its own.
pub fn make_swaps(members: [Str]) {
  expect ask("owner", "SPACE 100").starts_with("OK")
  for member in members {
    expect ask(member, "PROPOSE {member}-town 1 1") == "OK accepted"
  }
}

// Ana has a swap, and has deposited "work".
pub fn with_deposit(scene: fn()) {
  with_node(() => {
    make_swaps(["ana"])
    expect upload("ana", "DEPOSIT", "work") == "OK"
    scene()
  })
}

pub fn is_deposit_kept() -> Bool { ask("ana", "FETCH {id_of("work")}") == "OK 4\nwork" }

pub fn piece_files() -> List<Text> {
  main_host().edit_disk(disk => disk.files.keys().filter(path => path.contains("pieces/")))
}

// Changes a byte in each piece's file.
pub fn damage_piece_files() {
  for path in piece_files() {
    main_host().edit_disk(disk => { disk.files[path][0] ^= 1 })
  }
}

pub type Damage = changed | shortened | removed

pub fn spoil_piece_files(damage: Damage) {
  if damage is :changed { return damage_piece_files() }
  for path in piece_files() {
    main_host().edit_disk(disk => {
      if damage is :shortened {
        _ = disk.files[path].pop()
      } else {
        _ = disk.files.swap_remove(path)
      }
    })
  }
}

// Polls, and returns the lines that say what to do.
pub fn tasks_of(member: Str) -> List<Text> {
  ask(member, "POLL").lines()[1..].map(line => Text(line))
}

// Returns the request that answers a "check" line from these bytes.
pub fn answer_to(task: Str, piece: Str) -> Text {
  ["check", id, nonce, offset, length] = task.words().list() else panic("{task} isn't a check")
  start = offset.to_int() else panic("the offset is a number")
  end = start + (length.to_int() else panic("the length is a number"))
  "ANSWER {id} {nonce} {id_of("{nonce}{piece[start..end]}")}"
}

// Does all that an honest partner is asked to, if the owner has these pieces.
pub fn do_tasks(member: Str, pieces: [Str]) {
  loop {
    tasks = tasks_of(member)
    if tasks.is_empty() { return }
    for task in tasks {
      piece = pieces.first_where(each => task.contains(id_of(each))) else panic("unknown: {task}")
      if task.starts_with("collect") {
        expect ask(member, "COLLECT {id_of(piece)}") == "OK {piece.size}\n{piece}"
      } else {
        expect ask(member, answer_to(task, piece)) == "OK passed"
      }
    }
  }
}
