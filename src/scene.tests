// Helpers for tests that run the real main on a simulated network, disk and clock.
import server/scenarios { close, wait, write_bytes }
import ./main

pub const tokens = """
  owner 1 secret-token-of-owner
  ana 0 secret-token-of-ana
  beto 0 secret-token-of-beto
  caro 0 secret-token-of-caro
  dani 0 secret-token-of-dani

  """

pub fn with_node(scene: fn()) {
  scenarios.run(
    main.main,
    settings: [
      "--listen", "127.0.0.1:8090", "--home", "rosario", "--tokens", "tokens", "--data", "data",
    ],
    files: [("tokens", tokens)],
    scene,
  )
}

// Sends text on the named connection, which stays open, and returns what arrives.
pub fn send(connection: Str, text: Str) -> Text {
  write_bytes(connection, text, 10s).bytes().utf8_lossy()
}

// Makes one request as a member, on a new connection. Returns the reply without its last line
// break, which is empty if there wasn't one.
pub fn ask(member: Str, request: Str, body: Str = "") -> Text {
  connection = "{member}-{Random.below(1 << 40)}"
  greeting = send(connection, "HELLO secret-token-of-{member}\n")
  reply = if greeting.starts_with("OK") { send(connection, "{request}\n{body}") } else { "" }
  close(connection)
  reply.trim_suffix("\n")
}

// Lets the node run for this many hours, in each of which these members poll.
pub fn pass_hours(count: Int, polling: [Str] = []) {
  for _ in 0..count {
    for member in polling { expect ask(member, "POLL").starts_with("OK") }
    wait(1h, jumps: 1)
  }
}
