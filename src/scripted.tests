// A false node for tests to call, which says whatever they have it say.
import net
import tasks
import server/listener
import server/scenarios { host, wait }
import ./nodes { mine, with_my_node }

// It's given a request's words, and how many polls there have been on that connection. With no
// reply, the false node gives the one in `plain_reply`.
pub type Script = concurrent fn([Str], Int) -> Text?

pub const token = "secret-token-of-rosa"

// How Dani's node answers, which a test can change as it goes.
pub data Manner {
  swap: Text = "active",  // what follows "swap=" in a poll
  deposit: Text = "OK",   // its reply to a DEPOSIT
  is_away: Bool = false,
}

pub fn Manner.get(self) -> Manner { self }
pub fn Manner.set(edit self, manner: Manner) { self = manner }

pub shared port Dani = Manner { get, set }

// Runs the scene once Dani's false node has accepted a swap of 1 MiB each way.
pub fn with_dani(script: Script, scene: fn()) { with_false_nodes(["dani"], script, scene) }

pub fn with_false_nodes(members: [Str], script: Script, scene: fn()) {
  with_my_node(
    () => tasks.cancel_when(
      () => {
        wait(1s)
        for member in members {
          expect mine("PEER {member} dani:8090 plain {token}") == "OK"
          expect mine("OFFER {member} mendoza 1 1") == "OK accepted"
        }

        scene()
      },
      () => host("dani").run_function(() => {
        socket = net.listen("0.0.0.0", scenarios.port) catch _ { panic("the port is free") }
        tasks.workers(() => socket.next_client(), client => converse(client, script) catch _ {})
      }),
    )
  )
}

fn converse(client: net.Conn, script: Script) {
  var connection = listener.wrap_outgoing(client.id(), forever), polls = 0
  loop {
    line = connection.read_line(512).utf8_lossy()
    words = line.words().list()
    if words is ["DEPOSIT", _, size] { _ = connection.read_exact(size.to_int() else 0) }
    if words is ["POLL"] { polls += 1 }
    reply = if Dani.get().is_away {
      "ERR busy\n"
    } else {
      script(words, polls) else plain_reply(words)
    }

    connection.send(reply)
    connection.flush()
    if reply == "ERR busy\n" { return }
  }
}

fn plain_reply(words: [Str]) -> Text {
  manner = Dani.get()
  match words {
    ["PROPOSE", ..] => "OK accepted\n"
    ["POLL"] => poll_with([], manner.swap)
    ["DEPOSIT", ..] => "{manner.deposit}\n"
    ["LIST", ..] | ["WANTED", ..] => "OK lines=0\n"
    else => "OK\n"
  }
}

pub fn poll_with(lines: [Text], swap: Str = "active") -> Text {
  "OK swap={swap} wanted=0 lines={lines.size}\n{lines.map(line => "{line}\n").join("")}"
}

pub fn download_of(piece: Str) -> Text { "OK {piece.size}\n{piece}" }
