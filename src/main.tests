// Signing in, and the connection's rules.
import fake_net
import server/scenarios {
  checkpoint, power_loss, reload_config, send_sigterm, start, wait, write_bytes,
}
import ./scene { ask, send, with_node }

with scenarios

test "the space that's set aside survives a power cut" {
  with_node(() => {
    expect ask("owner", "SPACE") == "OK set_aside=0 promised=0"
    expect ask("owner", "SPACE 500") == "OK set_aside=500 promised=0"
    power_loss()
    start([])
    expect ask("owner", "SPACE") == "OK set_aside=500 promised=0"
  })
}

test "nothing runs without a member's token" {
  with_node(() => {
    for first_line, refusal in Map.of_pairs([("HELLO guess", "token"), ("SPACE 5", "syntax")]) {
      reply = write_bytes(first_line, "{first_line}\nSPACE 5\n", 1s)
      expect reply.bytes() == "ERR {refusal}\n" and reply.is_closed()
    }

    expect ask("owner", "SPACE") == "OK set_aside=0 promised=0"
  })
}

// Sends a token on a new connection, and returns the reply. The scene's own connections are local,
// so they're never throttled.
fn sign_in_from_afar(token: Str) -> Text {
  fake_net.at(fake_net.nth_address(1))
  :ok(socket) = Net.connect("127.0.0.1", scenarios.port) else panic("the node is listening")
  expect Net.write(socket, "HELLO {token}\n") is :sent
  var reply = List<u8>()
  while not reply.ends_with("\n") { expect Net.read(socket, edit reply, 100) is :ok(_) }
  reply.utf8_lossy()
}

test "a public address that keeps guessing has to wait, and can't tell when it's right" {
  with_node(() => {
    reload_config([("tokens", "owner 1 secret-token-of-owner\nana 0 short\n")])
    since = checkpoint()
    replies = List.filled_by(100, i => sign_in_from_afar("guess-{i}"))
    expect checkpoint().at - since.at < 1000
    expect replies[0] == "ERR token\n" and replies[99] == "ERR busy\n"

    expect sign_in_from_afar("short") == "ERR busy\n"
    expect sign_in_from_afar("secret-token-of-owner") == "OK owner\n"
    wait(1m)
    expect sign_in_from_afar("short") == "OK partner ana\n"
  })
}

test "a partner can't use the owner's commands, nor the owner a partner's" {
  with_node(() => {
    expect ask("ana", "SPACE 5") == "ERR forbidden"
    expect ask("owner", "POLL") == "ERR forbidden"
  })
}

test "every one of the owner's commands is closed to a partner" {
  with_node(() => {
    id = "a".repeat(64)
    requests = [
      "SPACE",
      "GRACE",
      "PARTNERS",
      "END beto",
      "TOLD beto",
      "PARDON ana",
      "LOCATE ana salta",
      "ADD {id} 1",
      "GET {id}",
      "FORGET {id}",
      "RECALL {id} 1",
      "REPORT",
      "PIECES",
      "PIECES {id}",
      "PEER beto beto:8090 plain secret",
      "OFFER beto salta 1 1",
      "CALL beto",
      "RESTORE beto",
    ]

    for request in requests { expect ask("ana", request) == "ERR forbidden" }
  })
}

test "a token that's taken away stops working on an open connection" {
  with_node(() => {
    expect send("old", "HELLO secret-token-of-owner\n") == "OK owner\n"
    reload_config([("tokens", "owner 1 secret-token-of-new-laptop\n")])
    expect send("old", "SPACE 5\n") == "ERR token\n"
    expect ask("new-laptop", "SPACE") == "OK set_aside=0 promised=0"
  })
}

test "a token has the role on its own line, even if the owner has the same name" {
  with_node(() => {
    var lines: List<Text> = [
      "ana 1 secret-token-of-owner\n",
      "ana {each(0, 2, 3)} secret-token-of-ana\n",
    ]

    if each(false, true) { lines.reverse() }
    reload_config([("tokens", lines.join(""))])
    expect send("partner", "HELLO secret-token-of-ana\n") == "OK partner ana\n"
    expect ask("ana", "SPACE 5") == "ERR forbidden"
    expect ask("owner", "SPACE") == "OK set_aside=0 promised=0"
  })
}

test "a bad line closes the connection, and the lines after it aren't run" {
  with_node(() => {
    line = each("", "space 5", "SPACE -1", "SPACE 1073741825", "SPACE 1 2", "x".repeat(600))
    reply = write_bytes("owner", "HELLO secret-token-of-owner\n{line}\nSPACE 5\n", 1s)
    expect reply.bytes() == "OK owner\nERR syntax\n" and reply.is_closed()
  })
}

test "a shutdown doesn't wait for an idle client" {
  with_node(() => {
    expect send("ana", "HELLO secret-token-of-ana\n") == "OK partner ana\n"
    since = checkpoint()
    send_sigterm()
    expect since.exit_codes() == [0]
    expect checkpoint().at - since.at < 1000
  })
}
