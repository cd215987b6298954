// Handles one connection: it finds out who is calling, and passes each request on.
import net
import tls
import server/auth
import server/auth_throttle
import server/config
import server/credentials
import server/listener { Connection }
import ./node { Node }
import ./owner
import ./partner
import ./protocol
import ./refusal { Refusal }
import ./transfers
import ./units { Caller, Name }

const max_line_size = 512
const owner_role = 1

pub const options: listener.Options = listener.Options {
  memory_per_connection: 256 << 10,
  idle_timeout: 5m,
  read_timeout: 1m,
  request_read_timeout: transfers.time_limit,
  shutdown_timeout: 4s,
}

pub fn handle_connection(edit connection: Connection, node: Node) {
  if node.identity is some(identity) {
    connection.start_tls(socket => Tls.accept(socket, identity, [], none) is :secured)
  }

  converse(edit connection, node) catch Refusal(reason) { connection.send("ERR {reason.name}\n") }
}

fn converse(edit connection: Connection, node: Node) {
  token = protocol.parse_hello(next_line(edit connection))
  match identify(connection, token) {
    :owner => connection.send("OK owner\n")
    :partner(name) => connection.send("OK partner {name}\n")
  }

  loop {
    line = next_line(edit connection)

    // A connection can outlive its token, so each request is checked again.
    caller = identify(connection, token)
    serve(edit connection, node, caller, protocol.parse(line)) catch Refusal(reason) {
      if reason.ends_connection() { fail reason }
      connection.send("ERR {reason.name}\n")
    }
  }
}

fn next_line(edit connection: Connection) -> List<u8> {
  connection.mark_idle()  // A shutdown doesn't wait for a connection that is between requests.
  connection.read_line(max_line_size)
}

fn identify(connection: Connection, token: Str) -> Caller {
  // **Rule 12.** Nothing slows down the lookup of a role, so it only ever sees a token that has
  // just passed the throttled check for this connection.
  claim before credentials.any_from_text(text) {
    text == token
      and auth_throttle.verify_token_text(connection.socket, token, _) returned :valid(_)
  }

  claim if succeeds {
    auth_throttle.verify_token_text(connection.socket, token, _) returned :valid(_)
  }

  tokens = config.LiveTokens.tokens()
  name = match auth_throttle.verify_token_text(connection.socket, token, tokens.value) {
    :valid(name) => name
    :invalid => fail Refusal.token
    :try_later => fail Refusal.busy
  }

  // A name can be on several lines of the file, so the role has to be the token's own.
  :known(member) =
    auth.by_token(credentials.any_from_text(token), tokens.value) else fail Refusal.token
  if member.role == owner_role { return :owner }
  :partner(Name.of(name) else {
    Log.line("can't sign in {name}: a partner's name may have only a-z, 0-9 and -")
    fail Refusal.token
  })
}

fn serve(edit connection: Connection, node: Node, caller: Caller, request: protocol.Request) {
  claim before owner.serve(_, _, asked) { caller is :owner and request == :of_owner(asked) }
  claim before partner.serve(_, _, name, asked) {
    caller == :partner(name) and request == :of_partner(asked)
  }

  match (caller, request) {
    (:owner, :of_owner(asked)) => owner.serve(edit connection, node, asked)
    (:partner(name), :of_partner(asked)) => partner.serve(edit connection, node, name, asked)
    (:owner, :of_partner(_)) | (:partner(_), :of_owner(_)) => fail Refusal.forbidden
  }
}

// The listener calls this whenever a connection ends, unless handle_connection returned normally.
pub fn send_goodbye(socket: net.Conn, reason: listener.EndReason) {
  match reason {
    :full => _ = Net.write(socket, "ERR busy\n")
    :too_long => _ = Net.write(socket, "ERR syntax\n")
    :draining | :idle | :stopped(_) | :closed | :aborted => {}
  }
}
