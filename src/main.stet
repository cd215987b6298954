// A peer in a backup cooperative. README.md describes its protocol.
import cli
import io
import net
import system
import tasks
import server/auth
import server/auth_throttle
import server/config
import server/credentials
import server/listener
import server/saved_state
import server/slots
import ./attendance { Attendance }
import ./calls
import ./copies { RemoteCopy }
import ./deposits { Deposits }
import ./duties
import ./errands
import ./hourly
import ./link
import ./node { Node }
import ./notices
import ./originals
import ./owner
import ./pace
import ./partner
import ./pieces { Pieces }
import ./placement
import ./requests
import ./state { State, database }
import ./swaps { Swaps }
import ./talk
import ./units { Location }
import ./vault

// Every request goes through the check of who is asking.
claim never uses owner.serve except [talk.serve]
claim never uses partner.serve except [talk.serve]

// **Rule 12.** No token is looked up except where the guesses are throttled.
claim never uses credentials.any_from_text except [talk.identify]
claim never uses auth.by_token except [talk.identify]
claim never uses auth.verify_token_text except [auth_throttle.verify_token_text]

// **Rule 1.** Only the owner sets space aside, and only an offer that's accepted promises any.
claim never uses Swaps.set_space except [owner.serve]
claim never uses Swaps.agree except [State.propose, State.record_offer]
claim never uses State.record_offer except [calls.offer]

// **Rule 2.** It takes a request or a called node's reply to start a grace period or to withdraw a
// piece, and these functions' claims say which.
claim never uses Swaps.receive_notice except [
  owner.serve,
  partner.serve,
  notices.follow,
  notices.send_own,
]

claim never uses Deposits.withdraw except [partner.serve, duties.carry_out]

// **Rule 11.** Only the owner changes the length of the grace period.
claim never uses Swaps.set_grace except [owner.serve]

// A strike is recorded only where src/strikes.stet is asked.
claim never uses Swaps.add_strike except [State.blame_for_loss, State.expire_checks]

// Only the owner forgives a partner's strikes.
claim never uses Swaps.pardon except [owner.serve]

// **Rule 10.** Only the owner gives a member's availability a fresh start, by a pardon or an offer.
claim never uses State.pardon except [owner.serve]
claim never uses calls.offer except [owner.serve]
claim never uses Attendance.start_afresh except [State.pardon, State.record_offer]
claim never uses Attendance.new except [State.attendance_of]

// **Rule 3.** It takes an answer that was judged to record a pass.
claim never uses RemoteCopy.judge except [State.judge_answer]
claim never uses State.judge_answer except [originals.judge]

// A doubt is dropped only when the node's own copy couldn't be read.
claim never uses RemoteCopy.drop_doubt except [Pieces.mark_damaged]
claim never uses Pieces.mark_damaged except [originals.read_file]

// **Rule 4.** A piece is put in the records only with a file that has just been written.
claim before Deposits.put(_, _, _, _, held) inside vault.store {
  any State.finish_file(_, file) returned _ { file == held.file }
}

claim before Pieces.put(_, _, _, held, _) inside vault.store {
  any State.finish_file(_, file) returned _ { file == held }
}

// **Rule 8.** Only the owner drops one of the owner's pieces.
claim never uses Pieces.forget except [owner.serve]
claim never uses requests.withdraw except [errands.withdraw]

// A copy is dropped only to give way, or with its swap.
claim never uses Pieces.drop_copy except [State.take_up_kept, Pieces.forget_partner]

// **Rule 5.** It takes a partner's poll, or its node's answer to one, to keep the hours running.
claim never uses Attendance.mark_seen except [State.mark_seen]
claim never uses State.mark_seen except [partner.serve, pace.Pace.poll_once]

// **Rule 9.** Only the owner changes a swap's location.
claim never uses Swaps.locate except [owner.serve]

// **Rule 13.** There's one way to reach another node.
claim never uses Net.connect except [link.dial]
claim never uses link.dial except [link.sign_in]
claim never uses listener.wrap_outgoing except [link.sign_in]

// Every change waits while pieces are placed, so no request does that without taking its turn.
claim before State.place_pieces(_, _, _) inside slots.run_when_free { true }
claim never uses placement.choose except [State.place_pieces]

// Nothing but the vault writes or deletes a piece's file.
claim never uses files except [
  files.read,
  io.make_folders,
  saved_state.Database.open_in,
  saved_state.Database.attend,
  saved_state.Store,
  vault.sweep_once,
  vault.write,
]

// Trades disk space with the members of a backup cooperative. Set TLS_CERT and TLS_KEY to the files
// of its certificate and key, or set PLAINTEXT=1 on a network that you trust.
data Options is cli.Cli {
  listen: net.Address,  // where the owner and the partners connect
  home: Location,       // where this computer is, in a-z, 0-9 and -, as in rosario
  tokens: cli.File,     // a line for each member: name, role (1 for the owner, else 0) and token
  data: cli.File,       // the folder for the node's records and pieces
}

// The exit code is 2 for a bad setting, 3 if the data is in use, 4 if it's damaged, and 1 for any
// other failure.
fn main() {
  system.private_file_modes()  // so that this machine's other users can't read what it saves
  options = cli.read<Options>("swap-partner")
  identity = config.identity_from_settings("PLAINTEXT", "TLS_CERT", "TLS_KEY")
  node = Node { home: options.home, pieces_folder: "{options.data.path()}/pieces", identity }
  tokens_file = options.tokens.path()
  var tokens = config.LiveTokensState.new(config.tokens_from_file(tokens_file))
  with config.LiveTokens = edit tokens, saved_state.Store = database.open_in(options.data.path()) {
    io.make_folders(node.pieces_folder)
    database.upkeep().run(() => run_listener(node, options.listen, tokens_file))
  }
}

fn run_listener(node: Node, address: net.Address, tokens_file: Path) {
  has_listened = listener.serve(
    address.host,
    address.port,
    talk.options,
    port => Console.line("listening on {address.line_with_port(port)}"),
    connection => talk.handle_connection(edit connection, node),
    talk.send_goodbye,
    background: () => {
      _ = tasks.all(
        hourly.run,
        () => calls.keep_calling(node),
        () => vault.sweep(node),
        () => config.reload_tokens(tokens_file, forever),
      )
    },
  )
  if not has_listened { tasks.quit(1) }
}
