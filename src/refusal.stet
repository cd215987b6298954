// Why a request was refused. The client gets "ERR" and the case's name.
pub type Refusal =
  | syntax       // It isn't a command, or an argument is malformed or out of range.
  | token        // The token isn't a member's.
  | forbidden    // The command is for the owner and a partner sent it, or the other way round.
  | promised     // More space than that is already promised.
  | no_swap      // The member has no swap with this node.
  | no_notice    // The swap isn't under notice.
  | ending       // The swap is under notice, so it takes no more pieces.
  | ended        // The swap's grace period is over.
  | quota        // The member has no room left for that piece.
  | missing      // There's no such piece.
  | range        // The spot goes past the end of the piece.
  | no_check     // No check with that nonce is open. It may have been answered already.
  | mismatch     // The bytes don't have the id that was given.
  | damaged      // This node's copy of the deposit can't be read, or has changed.
  | wanted       // The node has no good copy of the owner's piece, and is asking members for it.
  | no_peer      // The owner hasn't said how to reach that member's node.
  | called       // The other side of this swap is the one that makes the calls.
  | call_failed  // The call to the member's node didn't finish. The log says why.
  | full         // This node's disk or memory is full.
  | busy         // Nothing was done, and it may work later.
  | down         // The disk failed, and the request may or may not have taken effect.

// After these, the next bytes on the connection can't be trusted to be a command.
pub fn Refusal.ends_connection(self) -> Bool {
  self is :syntax | :token | :forbidden | :busy | :down
}
