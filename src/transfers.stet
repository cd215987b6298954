// Moves a piece's bytes over a connection.
import tasks
import server/listener { Connection }
import server/slots
import ./refusal { Refusal }
import ./units { Caller, PieceId, PieceSize, id_of }

// A piece is held in memory whole, so only a few are handled at once.
const max_transfers = 8
const max_transfers_per_member = 3

pub const time_limit = 30m

// The share is a member's and not an address's, since one member can have many addresses, and
// several can have the same one.
fn in_turn<E>(caller: Caller, work: fn() fails E | Refusal) {
  slots.run_when_free("transfers of {caller}", () => max_transfers_per_member, 1m, () => {
    slots.run_when_free("transfers", () => max_transfers, 1m, work) else fail Refusal.busy
  }) else fail Refusal.busy
}

// Reads the bytes that follow a request's line, and passes them to `keep` if they match the id.
pub fn receive(
  edit connection: Connection,
  caller: Caller,
  id: PieceId,
  size: PieceSize,
  keep: fn([u8]) fails Refusal,
) {
  connection.flush()
  in_turn(caller, () => {
    bytes = connection.read_exact(size)
    if id_of(bytes) != id { fail Refusal.mismatch }
    keep(bytes)
  })

  connection.send("OK\n")
}

// Reads past the bytes of a request that's refused, so that they aren't taken for commands.
pub fn skip(edit connection: Connection, caller: Caller, size: PieceSize) {
  connection.flush()
  in_turn(caller, () => { _ = connection.read_exact(size) })
}

pub fn send(edit connection: Connection, caller: Caller, load: fn() -> List<u8> fails Refusal) {
  connection.flush()
  in_turn(caller, () => {
    bytes = load()
    tasks.limit_waits(time_limit, () => {
      connection.send("OK {bytes.size}\n")
      connection.send(bytes)
    })
  })
}
