// Moves a piece's bytes over a connection.
import tasks
import server/listener { Connection }
import server/slots
import ./refusal { Refusal }
import ./units { PieceId, PieceSize, id_of }

// A piece is held in memory whole, so only a few are handled at once.
const max_transfers = 8
const max_transfers_per_address = 3

pub const time_limit = 30m

pub fn in_turn<E>(work: fn() fails E | Refusal) {
  slots.run_when_free(
    "pieces",
    () => max_transfers,
    1m,
    max_per_tenant: max_transfers_per_address,
    work,
  ) else fail Refusal.busy
}

// Reads the bytes that follow a request's line, and passes them to `keep` if they match the id.
pub fn receive(
  edit connection: Connection,
  id: PieceId,
  size: PieceSize,
  keep: fn([u8]) fails Refusal,
) {
  connection.flush()
  in_turn(() => {
    bytes = connection.read_exact(size)
    if id_of(bytes) != id { fail Refusal.mismatch }
    keep(bytes)
  })

  connection.send("OK\n")
}

pub fn send(edit connection: Connection, load: fn() -> List<u8> fails Refusal) {
  connection.flush()
  in_turn(() => {
    bytes = load()
    tasks.limit_waits(time_limit, () => {
      connection.send("OK {bytes.size}\n")
      connection.send(bytes)
    })
  })
}
