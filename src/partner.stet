// Carries out a partner's requests.
import server/listener { Connection }
import ./deposits { Deposit }
import ./node { Node }
import ./protocol { PartnerRequest }
import ./state { change, database }
import ./transfers
import ./units { Name, PieceId }
import ./vault

pub fn serve(edit connection: Connection, node: Node, name: Name, request: PartnerRequest) {
  match request {
    :poll => {
      availability = change(state => {
        state.mark_seen(name)
        state.availability(name)
      })

      connection.send("OK availability={availability}\n")
    }
    :propose(location, offer) => {
      connection.send(match change(state => state.propose(name, location, offer, node.home)) {
        :accept => "OK accepted\n"
        :counter(terms) => "OK counter {terms.gives} {terms.takes}\n"
        :decline(objection) => "OK declined {objection.name}\n"
      })
    }
    :deposit(id, size) =>
      transfers.receive(edit connection, id, size, bytes => deposit(node, name, id, bytes))
    :fetch(id) => transfers.send(edit connection, () => fetch(node, name, id))
  }
}

// A piece that's already here is written afresh, which mends a damaged copy.
fn deposit(node: Node, name: Name, id: PieceId, bytes: [u8]) {
  // The change checks this too. Checking now spares the disk a write that would be refused.
  saved = database.state()
  saved.deposits.check_room(saved.swaps, name, id, bytes.size)

  vault.store(node, bytes, (state, file) => state.deposit(name, id, Deposit {
    size: bytes.size,
    file,
  }))
}

fn fetch(node: Node, name: Name, id: PieceId) -> List<u8> {
  vault.load(node, database.state().deposits.get(name, id).file, id)
}
