// Carries out a partner's requests.
import server/listener { Connection }
import ./deposits { Deposit, Deposits }
import ./node { Node }
import ./originals
import ./polls
import ./protocol { PartnerRequest }
import ./refusal { Refusal }
import ./replies { confirm }
import ./spots { Spot }
import ./state { State, change, database }
import ./swaps { Swaps }
import ./transfers
import ./units { Caller, Digest, Name, PieceId, id_of }
import ./vault

pub fn serve(edit connection: Connection, node: Node, name: Name, request: PartnerRequest) {
  // **Rule 2.** A partner starts only its own grace period, and only by saying so.
  claim before Swaps.receive_notice(_, noticed, _) {
    noticed == name and request is :acknowledge | :leave
  }

  // A piece is withdrawn only if it's the caller's own, and is the one that was named.
  claim before Deposits.withdraw(_, holder, id) {
    holder == name and request is :withdraw(named) and id == named
  }

  // **Rule 4.** Pieces are looked up, listed and stored only under the caller's own name.
  claim before Deposits.get(_, holder, _) { holder == name }
  claim before Deposits.page(_, holder, _) { holder == name }
  claim before Deposits.put(_, _, holder, _, _) { holder == name }

  // **Rule 5.** Only a poll shows that the node can be reached.
  claim before State.mark_seen(_, seen) { seen == name and request is :poll }

  caller = Caller.partner(name)

  // Only one side of a swap calls. The other can still get its pieces back.
  if database.state().swaps.is_offered(name) and request is not :list(_) | :fetch(_) {
    if request is :deposit(_, size) | :give_back(_, size) {
      transfers.skip(edit connection, caller, size)
    }

    fail Refusal.called
  }

  match request {
    :poll => connection.send(poll(node, name))
    :propose(location, offer) => {
      decision = change(state => state.propose(name, location, offer, node.home))
      connection.send(replies.decision(decision))
    }
    :acknowledge => confirm(edit connection, state => state.swaps.receive_notice(name, state.hour))
    :leave => confirm(edit connection, state => {
      state.swaps.give_notice(name, :partner_asked)
      state.swaps.receive_notice(name, state.hour)
    })
    :deposit(id, size) =>
      transfers.receive(edit connection, caller, id, size, bytes => deposit(node, name, id, bytes))
    :fetch(id) => transfers.send(edit connection, caller, () => fetch(node, name, id))
    :withdraw(id) => confirm(edit connection, state => state.withdraw(name, id))
    :list(after) => {
      page = database.state().deposits.page(name, after)
      connection.send(replies.listing(page.map(((key, held)) => "{key.1} {held.size}")))
    }
    :prove_spot(id, spot) => connection.send("OK {prove_spot(node, name, id, spot)}\n")
    :collect(id) =>
      transfers.send(edit connection, caller, () => originals.hand_out(node, name, id))
    :answer(id, answer) => {
      has_passed = originals.judge(node, name, id, answer)
      connection.send(if has_passed { "OK passed\n" } else { "OK failed\n" })
    }
    :released(id) => confirm(edit connection, state => state.pieces.confirm_release(name, id))
    :wanted(after) => connection.send(replies.listing(database.state().pieces.wanted_page(after)))
    :give_back(id, size) => transfers.receive(
      edit connection,
      caller,
      id,
      size,
      bytes => originals.take_back(node, id, bytes),
    )
  }
}

fn poll(node: Node, name: Name) -> Text {
  polls.record(name, state => {
    state.place_pieces(name, node.home)
    replies.tasks_for(state, name)
  })
}

// A piece that's already here is written afresh, which mends a damaged copy.
pub fn deposit(node: Node, name: Name, id: PieceId, bytes: [u8]) {
  proved require id_of(bytes) == id

  // The change checks this too. Checking now spares the disk a write that would be refused.
  saved = database.state()
  saved.deposits.check_room(saved.swaps, name, id, bytes.size)

  vault.store(node, bytes, (state, file) => state.deposit(name, id, Deposit {
    size: bytes.size,
    file,
  }))
}

pub fn fetch(node: Node, name: Name, id: PieceId) -> List<u8> {
  claim if succeeds { id_of(result) == id }

  read_deposit(name, id, held => vault.load(node, held.file, id))
}

pub fn prove_spot(node: Node, name: Name, id: PieceId, spot: Spot) -> Digest {
  read_deposit(name, id, held => {
    if spot.offset > held.size - spot.length { fail Refusal.range }
    vault.answer(node, held.file, spot)
  })
}

fn read_deposit<T: Owned>(name: Name, id: PieceId, read: fn(Deposit) -> T fails Refusal) -> T {
  held = database.state().deposits.get(name, id)
  read(held) catch refusal {
    // If another request replaced the file meanwhile, the piece itself isn't damaged.
    fail if database.state().deposits.get(name, id) == held { refusal } else { Refusal.busy }
  }
}
