// Carries out the owner's requests.
import server/listener { Connection }
import ./calls
import ./node { Node }
import ./originals
import ./pieces { Pieces }
import ./protocol { OwnerRequest }
import ./refusal { Refusal }
import ./replies { confirm }
import ./state { State, change, database }
import ./swaps { Swaps }
import ./transfers

pub fn serve(edit connection: Connection, node: Node, request: OwnerRequest) {
  // **Rule 1.** The space set aside is what the owner said.
  claim before Swaps.set_space(_, space) { request == :space(space) }

  // **Rule 11.** So is the length of the grace period.
  claim before Swaps.set_grace(_, hours) { request == :grace(hours) }

  // **Rule 2.** The owner starts a grace period only by saying that this partner was told, or by a
  // call that passes the notice on.
  claim before Swaps.receive_notice(_, noticed, _) {
    request is :told(named) | :call(named) | :restore(named) and noticed == named
  }

  // Only the partner who was named is pardoned.
  claim before Swaps.pardon(_, pardoned, _) { request is :pardon(named) and pardoned == named }
  claim before State.pardon(_, pardoned) { request is :pardon(named) and pardoned == named }

  // **Rule 8.** A piece is dropped only if the owner named it.
  claim before Pieces.forget(_, id) { request is :forget(named) and id == named }

  // **Rule 9.** A swap moves only to where the owner said.
  claim before Swaps.locate(_, moved, location) { request == :locate(moved, location) }

  match request {
    :space(wanted) => {
      if wanted is some(space) { change(state => state.swaps.set_space(space)) }
      swaps = copy database.state().swaps
      connection.send("OK set_aside={swaps.set_aside} promised={swaps.promised()}\n")
    }
    :grace(wanted) => {
      if wanted is some(hours) { change(state => state.swaps.set_grace(hours)) }
      connection.send("OK grace_hours={wanted else database.state().swaps.grace_hours}\n")
    }
    :bad_grace => fail Refusal.syntax
    :partners => connection.send(replies.partners(database.state()))
    :end(name) => confirm(edit connection, state => state.swaps.give_notice(name, :owner_asked))
    :told(name) => confirm(edit connection, state => state.swaps.receive_notice(name, state.hour))
    :pardon(name) => confirm(edit connection, state => state.pardon(name))
    :locate(name, location) => confirm(edit connection, state => state.swaps.locate(name, location))
    :add(id, size) =>
      transfers.receive(edit connection, :owner, id, size, bytes => originals.add(node, id, bytes))
    :get(id) => transfers.send(edit connection, :owner, () => originals.load(node, id))
    :forget(id) => confirm(edit connection, state => state.forget_piece(id))
    :recall(id, size) => confirm(edit connection, state => state.pieces.recall(id, size))
    :report => connection.send(replies.report(database.state(), node.home))
    :pieces(after) => connection.send(replies.pieces(database.state(), after, node.home))
    :peer(name, peer) => {
      if not node.allows(peer.security) { fail Refusal.syntax }
      confirm(edit connection, state => state.peers.put(name, peer))
    }
    :offer(name, location, terms) =>
      connection.send(replies.decision(calls.offer(node, name, location, terms)))
    :call(name) => {
      calls.call(node, name)
      connection.send("OK\n")
    }
    :restore(name) => {
      tally = calls.restore_from(node, name)
      connection.send("OK restored={tally.restored} failed={tally.failed}\n")
    }
  }
}
