// Carries out the owner's requests.
import server/listener { Connection }
import ./protocol { OwnerRequest }
import ./replies { confirm }
import ./state { change, database }

pub fn serve(edit connection: Connection, request: OwnerRequest) {
  match request {
    :space(wanted) => {
      if wanted is some(space) { change(state => state.swaps.set_space(space)) }
      swaps = copy database.state().swaps
      connection.send("OK set_aside={swaps.set_aside} promised={swaps.promised()}\n")
    }
    :partners => connection.send(replies.partners(database.state()))
    :end(name) => confirm(edit connection, state => state.swaps.give_notice(name, :owner_asked))
    :told(name) => confirm(edit connection, state => state.swaps.receive_notice(name, state.hour))
    :pardon(name) => confirm(edit connection, state => state.swaps.pardon(name, state.hour))
  }
}
