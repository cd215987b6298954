// Carries out a partner's requests.
import server/listener { Connection }
import ./node { Node }
import ./protocol { PartnerRequest }
import ./state { change }
import ./units { Name }

pub fn serve(edit connection: Connection, node: Node, name: Name, request: PartnerRequest) {
  match request {
    :poll => {
      availability = change(state => {
        state.mark_seen(name)
        state.availability(name)
      })

      connection.send("OK availability={availability}\n")
    }
    :propose(location, offer) => {
      connection.send(match change(state => state.propose(name, location, offer, node.home)) {
        :accept => "OK accepted\n"
        :counter(terms) => "OK counter {terms.gives} {terms.takes}\n"
        :decline(objection) => "OK declined {objection.name}\n"
      })
    }
  }
}
