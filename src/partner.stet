// Carries out a partner's requests.
import server/listener { Connection }
import ./protocol { PartnerRequest }
import ./state { change }
import ./units { Name }

pub fn serve(edit connection: Connection, name: Name, request: PartnerRequest) {
  match request {
    :poll => {
      availability = change(state => {
        state.mark_seen(name)
        state.availability(name)
      })

      connection.send("OK availability={availability}\n")
    }
  }
}
