// Offering a swap to another member's node, with a whole node on each side.
import server/scenarios
import ./scene { ask, with_node }

with scenarios

test "a peer can be saved and replaced" {
  with_node(() => {
    expect ask("owner", "PEER ana ana:8090 plain secret") == "OK"
    expect ask("owner", "PEER ana 10.0.0.2:8090 {"a".repeat(64)} secret") == "OK"
    expect ask("owner", "PEER ana ana plain secret") == "ERR syntax"
  })
}
