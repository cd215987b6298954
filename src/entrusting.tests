// The owner's pieces and their copies, on the whole node.
import server/scenarios { power_loss, start }
import ./scene { ask, make_swaps, piece_files, upload, with_node }
import ./units { id_of }

with scenarios

const work = id_of("work")

test "the owner's piece is kept until it's forgotten" {
  with_node(() => {
    for _ in 0..2 { expect upload("owner", "ADD", "work") == "OK" }
    power_loss()
    start([])
    expect ask("owner", "GET {work}") == "OK 4\nwork"
    expect ask("owner", "PIECES").starts_with("OK lines=1\n{work} 4")
    expect ask("owner", "PIECES {work}") == "OK lines=0"

    expect ask("owner", "FORGET {work}") == "OK"
    expect ask("owner", "GET {work}") == "ERR missing"
    expect piece_files().is_empty()
  })
}

test "the owner and a partner who store the same bytes don't share them" {
  with_node(() => {
    make_swaps(["ana"])
    expect upload("owner", "ADD", "work") == "OK"
    expect ask("ana", "FETCH {work}") == "ERR missing"
    expect upload("ana", "DEPOSIT", "work") == "OK"
    expect ask("owner", "FORGET {work}") == "OK"
    expect ask("owner", "GET {work}") == "ERR missing"
    expect ask("ana", "FETCH {work}") == "OK 4\nwork"
  })
}
