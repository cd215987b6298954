// Where a partner is recorded to be, on the whole node.
import server/scenarios
import ./scene { ask, do_tasks, upload, with_node }

with scenarios

const is_weak = "OK protected=0 weak=1 unprotected=0 wanted=0"

// Three partners in the owner's own town have passed a check on the only piece.
fn with_copies_at_home(scene: fn()) {
  with_node(() => {
    expect ask("owner", "SPACE 1000").starts_with("OK")
    expect upload("owner", "ADD", "work") == "OK"
    for name in ["ana", "beto", "caro"] {
      expect ask(name, "PROPOSE rosario 100 50") == "OK accepted"
      do_tasks(name, ["work"])
    }

    expect ask("owner", "REPORT") == is_weak
    scene()
  })
}

test "partners can't make a piece look safe by naming other towns" {
  with_copies_at_home(() => {
    replies = [ask("ana", "PROPOSE cordoba 100 50"), ask("beto", "PROPOSE salta 100 50")]
    expect ask("owner", "REPORT") == is_weak
    for reply in replies { expect reply == "OK declined moved" }
  })
}

test "only an offer that's accepted records a location" {
  with_copies_at_home(() => {
    expect ask("dani", "PROPOSE salta 100 999") == "OK counter 100 100"
    expect ask("dani", "PROPOSE jujuy 100 100") == "OK accepted"
    expect ask("dani", "PROPOSE salta 100 100") == "OK declined moved"
  })
}

test "an offer from elsewhere is declined whatever its terms, and changes nothing" {
  with_copies_at_home(() => {
    before = ask("owner", "PARTNERS")
    for terms in ["200 60", "100 999", "0 0", "1 0"] {
      expect ask("ana", "PROPOSE cordoba {terms}") == "OK declined moved"
    }

    expect ask("owner", "PARTNERS") == before
    expect ask("owner", "END ana") == "OK"
    expect ask("ana", "PROPOSE cordoba 100 50") == "OK declined ending"
  })
}
