// Where a partner is recorded to be, on the whole node.
import tasks
import server/scenarios { power_loss, start }
import ./scene { ask, do_tasks, tasks_of, upload, with_node }
import ./units { id_of }

with scenarios

const is_weak = "OK protected=0 weak=1 unprotected=0 wanted=0"

// Three partners in the owner's own town have passed a check on the only piece.
fn with_copies_at_home(scene: fn()) {
  with_node(() => {
    expect ask("owner", "SPACE 1000").starts_with("OK")
    expect upload("owner", "ADD", "work") == "OK"
    for name in ["ana", "beto", "caro"] {
      expect ask(name, "PROPOSE rosario 100 50") == "OK accepted"
      do_tasks(name, ["work"])
    }

    expect ask("owner", "REPORT") == is_weak
    scene()
  })
}

test "partners can't make a piece look safe by naming other towns" {
  with_copies_at_home(() => {
    replies = [ask("ana", "PROPOSE cordoba 100 50"), ask("beto", "PROPOSE salta 100 50")]
    expect ask("owner", "REPORT") == is_weak
    for reply in replies { expect reply == "OK declined moved" }
  })
}

test "only an offer that's accepted records a location" {
  with_copies_at_home(() => {
    expect ask("dani", "PROPOSE salta 100 999") == "OK counter 100 100"
    expect ask("dani", "PROPOSE jujuy 100 100") == "OK accepted"
    expect ask("dani", "PROPOSE salta 100 100") == "OK declined moved"
  })
}

test "an offer from elsewhere is declined whatever its terms, and changes nothing" {
  with_copies_at_home(() => {
    before = ask("owner", "PARTNERS")
    for terms in ["200 60", "100 999", "0 0", "1 0"] {
      expect ask("ana", "PROPOSE cordoba {terms}") == "OK declined moved"
    }

    expect ask("owner", "PARTNERS") == before
    expect ask("owner", "END ana") == "OK"
    expect ask("ana", "PROPOSE cordoba 100 50") == "OK declined ending"
  })
}

test "the owner can correct a location, which protection and offers then go by" {
  with_copies_at_home(() => {
    expect ask("owner", "LOCATE ana cordoba") == "OK"
    expect ask("owner", "LOCATE beto salta") == "OK"
    if each(false, true) {
      power_loss()
      start([])
    }

    expect ask("owner", "REPORT") == "OK protected=1 weak=0 unprotected=0 wanted=0"
    expect ask("ana", "PROPOSE cordoba 100 50") == "OK accepted"
    expect ask("ana", "PROPOSE rosario 100 50") == "OK declined moved"
    expect ask("dani", "PROPOSE salta 100 100") == "OK counter 100 50"
    expect ask("owner", "LOCATE nadie salta") == "ERR no_swap"
    expect ask("owner", "LOCATE ana Salta") == "ERR syntax"
    expect ask("ana", "LOCATE ana salta") == "ERR forbidden"
  })
}

test "once two spellings of a town are one, the piece is weak, and is placed somewhere else" {
  with_copies_at_home(() => {
    expect ask("owner", "LOCATE ana cordoba") == "OK"
    expect ask("owner", "LOCATE beto cba") == "OK"
    expect ask("dani", "PROPOSE jujuy 1 1") == "OK accepted"
    expect tasks_of("dani") == []

    expect ask("owner", "LOCATE beto cordoba") == "OK"
    expect ask("owner", "REPORT") == is_weak
    expect tasks_of("dani") == ["collect {id_of("work")} 4"]
  })
}

test "a swap under notice can be located, and keeps its terms, copies, strikes and notice" {
  with_copies_at_home(() => {
    expect ask("ana", "COLLECT {id_of("work")}") == "OK 4\nwork"
    do_tasks("ana", ["work"])
    expect ask("ana", "LEAVE") == "OK"
    before = ask("ana", "POLL")
    expect before.contains("strikes=1 reason=partner_asked swap=grace")

    expect ask("owner", "LOCATE ana cordoba") == "OK"
    expect ask("ana", "POLL") == before.replace("location=rosario", "location=cordoba")
    expect ask("owner", "PIECES")
      .ends_with("copies=3 locations=1 ana:passed beto:passed caro:passed")
  })
}

test "an offer that meets a correction doesn't undo it" {
  with_copies_at_home(() => {
    (offered, _) = simulate(
      only: [],
      () => tasks.all(
        () => ask("ana", "PROPOSE rosario 200 50"),
        () => ask("owner", "LOCATE ana cordoba"),
      ),
    )
    expect offered is "OK accepted" | "OK declined moved"
    gives = if offered == "OK accepted" { 200 } else { 100 }
    expect ask("ana", "POLL").contains("location=cordoba gives={gives}")
  })
}
