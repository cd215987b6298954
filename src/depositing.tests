// My pieces at the node that mine calls.
import tasks
import server/scenarios { host }
import ./nodes {
  add, call, lose_disk, mine, move_clocks, offer_to, overwrite, start_peer, swap_with_ana, tell,
  with_my_node,
}
import ./scene { ask_at, pass_silent_hours }
import ./units { id_of }

with scenarios

const work = id_of("my work")

test "a call deposits and checks my pieces, and withdraws those that I forgot" {
  with_my_node(() => {
    swap_with_ana()
    expect mine("PIECES").ends_with("weak copies=1 locations=1 ana:passed")
    for member in ["rosa", "ana"] {
      expect tell(member, "PARTNERS").contains("deposited=4096 entrusted=4096")
    }

    expect mine("FORGET {work}") == "OK" and tell("ana", "FORGET {id_of("her work")}") == "OK"
    call("ana")
    for member in ["rosa", "ana"] {
      expect tell(member, "PARTNERS").contains("deposited=0 entrusted=0")
    }
  })
}

test "calls at the same time place each piece with three members" {
  with_my_node(() => {
    members = ["ana", "beto", "caro", "dani"]
    for member in members {
      start_peer(member)
      expect mine("OFFER {member} {member}-town 1 2") == "OK accepted"
    }

    for piece in ["one", "two"] { add("rosa", piece) }
    _ = tasks.map(members[..] + members, member => call(member))
    expect mine("PIECES").count("protected copies=3 locations=3") == 2
    expect mine("PIECES").count(":") == 6
  })
}

test "a copy that fails its check is a strike, and is sent again at the next call" {
  with_my_node(() => {
    swap_with_ana()
    (bytes, verdict) = each((some("no work"), "wrong"), (some("short"), "lost"), (none, "lost"))
    overwrite("ana", "my work", bytes)
    move_clocks(["rosa"], 47h)
    call("ana")
    expect mine("PIECES").ends_with("ana:passed")

    move_clocks(["rosa"], 1h)
    call("ana")
    expect mine("PIECES").ends_with("unprotected copies=0 locations=0 ana:{verdict}")
    expect mine("PARTNERS").contains("strikes=1")
    call("ana")
    expect mine("PIECES").ends_with("weak copies=1 locations=1 ana:passed")
  })
}

test "my own damaged copy is no strike, and is fetched back" {
  with_my_node(() => {
    swap_with_ana()
    overwrite("rosa", "my work", each(some("no work"), none))
    move_clocks(["rosa"], 48h)
    for _ in 0..2 { call("ana") }
    expect mine("PARTNERS").contains("strikes=0")
    expect mine("GET {work}") == "OK 7\nmy work"
    expect mine("PIECES").ends_with("here weak copies=1 locations=1 ana:passed")
  })
}

test "a piece that I forgot and then recalled is fetched, and is still hers to keep" {
  with_my_node(() => {
    swap_with_ana()
    expect mine("FORGET {work}") == "OK" and mine("RECALL {work} 7") == "OK"
    for _ in 0..2 { call("ana") }
    expect mine("GET {work}") == "OK 7\nmy work"
    expect ask_at("ana", "rosa", "FETCH {work}\n") == "OK 7\nmy work"
  })
}

test "a forgotten piece makes room for another in the same call" {
  with_my_node(() => {
    start_peer("ana")
    expect mine("OFFER ana cordoba 1 1") == "OK accepted"
    large = "x".repeat(1 << 20)
    add("rosa", large)
    call("ana")
    add("rosa", "my work")
    expect mine("OFFER ana cordoba 0 1") == "OK declined in_use"
    expect mine("FORGET {id_of(large)}") == "OK"
    call("ana")
    expect mine("PIECES").ends_with("ana:passed")
  })
}

test "if she loses her disk, my copies are lost and I keep hers, until we start again" {
  with_my_node(() => {
    swap_with_ana()
    lose_disk("ana")
    add("rosa", "more")
    call("ana")
    expect mine("PIECES").contains("{work} 7 here unprotected copies=0 locations=0 ana:lost")
    expect mine("PARTNERS").ends_with("deposited=4096 entrusted=4096 strikes=1 swap=active")

    expect tell("ana", "RECALL {id_of("her work")} 8") == "OK"
    call("ana")
    expect tell("ana", "GET {id_of("her work")}") == "OK 8\nher work"

    offer_to("ana")
    call("ana")
    expect mine("PIECES").count("ana:passed") == 2
    expect tell("ana", "PIECES").ends_with("rosa:passed")
  })
}

test "her lost disk is one strike, however long it is until I offer again" {
  set_time_limit(120s)
  with_my_node(() => {
    swap_with_ana()
    lose_disk("ana")
    call("ana")
    (hours_to_offer, hours_to_call) = each((400, 0), (143, 1))
    pass_silent_hours(hours_to_offer)
    expect mine("PIECES").ends_with("unprotected copies=0 locations=0 ana:lost")
    expect mine("PARTNERS").ends_with("deposited=4096 entrusted=4096 strikes=1 swap=active")

    offer_to("ana")
    pass_silent_hours(hours_to_call)
    call("ana")
    expect mine("PIECES").ends_with("ana:passed")
    expect mine("PARTNERS").ends_with("strikes=1 swap=active")
  })
}

test "a deposit that she has no disk for settles nothing" {
  with_my_node(() => {
    swap_with_ana()
    add("rosa", "more")
    host("ana").set_disk_fault(:full)
    call("ana")
    expect mine("PIECES").contains("ana:unchecked")
    host("ana").set_disk_fault(:ok)
    call("ana")
    expect mine("PIECES").count("ana:passed") == 2
    expect mine("PARTNERS").contains("strikes=0")
  })
}
