// The calls that my node makes by itself.
import server/scenarios { becomes_true, checkpoint, host, wait }
import ./nodes {
  add, call, mine, move_clocks, offer_to, overwrite, start_peer, swap_with_ana, tell, try_request,
  with_my_node,
}
import ./scene { pass_hours, pass_silent_hours }

with scenarios

test "my node calls everyone when it starts" {
  with_my_node(() => {
    swap_with_ana()
    for member in ["beto", "caro"] {
      start_peer(member)
      offer_to(member)
    }

    host("rosa").send_sigterm()
    host("rosa").start()
    expect becomes_true(20s, () => mine("REPORT").starts_with("OK protected=1 "))
  })
}

test "my node calls twice an hour" {
  with_my_node(() => {
    swap_with_ana()
    for piece in ["one", "two"] {
      add("rosa", piece)
      wait(30m, jumps: 1)
      expect becomes_true(20s, () => mine("REPORT").contains("unprotected=0"))
    }
  })
}

test "an answered poll counts as hers, and keeps my hours running" {
  with_my_node(() => {
    swap_with_ana()
    expect mine("END ana") == "OK"
    call("ana")
    pass_silent_hours(30)
    expect mine("PARTNERS").contains("availability=58 ")
    expect mine("PARTNERS").ends_with("hours_left=690")

    // The hour of the last poll counts, and so do the 24 after it.
    call("ana")
    host("ana").kill()
    pass_silent_hours(30)
    expect mine("PARTNERS").ends_with("hours_left=665")
  })
}

test "a node that stays away gets notice, and keeps its pieces until it has heard" {
  with_my_node(() => {
    swap_with_ana()
    host("ana").kill()
    pass_hours(169, at: "rosa")
    expect mine("PARTNERS").ends_with("strikes=0 reason=unavailable swap=notice")
    host("ana").start()
    call("ana")
    expect mine("PARTNERS").ends_with("reason=unavailable swap=grace hours_left=720")
    expect tell("ana", "PARTNERS").ends_with("reason=partner_asked swap=grace hours_left=720")
  })
}

// After a read error, a node takes its own copy for damaged, and there may be no other to fetch.
fn add_if_wanted(member: Str, piece: Str) {
  if tell(member, "REPORT").ends_with("wanted=1") { add(member, piece) }
}

test "whatever fails during a call, the next one finishes it, and only a lost copy is a strike" {
  set_time_limit(120s)
  with_my_node(() => {
    start_peer("ana")
    offer_to("ana")
    add("rosa", "my work")
    add("ana", "her work")
    since = checkpoint()
    simulate(() => try_request("rosa", "CALL ana"))
    add_if_wanted("rosa", "my work")
    add_if_wanted("ana", "her work")

    // If her node can't read my piece, it answers ERR damaged.
    was_lost = mine("PIECES").ends_with("ana:lost")
    if was_lost {
      expect since.was_logged("can't read a piece", on: host("ana"))
    }

    call("ana")
    for (member, strikes) in [("rosa", if was_lost { 1 } else { 0 }), ("ana", 0)] {
      expect tell(member, "PIECES").ends_with(":passed")
      expect tell(member, "PARTNERS")
        .ends_with("deposited=4096 entrusted=4096 strikes={strikes} swap=active")
    }
  })
}

test "whatever fails during a check, a wrong answer ends in a strike" {
  set_time_limit(120s)
  with_my_node(() => {
    swap_with_ana()
    overwrite("ana", "my work", "no work")
    move_clocks(["rosa"], 48h)
    simulate(() => try_request("rosa", "CALL ana"))
    add_if_wanted("rosa", "my work")
    move_clocks(["rosa"], 48h)  // A power failure may have put the date back.

    for _ in 0..2 { call("ana") }
    expect mine("PIECES").ends_with("ana:passed")
    expect mine("PARTNERS").contains("strikes=1")
  })
}
