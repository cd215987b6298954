// The calls that my node makes by itself.
import server/scenarios { becomes_true, host, wait }
import ./nodes {
  add, call, count_hours, mine, offer_to, start_peer, swap_with_ana, tell, with_my_node,
}
import ./scene { pass_silent_hours }

with scenarios

test "my node calls everyone when it starts" {
  with_my_node(() => {
    swap_with_ana()
    for member in ["beto", "caro"] {
      start_peer(member)
      offer_to(member)
    }

    host("rosa").send_sigterm()
    host("rosa").start()
    expect becomes_true(20s, () => mine("REPORT").starts_with("OK protected=1 "))
  })
}

test "my node calls twice an hour" {
  with_my_node(() => {
    swap_with_ana()
    for piece in ["one", "two"] {
      add("rosa", piece)
      wait(30m, jumps: 1)
      expect becomes_true(20s, () => mine("REPORT").contains("unprotected=0"))
    }
  })
}

test "an answered poll counts as hers, and keeps my hours running" {
  with_my_node(() => {
    swap_with_ana()
    expect mine("END ana") == "OK"
    call("ana")
    pass_silent_hours(30)
    expect mine("PARTNERS").contains("availability=58 ")
    expect mine("PARTNERS").ends_with("hours_left=690")

    // The hour of the last poll counts, and so do the 24 after it.
    call("ana")
    host("ana").kill()
    pass_silent_hours(30)
    expect mine("PARTNERS").ends_with("hours_left=665")
  })
}

test "a node that stays away gets notice, and keeps its pieces until it has heard" {
  with_my_node(() => {
    swap_with_ana()
    host("ana").kill()
    count_hours(169)
    expect mine("PARTNERS").ends_with("strikes=0 reason=unavailable swap=notice")
    host("ana").start()
    call("ana")
    expect mine("PARTNERS").ends_with("reason=unavailable swap=grace hours_left=720")
    expect tell("ana", "PARTNERS").ends_with("reason=partner_asked swap=grace hours_left=720")
  })
}
