// Notice between my node and one that it calls.
import tasks
import server/scenarios { host, wait }
import ./nodes {
  add, call, keep_off, lose_disk, mine, offer_to, start_peer, swap_with_ana, tell, with_my_node,
}
import ./scene { ask_at, pass_hours, pass_silent_hours }
import ./units { id_of }

with scenarios

fn both_end_with(my_line: Str, her_line: Str) -> Bool {
  mine("PARTNERS").ends_with(my_line) and tell("ana", "PARTNERS").ends_with(her_line)
}

const asked = "reason=owner_asked swap=grace hours_left=720"
const was_told = "reason=partner_asked swap=grace hours_left=720"

test "my notice starts its grace period once her node has confirmed it" {
  with_my_node(() => {
    swap_with_ana()
    host("ana").kill()
    expect mine("END ana") == "OK"
    expect mine("CALL ana") == "ERR call_failed"
    expect mine("PARTNERS").ends_with("swap=notice")
    host("ana").start()
    call("ana")
    expect both_end_with(asked, was_told)

    // Her pardon doesn't lift my notice, and mine doesn't lift the one that her node now has.
    expect tell("ana", "PARDON rosa") == "OK"
    call("ana")
    expect both_end_with(asked, was_told)
    expect mine("PARDON ana") == "OK"
    call("ana")
    expect both_end_with(was_told, was_told)
    expect tell("ana", "PARDON rosa") == "OK"
    call("ana")
    expect both_end_with("swap=active", "swap=active")
  })
}

test "her notice is acknowledged, and lifts when she takes it back" {
  with_my_node(() => {
    swap_with_ana()
    expect tell("ana", "END rosa") == "OK"
    for _ in 0..2 { call("ana") }
    expect both_end_with(was_told, asked)
    expect tell("ana", "PARDON rosa") == "OK"
    call("ana")
    expect both_end_with("swap=active", "swap=active")
  })
}

test "a notice that I passed on myself is still sent, and keeps its start" {
  with_my_node(() => {
    swap_with_ana()
    (her_hours, my_hours) = each((168, 718), (720, 720))
    expect tell("ana", "GRACE {her_hours}") == "OK grace_hours={her_hours}"
    host("ana").kill()
    expect mine("END ana") == "OK" and mine("TOLD ana") == "OK"
    pass_hours(2, at: "rosa")
    host("ana").start()
    if each(true, false) { expect tell("ana", "END rosa") == "OK" }
    call("ana")
    expect both_end_with(
      "reason=owner_asked swap=grace hours_left={my_hours}",
      "reason=partner_asked swap=grace hours_left={her_hours}",
    )
  })
}

test "a notice that her node refuses starts no grace period" {
  with_my_node(() => {
    swap_with_ana()
    lose_disk("ana")
    expect mine("END ana") == "OK"
    call("ana")
    expect mine("PARTNERS").ends_with("reason=owner_asked swap=notice")
  })
}

test "the reply to an earlier notice doesn't start a new one's grace period" {
  with_my_node(() => {
    swap_with_ana()
    expect mine("END ana") == "OK"
    host("ana").set_disk_fault(:slow(10s))
    _ = tasks.all(
      () => call("ana"),
      () => {
        wait(2s)
        expect mine("PARDON ana") == "OK" and mine("END ana") == "OK"
      },
    )

    expect mine("PARTNERS").ends_with("swap=notice")
  })
}

test "a piece that her notice kept me from sending isn't held against her" {
  with_my_node(() => {
    swap_with_ana()
    add("rosa", "more")
    host("ana").set_disk_fault(:full)
    call("ana")
    host("ana").set_disk_fault(:ok)
    expect tell("ana", "END rosa") == "OK"
    call("ana")
    pass_hours(73, at: "rosa")
    expect mine("PIECES").contains("ana:missed")
    expect mine("PARTNERS").contains("strikes=0")
  })
}

// ## Lengths that the owners chose

fn with_lengths(my_hours: Int, her_hours: Int, scene: fn()) {
  with_my_node(() => {
    swap_with_ana()
    expect mine("GRACE {my_hours}") == "OK grace_hours={my_hours}"
    expect tell("ana", "GRACE {her_hours}") == "OK grace_hours={her_hours}"
    scene()
  })
}

// My node's own calls keep both counts going.
test "with the same length, both sides end together" {
  set_time_limit(120s)
  with_lengths(336, 336, () => {
    expect mine("END ana") == "OK"
    call("ana")
    expect both_end_with("hours_left=336", "hours_left=336")
    pass_silent_hours(337)
    expect both_end_with("OK lines=0", "OK lines=0")
  })
}

test "her shorter length doesn't shorten mine, whoever gave notice" {
  set_time_limit(120s)
  with_lengths(336, 168, () => {
    expect (if each(true, false) { mine("END ana") } else { tell("ana", "END rosa") }) == "OK"
    call("ana")
    expect both_end_with("hours_left=336", "hours_left=168")

    pass_silent_hours(169)
    call("ana")
    expect both_end_with("hours_left=167", "OK lines=0")
    expect mine("PARTNERS").contains("strikes=0") and mine("PIECES").ends_with("ana:lost")
    expect ask_at("rosa", "ana", "FETCH {id_of("her work")}\n") == "OK 8\nher work"
  })
}

test "her longer length draws mine out, whoever gave notice, and then we can start again" {
  set_time_limit(120s)
  with_lengths(168, 336, () => {
    expect (if each(true, false) { mine("END ana") } else { tell("ana", "END rosa") }) == "OK"
    call("ana")
    expect both_end_with("hours_left=336", "hours_left=336")

    pass_silent_hours(169)
    expect both_end_with("hours_left=167", "hours_left=167")
    expect has_her_piece()
    expect ask_at("ana", "rosa", "FETCH {id_of("my work")}\n") == "OK 7\nmy work"

    expect mine("PARDON ana") == "OK"
    expect mine("OFFER ana cordoba 80 100") == "OK declined ending"
    expect tell("ana", "PARDON rosa") == "OK"
    offer_to("ana")
  })
}

// ## Her hours, when they outlast mine

fn has_her_piece() -> Bool {
  ask_at("rosa", "ana", "FETCH {id_of("her work")}\n") == "OK 8\nher work"
}

test "a notice that she renews between two calls gets its whole grace period here" {
  set_time_limit(120s)
  with_lengths(168, 168, () => {
    expect tell("ana", "END rosa") == "OK"
    call("ana")
    pass_silent_hours(160)
    for member in ["rosa", "ana"] { expect tell(member, "GRACE 1440") == "OK grace_hours=1440" }
    expect ask_at("ana", "owner", "PARDON rosa\nEND rosa\n") == "OK\nOK"
    call("ana")
    expect both_end_with("hours_left=1440", "hours_left=1440")

    pass_silent_hours(1440)
    expect has_her_piece()
    pass_silent_hours(1)
    expect both_end_with("OK lines=0", "OK lines=0")
  })
}

test "my period takes her longer length in the call that starts it, and my setting stays" {
  with_lengths(168, 720, () => {
    expect mine("END ana") == "OK"
    call("ana")
    expect both_end_with("hours_left=720", "hours_left=720")

    host("ana").kill()
    host("rosa").kill()
    host("rosa").start()
    expect mine("PARTNERS").ends_with("hours_left=720")
    expect mine("GRACE") == "OK grace_hours=168"
  })
}

test "a node whose shorter period has run out gets no strike for knowing no swap" {
  set_time_limit(120s)
  with_lengths(720, 168, () => {
    expect mine("END ana") == "OK"
    call("ana")
    pass_silent_hours(200)
    expect mine("PARTNERS").ends_with("strikes=0 reason=owner_asked swap=grace hours_left=520")
    expect has_her_piece()
  })
}

test "a node that runs for six hours a day has its piece kept for all of its own hours" {
  set_time_limit(120s)
  with_lengths(720, 720, () => {
    expect tell("ana", "END rosa") == "OK"
    call("ana")
    for _ in 0..100 {
      pass_silent_hours(6)
      keep_off("ana", 18)
    }

    expect tell("ana", "PARTNERS").ends_with("hours_left=120")
    expect has_her_piece()
  })
}

// ## Pieces that a notice keeps me from collecting

test "coming back to her notice, I get no strike for the pieces that I have yet to collect" {
  set_time_limit(120s)
  with_my_node(() => {
    start_peer("ana")
    offer_to("ana")
    host("rosa").kill()
    for piece in ["one", "two"] { add("ana", piece) }

    // To her node, this is a call that was cut off in its first download.
    expect ask_at("ana", "rosa", "POLL\nCOLLECT {id_of("one")}\n").ends_with("OK 3\none")
    pass_hours(470, at: "ana")
    expect tell("ana", "PARTNERS").ends_with("strikes=1 reason=unavailable swap=notice")

    host("rosa").start()
    pass_silent_hours(250)
    expect tell("ana", "PARTNERS").ends_with("strikes=1 swap=active")
    expect mine("PARTNERS").ends_with("swap=active")
    expect tell("ana", "PIECES").count("rosa:passed") == 2
  })
}

test "a piece that she adds just before my notice earns me no strike" {
  set_time_limit(120s)
  with_my_node(() => {
    start_peer("ana")
    offer_to("ana")
    add("ana", "her work")
    expect mine("END ana") == "OK"
    call("ana")
    pass_silent_hours(400)
    expect tell("ana", "PARTNERS").contains("strikes=0")
  })
}
