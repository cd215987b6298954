// Notice between my node and one that it calls.
import tasks
import server/scenarios { host, wait }
import ./nodes { both_end_with, call, lose_disk, mine, swap_with_ana, tell, with_my_node }
import ./scene { pass_hours }

with scenarios

const asked = "reason=owner_asked swap=grace hours_left=720"
const was_told = "reason=partner_asked swap=grace hours_left=720"

test "my notice starts its grace period once her node has confirmed it" {
  with_my_node(() => {
    swap_with_ana()
    host("ana").kill()
    expect mine("END ana") == "OK"
    expect mine("CALL ana") == "ERR call_failed"
    expect mine("PARTNERS").ends_with("swap=notice")
    host("ana").start()
    call("ana")
    expect both_end_with(asked, was_told)

    // Her pardon doesn't lift my notice, and mine doesn't lift the one that her node now has.
    expect tell("ana", "PARDON rosa") == "OK"
    call("ana")
    expect both_end_with(asked, was_told)
    expect mine("PARDON ana") == "OK"
    call("ana")
    expect both_end_with(was_told, was_told)
    expect tell("ana", "PARDON rosa") == "OK"
    call("ana")
    expect both_end_with("swap=active", "swap=active")
  })
}

test "her notice is acknowledged, and lifts when she takes it back" {
  with_my_node(() => {
    swap_with_ana()
    expect tell("ana", "END rosa") == "OK"
    for _ in 0..2 { call("ana") }
    expect both_end_with(was_told, asked)
    expect tell("ana", "PARDON rosa") == "OK"
    call("ana")
    expect both_end_with("swap=active", "swap=active")
  })
}

test "a notice that I passed on myself is still sent, and keeps its start" {
  with_my_node(() => {
    swap_with_ana()
    (her_hours, my_hours) = each((168, 718), (720, 720))
    expect tell("ana", "GRACE {her_hours}") == "OK grace_hours={her_hours}"
    host("ana").kill()
    expect mine("END ana") == "OK" and mine("TOLD ana") == "OK"
    pass_hours(2, at: "rosa")
    host("ana").start()
    if each(true, false) { expect tell("ana", "END rosa") == "OK" }
    call("ana")
    expect both_end_with(
      "reason=owner_asked swap=grace hours_left={my_hours}",
      "reason=partner_asked swap=grace hours_left={her_hours}",
    )
  })
}

test "a notice that her node refuses starts no grace period" {
  with_my_node(() => {
    swap_with_ana()
    lose_disk("ana")
    expect mine("END ana") == "OK"
    call("ana")
    expect mine("PARTNERS").ends_with("reason=owner_asked swap=notice")
  })
}

test "the reply to an earlier notice doesn't start a new one's grace period" {
  with_my_node(() => {
    swap_with_ana()
    expect mine("END ana") == "OK"
    host("ana").set_disk_fault(:slow(10s))
    _ = tasks.all(
      () => call("ana"),
      () => {
        wait(2s)
        expect mine("PARDON ana") == "OK" and mine("END ana") == "OK"
      },
    )

    expect mine("PARTNERS").ends_with("swap=notice")
  })
}
