// Giving notice, and what a notice changes, on one node.
import tasks
import server/scenarios { day, kill, move_clock, power_loss, start, wait }
import ./scene {
  ask, do_tasks, is_deposit_kept, make_swaps, pass_hours, send, tasks_of, upload, with_deposit,
  with_node,
}
import ./units { id_of }

with scenarios

test "a notice that reached nobody starts no grace period, until the owner passes it on" {
  with_deposit(() => {
    expect ask("ana", "ACK") == "ERR no_notice"
    expect ask("owner", "TOLD ana") == "ERR no_notice"
    expect ask("owner", "END ana") == "OK"
    pass_hours(725)
    expect is_deposit_kept()
    expect ask("owner", "TOLD ana") == "OK"
    expect ask("owner", "PARTNERS") == """
      OK lines=1
      ana availability=0 location=ana-town gives=1 takes=1 deposited=4096 entrusted=0 strikes=0 reason=owner_asked swap=grace hours_left=720
      """
  })
}

test "no other request starts the grace period" {
  with_deposit(() => {
    make_swaps(["beto"])
    (work, mine) = (id_of("work"), id_of("mine"))
    expect upload("owner", "ADD", "mine") == "OK"
    _ = tasks_of("ana")
    for name in ["ana", "beto"] { expect ask("owner", "END {name}") == "OK" }

    do_tasks("ana", ["mine"])
    expect upload("ana", "DEPOSIT", "more") == "ERR ending"
    expect upload("ana", "RETURN", "mine") == "ERR missing"
    requests = [
      ("ana", "PROPOSE salta 1 1"),
      ("ana", "FETCH {work}"),
      ("ana", "LIST"),
      ("ana", "WANTED"),
      ("ana", "PROVE {work} {"7".repeat(32)} 0 4"),
      ("ana", "WITHDRAW {work}"),
      ("owner", "END ana"),
      ("owner", "LOCATE ana salta"),
      ("owner", "SPACE 50"),
      ("owner", "REPORT"),
      ("owner", "PIECES"),
      ("owner", "GET {mine}"),
      ("owner", "FORGET {mine}"),
      ("owner", "RECALL {mine} 4"),
      ("ana", "RELEASED {mine}"),
      ("beto", "ACK"),
      ("beto", "LEAVE"),
      ("owner", "TOLD beto"),
    ]

    for (member, request) in requests { expect ask(member, request).starts_with("OK") }
    expect ask("ana", "TOLD ana") == "ERR forbidden"
    pass_hours(1)
    expect ask("owner", "PARTNERS").lines()[1].ends_with("swap=notice")
    expect ask("ana", "POLL").contains("swap=notice")
  })
}

test "a deposit that's still arriving when notice is given is refused" {
  with_deposit(() => {
    _ = send("slow", "HELLO secret-token-of-ana\nDEPOSIT {id_of("late")} 4\nla")
    expect ask("owner", "END ana") == "OK"
    expect send("slow", "te") == "ERR ending\n"
  })
}

test "a swap under notice takes no new pieces or terms, and its location is open again" {
  with_deposit(() => {
    expect ask("owner", "END beto") == "ERR no_swap"
    expect ask("owner", "END ana") == "OK"
    expect upload("ana", "DEPOSIT", "more") == "ERR ending"
    expect ask("ana", "PROPOSE ana-town 1 1") == "OK declined ending"
    expect ask("beto", "PROPOSE ana-town 1 1") == "OK accepted"
  })
}

test "a partner whose swap has ended can begin another, anywhere and with no strikes" {
  with_node(() => {
    for request in ["SPACE 1000", "GRACE 168"] { expect ask("owner", request).starts_with("OK") }
    expect ask("ana", "PROPOSE cordoba 100 100") == "OK accepted"
    expect upload("owner", "ADD", "mine") == "OK"
    do_tasks("ana", ["mine"])
    expect ask("ana", "COLLECT {id_of("mine")}") == "OK 4\nmine"
    expect ask("owner", "PARTNERS").contains("strikes=1")
    do_tasks("ana", ["mine"])
    expect ask("ana", "LEAVE") == "OK"
    for _ in 0..169 {
      do_tasks("ana", ["mine"])
      pass_hours(1)
    }

    expect ask("owner", "PARTNERS") == "OK lines=0"
    expect ask("ana", "PROPOSE salta 100 200") == "OK accepted"
    expect ask("owner", "PARTNERS") == """
      OK lines=1
      ana availability=100 location=salta gives=100 takes=200 deposited=0 entrusted=0 strikes=0 swap=active
      """
  })
}

// ## Notices that the node gives by itself

test "a partner who stays away gets notice after a week, which is withdrawn if it comes back" {
  with_deposit(() => {
    pass_hours(167)
    expect ask("owner", "PARTNERS").contains("swap=active")
    pass_hours(1)
    expect ask("owner", "PARTNERS").contains("reason=unavailable swap=notice")
    expect ask("ana", "ACK") == "OK"

    pass_hours(71, polling: ["ana"])
    expect ask("owner", "PARTNERS").contains("availability=29")
      and ask("owner", "PARTNERS").contains("swap=grace")
    pass_hours(1, polling: ["ana"])
    expect ask("owner", "PARTNERS").contains("swap=active")
  })
}

test "a notice that the owner gave isn't withdrawn when the partner comes back" {
  with_deposit(() => {
    pass_hours(168)
    expect ask("owner", "END ana") == "OK"
    pass_hours(80, polling: ["ana"])
    expect ask("owner", "PARTNERS").contains("reason=owner_asked swap=notice")
  })
}
