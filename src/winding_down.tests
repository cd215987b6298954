// Notices and grace periods, on the whole node.
import tasks
import server/scenarios { day, kill, move_clock, power_loss, start, wait }
import ./scene {
  answer_to, ask, do_tasks, make_swaps, pass_hours, piece_files, send, tasks_of, upload, with_node,
}
import ./units { id_of }

with scenarios

fn with_deposit(scene: fn()) {
  with_node(() => {
    make_swaps(["ana"])
    expect upload("ana", "DEPOSIT", "work") == "OK"
    scene()
  })
}

fn is_kept() -> Bool { ask("ana", "FETCH {id_of("work")}") == "OK 4\nwork" }

test "pieces stay for the whole grace period, and then their space is freed" {
  with_deposit(() => {
    wait(50m, jumps: 1)
    expect ask("owner", "END ana") == "OK"
    expect ask("ana", "POLL").contains("reason=owner_asked swap=notice")
    expect ask("ana", "ACK") == "OK"
    expect ask("ana", "POLL").contains("swap=grace hours_left=720")

    pass_hours(720)
    expect ask("ana", "ACK") == "OK"
    expect ask("ana", "POLL").contains("swap=grace hours_left=0")
    expect is_kept()
    expect ask("owner", "SPACE") == "OK set_aside=100 promised=1"

    pass_hours(1)
    expect ask("ana", "FETCH {id_of("work")}") == "ERR missing"
    expect piece_files().is_empty()
    expect ask("owner", "SPACE") == "OK set_aside=100 promised=0"
  })
}

test "a notice that reached nobody starts no grace period, until the owner passes it on" {
  with_deposit(() => {
    expect ask("ana", "ACK") == "ERR no_notice"
    expect ask("owner", "TOLD ana") == "ERR no_notice"
    expect ask("owner", "END ana") == "OK"
    pass_hours(725)
    expect is_kept()
    expect ask("owner", "TOLD ana") == "OK"
    expect ask("owner", "PARTNERS") == """
      OK lines=1
      ana availability=0 location=ana-town gives=1 takes=1 deposited=4096 entrusted=0 strikes=0 reason=owner_asked swap=grace hours_left=720
      """
  })
}

test "no other request starts the grace period" {
  with_deposit(() => {
    make_swaps(["beto"])
    (work, mine) = (id_of("work"), id_of("mine"))
    expect upload("owner", "ADD", "mine") == "OK"
    _ = tasks_of("ana")
    for name in ["ana", "beto"] { expect ask("owner", "END {name}") == "OK" }

    do_tasks("ana", ["mine"])
    expect upload("ana", "DEPOSIT", "more") == "ERR ending"
    expect upload("ana", "RETURN", "mine") == "ERR missing"
    requests = [
      ("ana", "PROPOSE salta 1 1"),
      ("ana", "FETCH {work}"),
      ("ana", "LIST"),
      ("ana", "WANTED"),
      ("ana", "PROVE {work} {"7".repeat(32)} 0 4"),
      ("ana", "WITHDRAW {work}"),
      ("owner", "END ana"),
      ("owner", "LOCATE ana salta"),
      ("owner", "SPACE 50"),
      ("owner", "REPORT"),
      ("owner", "PIECES"),
      ("owner", "GET {mine}"),
      ("owner", "FORGET {mine}"),
      ("owner", "RECALL {mine} 4"),
      ("ana", "RELEASED {mine}"),
      ("beto", "ACK"),
      ("beto", "LEAVE"),
      ("owner", "TOLD beto"),
    ]

    for (member, request) in requests { expect ask(member, request).starts_with("OK") }
    expect ask("ana", "TOLD ana") == "ERR forbidden"
    pass_hours(1)
    expect standing().lines()[1].ends_with("swap=notice")
    expect ask("ana", "POLL").contains("swap=notice")
  })
}

test "neither the node's being off nor a wrong date uses up a grace period" {
  with_deposit(() => {
    expect ask("ana", "LEAVE") == "OK"
    power_loss()
    wait(day * 90)
    start([])
    move_clock(day * 3650)
    pass_hours(2)
    expect ask("ana", "POLL").contains("reason=partner_asked swap=grace hours_left=718")
    expect is_kept()
  })
}

test "restarts never make the hours pass sooner" {
  with_deposit(() => {
    expect ask("ana", "LEAVE") == "OK"
    for _ in 0..3 {
      wait(59m, jumps: 1)
      kill()
      start([])
    }

    expect ask("ana", "POLL").contains("hours_left=720")
  })
}

test "a deposit that's still arriving when notice is given is refused" {
  with_deposit(() => {
    _ = send("slow", "HELLO secret-token-of-ana\nDEPOSIT {id_of("late")} 4\nla")
    expect ask("owner", "END ana") == "OK"
    expect send("slow", "te") == "ERR ending\n"
  })
}

test "a swap under notice takes no new pieces or terms, and its location is open again" {
  with_deposit(() => {
    expect ask("owner", "END beto") == "ERR no_swap"
    expect ask("owner", "END ana") == "OK"
    expect upload("ana", "DEPOSIT", "more") == "ERR ending"
    expect ask("ana", "PROPOSE ana-town 1 1") == "OK declined ending"
    expect ask("beto", "PROPOSE ana-town 1 1") == "OK accepted"
  })
}

test "a restart in the last hour discards nothing, and a pardon is still in time" {
  with_deposit(() => {
    expect ask("ana", "LEAVE") == "OK"
    pass_hours(720)
    power_loss()
    start([])
    wait(59m, jumps: 1)
    expect is_kept()
    expect ask("owner", "PARDON ana") == "OK"
    pass_hours(2)
    expect is_kept()
  })
}

test "after a pardon, a second notice gets a whole new grace period" {
  with_deposit(() => {
    expect ask("ana", "LEAVE") == "OK"
    pass_hours(5)
    expect ask("owner", "PARDON ana") == "OK"
    expect upload("ana", "DEPOSIT", "more") == "OK"
    expect ask("owner", "END ana") == "OK"
    expect ask("ana", "POLL").contains("swap=notice")
    expect ask("ana", "ACK") == "OK"
    expect ask("ana", "POLL").contains("hours_left=720")
  })
}

test "a pardon that meets an acknowledgment leaves no grace period running" {
  with_deposit(() => {
    expect ask("owner", "END ana") == "OK"
    _ = simulate(
      only: [],
      () => tasks.all(() => ask("ana", "ACK"), () => ask("owner", "PARDON ana")),
    )
    expect ask("ana", "POLL").contains("swap=active")
  })
}

// ## Notices that the node gives by itself

fn standing() -> Text { ask("owner", "PARTNERS") }

test "a partner who stays away gets notice after a week, which is withdrawn if it comes back" {
  with_deposit(() => {
    pass_hours(167)
    expect standing().contains("swap=active")
    pass_hours(1)
    expect standing().contains("reason=unavailable swap=notice")
    expect ask("ana", "ACK") == "OK"

    pass_hours(71, polling: ["ana"])
    expect standing().contains("availability=29") and standing().contains("swap=grace")
    pass_hours(1, polling: ["ana"])
    expect standing().contains("swap=active")
  })
}

test "a notice that the owner gave isn't withdrawn when the partner comes back" {
  with_deposit(() => {
    pass_hours(168)
    expect ask("owner", "END ana") == "OK"
    pass_hours(80, polling: ["ana"])
    expect standing().contains("reason=owner_asked swap=notice")
  })
}

test "a partner who keeps losing pieces gets notice, but not for one accident" {
  with_deposit(() => {
    pieces = ["one", "two", "three"]
    for piece in pieces { expect upload("owner", "ADD", piece) == "OK" }
    do_tasks("ana", pieces)

    for round in 1..=3 {
      for piece in pieces {
        expect ask("ana", "COLLECT {id_of(piece)}").starts_with("OK")
      }

      do_tasks("ana", pieces)
      pass_hours(1)
      expect standing().contains("strikes={round}")
      expect standing()
        .contains(if round < 3 { "swap=active" } else { "failed_checks swap=notice" })
      for _ in 0..120 {
        do_tasks("ana", pieces)
        pass_hours(1)
      }
    }

    expect is_kept()
    expect ask("owner", "PARDON ana") == "OK"
    pass_hours(1)
    expect standing().contains("strikes=0 swap=active")
  })
}

// Ana loses the owner's piece, collects it again, and then stays away for these hours.
fn lose_piece_and_leave(hours: Int) {
  expect ask("ana", "COLLECT {id_of("mine")}") == "OK 4\nmine"
  do_tasks("ana", ["mine"])
  pass_hours(hours)
}

test "coming back from an absence clears no strikes" {
  with_deposit(() => {
    expect upload("owner", "ADD", "mine") == "OK"
    do_tasks("ana", ["mine"])
    lose_piece_and_leave(120)
    lose_piece_and_leave(48)
    expect standing().contains("strikes=2 reason=unavailable swap=notice")
    for _ in 0..72 {
      do_tasks("ana", ["mine"])
      pass_hours(1)
    }

    expect standing().contains("strikes=2 swap=active")
    lose_piece_and_leave(1)
    expect standing().contains("strikes=3 reason=failed_checks swap=notice")
  })
}

test "a third strike turns a notice for absence into one that stays" {
  with_deposit(() => {
    expect upload("owner", "ADD", "mine") == "OK"
    do_tasks("ana", ["mine"])
    for _ in 0..2 { lose_piece_and_leave(120) }
    expect ask("ana", "ACK") == "OK"
    lose_piece_and_leave(1)
    expect standing().contains("strikes=3 reason=failed_checks swap=grace hours_left=719")
  })
}

test "a wrong answer is a strike, and a holiday isn't" {
  with_deposit(() => {
    expect upload("owner", "ADD", "mine") == "OK"
    do_tasks("ana", ["mine"])
    pass_hours(125)
    expect ask("owner", "PIECES").ends_with("ana:missed") and standing().contains("strikes=0")
    expect ask("ana", answer_to(tasks_of("ana")[0], "junk")) == "OK failed"
    expect standing().contains("strikes=1")
  })
}

test "a partner who polls but never collects gets notice, however it times its polls" {
  with_deposit(() => {
    expect upload("owner", "ADD", "mine") == "OK"
    _ = tasks_of("ana")
    for _ in 0..5 {
      pass_hours(48)
      pass_hours(24, polling: ["ana"])
    }

    expect standing().contains("reason=failed_checks swap=notice")
  })
}
