// How long a grace period lasts, on one node.
import tasks
import server/scenarios { day, kill, move_clock, power_loss, start, wait }
import ./scene {
  answer_to, ask, do_tasks, is_deposit_kept, pass_hours, pass_silent_hours, piece_files, tasks_of,
  upload, with_deposit, with_node,
}
import ./units { id_of }

with scenarios

test "pieces stay for the whole grace period, and then their space is freed" {
  with_deposit(() => {
    wait(50m, jumps: 1)
    expect ask("owner", "END ana") == "OK"
    expect ask("ana", "POLL").contains("reason=owner_asked swap=notice")
    expect ask("ana", "ACK") == "OK"
    expect ask("ana", "POLL").contains("swap=grace hours_left=720")

    pass_hours(720)
    expect ask("ana", "ACK") == "OK"
    expect ask("ana", "POLL").contains("swap=grace hours_left=0")
    expect is_deposit_kept()
    expect ask("owner", "SPACE") == "OK set_aside=100 promised=1"

    pass_hours(1)
    expect ask("ana", "FETCH {id_of("work")}") == "ERR missing"
    expect piece_files().is_empty()
    expect ask("owner", "SPACE") == "OK set_aside=100 promised=0"
  })
}

test "neither the node's being off nor a wrong date uses up a grace period" {
  with_deposit(() => {
    expect ask("ana", "LEAVE") == "OK"
    power_loss()
    wait(day * 90)
    start([])
    move_clock(day * 3650)
    pass_hours(2)
    expect ask("ana", "POLL").contains("reason=partner_asked swap=grace hours_left=718")
    expect is_deposit_kept()
  })
}

test "restarts never make the hours pass sooner" {
  with_deposit(() => {
    expect ask("ana", "LEAVE") == "OK"
    for _ in 0..3 {
      wait(59m, jumps: 1)
      kill()
      start([])
    }

    expect ask("ana", "POLL").contains("hours_left=720")
  })
}

test "a restart in the last hour discards nothing, and a pardon is still in time" {
  with_deposit(() => {
    expect ask("ana", "LEAVE") == "OK"
    pass_hours(720)
    power_loss()
    start([])
    wait(59m, jumps: 1)
    expect is_deposit_kept()
    expect ask("owner", "PARDON ana") == "OK"
    pass_hours(2)
    expect is_deposit_kept()
  })
}

// ## Choosing the length

fn set_grace(hours: Int) {
  expect ask("owner", "GRACE {hours}") == "OK grace_hours={hours}"
}

// Sets the length, and then Ana joins with one piece.
fn with_grace(hours: Int, scene: fn()) {
  with_node(() => {
    expect ask("owner", "SPACE 1000") == "OK set_aside=1000 promised=0"
    set_grace(hours)
    expect ask("ana", "PROPOSE cordoba 100 100") == "OK accepted"
    expect upload("ana", "DEPOSIT", "work") == "OK"
    expect tasks_of("ana") == []
    scene()
  })
}

fn has_left(hours: Int) -> Bool { ask("owner", "PARTNERS").ends_with(" hours_left={hours}") }

test "the length is 720 until it's set, and then survives a kill or a power cut" {
  with_node(() => {
    expect ask("owner", "GRACE") == "OK grace_hours=720"
    set_grace(168)
    if each(true, false) { kill() } else { power_loss() }
    start([])
    expect ask("owner", "GRACE") == "OK grace_hours=168"
  })
}

test "a length that's malformed, out of range or from a partner changes nothing" {
  with_grace(2160, () => {
    for bad in ["167", "2161", "0", "week", "168 200", "-168", "+168", "168.0", "9".repeat(30)] {
      expect ask("owner", "GRACE {bad}") == "ERR syntax"
      expect ask("ana", "GRACE {bad}") == "ERR forbidden"
    }

    for request in ["GRACE", "GRACE 168"] { expect ask("ana", request) == "ERR forbidden" }
    expect ask("owner", "GRACE") == "OK grace_hours=2160"
  })
}

test "a week's grace period ends after 168 hours" {
  with_grace(168, () => {
    expect ask("owner", "END ana") == "OK" and ask("ana", "ACK") == "OK"
    expect ask("ana", "POLL").contains("swap=grace hours_left=168 ")

    pass_hours(168, polling: ["ana"])
    expect ask("ana", "POLL").contains("swap=grace hours_left=0 ")
    expect is_deposit_kept()

    pass_hours(1)
    expect ask("ana", "POLL").contains("swap=none")
    expect ask("ana", "FETCH {id_of("work")}") == "ERR missing"
    expect ask("owner", "SPACE") == "OK set_aside=1000 promised=0"
  })
}

test "two months' grace period goes on past 720 hours" {
  set_time_limit(120s)
  with_grace(1440, () => {
    expect ask("ana", "LEAVE") == "OK"
    expect has_left(1440)
    pass_hours(721, polling: ["ana"])
    expect has_left(719) and is_deposit_kept()
    pass_hours(720, polling: ["ana"])
    expect ask("owner", "PARTNERS") == "OK lines=0"
  })
}

test "an outage takes only a day of a short grace period" {
  with_grace(168, () => {
    expect ask("owner", "END ana") == "OK" and ask("owner", "TOLD ana") == "OK"
    pass_silent_hours(1000)
    expect has_left(143) and is_deposit_kept()
  })
}

test "a strike outlasts a short grace period's length" {
  with_grace(168, () => {
    expect upload("owner", "ADD", "mine") == "OK"
    _ = tasks_of("ana")
    expect ask("ana", "COLLECT {id_of("mine")}") == "OK 4\nmine"
    expect ask("ana", answer_to(tasks_of("ana")[0], "junk")) == "OK failed"
    for _ in 0..200 {
      do_tasks("ana", ["mine"])
      pass_hours(1)
    }

    expect ask("owner", "PARTNERS").ends_with("strikes=1 swap=active")
  })
}

// ## Changing the length during a notice

test "a grace period that's running isn't cut short or drawn out" {
  with_grace(200, () => {
    expect ask("ana", "LEAVE") == "OK"
    pass_hours(170)
    set_grace(each(168, 2160))
    power_loss()
    start([])

    // Saying it again doesn't start it again.
    for request in ["ACK", "LEAVE"] { expect ask("ana", request) == "OK" }
    for request in ["END ana", "TOLD ana"] { expect ask("owner", request) == "OK" }
    expect has_left(30)

    pass_hours(30)
    expect has_left(0) and is_deposit_kept()
    pass_hours(1)
    expect ask("owner", "PARTNERS") == "OK lines=0"
  })
}

test "a grace period gets the length that's set when it starts, after a pardon too" {
  with_grace(2160, () => {
    expect ask("owner", "END ana") == "OK"
    set_grace(168)
    expect ask("ana", "ACK") == "OK"
    set_grace(1440)
    expect has_left(168)

    for request in ["PARDON ana", "END ana", "TOLD ana"] { expect ask("owner", request) == "OK" }
    expect has_left(1440)
  })
}

test "when new lengths meet a LEAVE, each gets its own reply, and the grace period gets one" {
  with_grace(200, () => {
    _ = simulate(
      only: [],
      () => tasks.all(() => set_grace(168), () => set_grace(2160), () => ask("ana", "LEAVE")),
    )
    expect [168, 200, 2160].any(hours => has_left(hours))
    expect ask("owner", "GRACE") is "OK grace_hours=168" | "OK grace_hours=2160"
  })
}
