// Notices and grace periods, on the whole node.
import tasks
import server/scenarios { day, kill, move_clock, power_loss, start, wait }
import ./scene { ask, make_swaps, pass_hours, piece_files, upload, with_node }
import ./units { id_of }

with scenarios

fn with_deposit(scene: fn()) {
  with_node(() => {
    make_swaps(["ana"])
    expect upload("ana", "DEPOSIT", "work") == "OK"
    scene()
  })
}

fn is_kept() -> Bool { ask("ana", "FETCH {id_of("work")}") == "OK 4\nwork" }

test "pieces stay for the whole grace period, and then their space is freed" {
  with_deposit(() => {
    wait(50m, jumps: 1)
    expect ask("owner", "END ana") == "OK"
    expect ask("ana", "POLL").contains("reason=owner_asked swap=notice")
    expect ask("ana", "ACK") == "OK"
    expect ask("ana", "POLL").contains("swap=grace hours_left=720")

    pass_hours(720)
    expect ask("ana", "ACK") == "OK"
    expect ask("ana", "POLL").contains("swap=grace hours_left=0")
    expect is_kept()
    expect ask("owner", "SPACE") == "OK set_aside=100 promised=1"

    pass_hours(1)
    expect ask("ana", "FETCH {id_of("work")}") == "ERR missing"
    expect piece_files().is_empty()
    expect ask("owner", "SPACE") == "OK set_aside=100 promised=0"
  })
}

test "a notice that reached nobody starts no grace period, until the owner passes it on" {
  with_deposit(() => {
    expect ask("ana", "ACK") == "ERR no_notice"
    expect ask("owner", "TOLD ana") == "ERR no_notice"
    expect ask("owner", "END ana") == "OK"
    pass_hours(725)
    expect is_kept()
    expect ask("owner", "TOLD ana") == "OK"
    expect ask("owner", "PARTNERS") == """
      OK lines=1
      ana availability=0 location=ana-town gives=1 takes=1 deposited=4096 entrusted=0 reason=owner_asked swap=grace hours_left=720
      """
  })
}

test "neither the node's being off nor a wrong date uses up a grace period" {
  with_deposit(() => {
    expect ask("ana", "LEAVE") == "OK"
    power_loss()
    wait(day * 90)
    start([])
    move_clock(day * 3650)
    pass_hours(2)
    expect ask("ana", "POLL").contains("reason=partner_asked swap=grace hours_left=718")
    expect is_kept()
  })
}

test "a swap under notice takes no new pieces or terms, and its location is open again" {
  with_deposit(() => {
    expect ask("owner", "END beto") == "ERR no_swap"
    expect ask("owner", "END ana") == "OK"
    expect upload("ana", "DEPOSIT", "more") == "ERR ending"
    expect ask("ana", "PROPOSE ana-town 1 1") == "OK declined ending"
    expect ask("beto", "PROPOSE ana-town 1 1") == "OK accepted"
  })
}

test "after a pardon, a second notice gets a whole new grace period" {
  with_deposit(() => {
    expect ask("ana", "LEAVE") == "OK"
    pass_hours(5)
    expect ask("owner", "PARDON ana") == "OK"
    expect upload("ana", "DEPOSIT", "more") == "OK"
    expect ask("owner", "END ana") == "OK"
    expect ask("ana", "POLL").contains("swap=notice")
    expect ask("ana", "ACK") == "OK"
    expect ask("ana", "POLL").contains("hours_left=720")
  })
}

test "a pardon that meets an acknowledgment leaves no grace period running" {
  with_deposit(() => {
    expect ask("owner", "END ana") == "OK"
    _ = simulate(
      only: [],
      () => tasks.all(() => ask("ana", "ACK"), () => ask("owner", "PARDON ana")),
    )
    expect ask("ana", "POLL").contains("swap=active")
  })
}
