// The owner's pardon.
import tasks
import server/scenarios
import ./nodes {
  call, lose_my_disk, mine, offer_to, standing_of, swap_with_ana, tell, with_my_node,
}
import ./scene { ask, pass_hours, pass_silent_hours, upload, with_deposit }

with scenarios

test "after a pardon, a second notice gets a whole new grace period" {
  with_deposit(() => {
    expect ask("ana", "LEAVE") == "OK"
    pass_hours(5)
    expect ask("owner", "PARDON ana") == "OK"
    expect upload("ana", "DEPOSIT", "more") == "OK"
    expect ask("owner", "END ana") == "OK"
    expect ask("ana", "POLL").contains("swap=notice")
    expect ask("ana", "ACK") == "OK"
    expect ask("ana", "POLL").contains("hours_left=720")
  })
}

test "a pardon that meets an acknowledgment leaves no grace period running" {
  with_deposit(() => {
    expect ask("owner", "END ana") == "OK"
    _ = simulate(
      only: [],
      () => tasks.all(() => ask("ana", "ACK"), () => ask("owner", "PARDON ana")),
    )
    expect ask("ana", "POLL").contains("swap=active")
  })
}

// ## A member who has been away for so long that its offers are declined

const offer = "OFFER ana cordoba 80 100"

fn lose_my_disk_and_stay_away() {
  swap_with_ana()
  lose_my_disk()
  pass_hours(600, at: "ana", polling: ["beto"])
  expect standing_of("rosa", at: "ana").contains("availability=0 ")
    and standing_of("rosa", at: "ana").ends_with("swap=notice")
}

test "after her pardon I'm a newcomer, whose offer is accepted and whose first week starts then" {
  set_time_limit(120s)
  with_my_node(() => {
    lose_my_disk_and_stay_away()
    expect mine("RESTORE ana") == "OK restored=1 failed=0"
    expect mine(offer) == "OK declined ending"
    expect tell("ana", "PARDON rosa") == "OK"
    expect standing_of("rosa", at: "ana").contains("availability=50 ")
      and standing_of("rosa", at: "ana").ends_with("strikes=0 swap=active")

    comes_back = each(true, false)
    if comes_back {
      offer_to("ana")
      call("ana")
      expect mine("PIECES").ends_with("ana:passed")
      expect tell("ana", "PIECES").ends_with("rosa:passed")
    } else {
      pass_hours(84, at: "ana", polling: ["beto"])
      expect standing_of("rosa", at: "ana").contains("availability=25 ")
      pass_hours(83, at: "ana", polling: ["beto"])
      expect standing_of("rosa", at: "ana").ends_with("swap=active")
      pass_hours(1, at: "ana", polling: ["beto"])
      expect standing_of("rosa", at: "ana").ends_with("reason=unavailable swap=notice")
    }
  })
}

test "she can pardon me after the swap has ended, and that waits for my offer" {
  set_time_limit(120s)
  with_my_node(() => {
    lose_my_disk_and_stay_away()
    expect tell("ana", "TOLD rosa") == "OK"
    pass_hours(721, at: "ana", polling: ["beto"])
    expect mine(offer) == "OK declined unavailable"
    expect tell("ana", "PARDON rosa") == "OK"
    for name in ["rosa", "nadie"] { expect tell("ana", "PARDON {name}") == "ERR no_swap" }

    pass_hours(200, at: "ana", polling: ["beto"])
    offer_to("ana")
    expect standing_of("rosa", at: "ana").contains("availability=50 ")
  })
}

test "a pardon leaves the availability of a member who has been there" {
  set_time_limit(120s)
  with_my_node(() => {
    swap_with_ana()
    pass_silent_hours(200)
    expect tell("ana", "PARDON rosa") == "ERR no_notice"
    expect tell("ana", "END rosa") == "OK" and tell("ana", "PARDON rosa") == "OK"
    expect standing_of("rosa", at: "ana").contains("availability=100 ")
  })
}
