// How long a grace period lasts when my node calls another, which has a length of its own.
import server/scenarios { host }
import ./nodes {
  both_end_with, call, keep_off, mine, offer_to, standing_of, swap_with_ana, tell, with_my_node,
}
import ./scene { ask_at, pass_silent_hours }
import ./scripted { Dani, Manner, download_of, poll_with, with_dani }
import ./units { id_of }

with scenarios, Dani = Manner {}

fn with_lengths(my_hours: Int, her_hours: Int, scene: fn()) {
  with_my_node(() => {
    swap_with_ana()
    expect mine("GRACE {my_hours}") == "OK grace_hours={my_hours}"
    expect tell("ana", "GRACE {her_hours}") == "OK grace_hours={her_hours}"
    scene()
  })
}

// My node's own calls keep both counts going.
test "with the same length, both sides end together" {
  set_time_limit(120s)
  with_lengths(336, 336, () => {
    expect mine("END ana") == "OK"
    call("ana")
    expect both_end_with("hours_left=336", "hours_left=336")
    pass_silent_hours(337)
    expect both_end_with("OK lines=0", "OK lines=0")
  })
}

test "her shorter length doesn't shorten mine, whoever gave notice" {
  set_time_limit(120s)
  with_lengths(336, 168, () => {
    expect (if each(true, false) { mine("END ana") } else { tell("ana", "END rosa") }) == "OK"
    call("ana")
    expect both_end_with("hours_left=336", "hours_left=168")

    pass_silent_hours(169)
    call("ana")
    expect both_end_with("hours_left=167", "OK lines=0")
    expect mine("PARTNERS").contains("strikes=0") and mine("PIECES").ends_with("ana:lost")
    expect ask_at("rosa", "ana", "FETCH {id_of("her work")}\n") == "OK 8\nher work"
  })
}

test "her longer length draws mine out, whoever gave notice, and then we can start again" {
  set_time_limit(120s)
  with_lengths(168, 336, () => {
    expect (if each(true, false) { mine("END ana") } else { tell("ana", "END rosa") }) == "OK"
    call("ana")
    expect both_end_with("hours_left=336", "hours_left=336")

    pass_silent_hours(169)
    expect both_end_with("hours_left=167", "hours_left=167")
    expect has_her_piece()
    expect ask_at("ana", "rosa", "FETCH {id_of("my work")}\n") == "OK 7\nmy work"

    expect mine("PARDON ana") == "OK"
    expect mine("OFFER ana cordoba 80 100") == "OK declined ending"
    expect tell("ana", "PARDON rosa") == "OK"
    offer_to("ana")
  })
}

// ## Her hours, when they outlast mine

fn has_her_piece() -> Bool {
  ask_at("rosa", "ana", "FETCH {id_of("her work")}\n") == "OK 8\nher work"
}

test "a notice that she renews between two calls gets its whole grace period here" {
  set_time_limit(120s)
  with_lengths(168, 168, () => {
    expect tell("ana", "END rosa") == "OK"
    call("ana")
    pass_silent_hours(160)
    for member in ["rosa", "ana"] { expect tell(member, "GRACE 1440") == "OK grace_hours=1440" }
    expect ask_at("ana", "owner", "PARDON rosa\nEND rosa\n") == "OK\nOK"
    call("ana")
    expect both_end_with("hours_left=1440", "hours_left=1440")

    pass_silent_hours(1440)
    expect has_her_piece()
    pass_silent_hours(1)
    expect both_end_with("OK lines=0", "OK lines=0")
  })
}

test "my period takes her longer length in the call that starts it, and my setting stays" {
  with_lengths(168, 720, () => {
    expect mine("END ana") == "OK"
    call("ana")
    expect both_end_with("hours_left=720", "hours_left=720")

    host("ana").kill()
    host("rosa").kill()
    host("rosa").start()
    expect mine("PARTNERS").ends_with("hours_left=720")
    expect mine("GRACE") == "OK grace_hours=168"
  })
}

test "the hours that she last showed hold for a period that I start after a pardon" {
  with_lengths(168, 720, () => {
    expect tell("ana", "END rosa") == "OK"
    call("ana")
    host("ana").kill()
    expect mine("PARDON ana") == "OK"
    expect standing_of("ana").ends_with("swap=active")
    expect mine("END ana") == "OK" and mine("TOLD ana") == "OK"
    expect standing_of("ana").ends_with("reason=owner_asked swap=grace hours_left=720")
  })
}

test "her notice keeps its hours when I make it mine, and is sent again after her pardon" {
  set_time_limit(120s)
  with_lengths(336, 336, () => {
    expect tell("ana", "END rosa") == "OK"
    call("ana")
    pass_silent_hours(100)
    expect mine("END ana") == "OK"
    call("ana")
    expect standing_of("ana").ends_with("reason=owner_asked swap=grace hours_left=236")

    expect tell("ana", "PARDON rosa") == "OK"
    call("ana")
    expect both_end_with(
      "reason=owner_asked swap=grace hours_left=336",
      "reason=partner_asked swap=grace hours_left=336",
    )
  })
}

test "a node whose shorter period has run out gets no strike for knowing no swap" {
  set_time_limit(120s)
  with_lengths(720, 168, () => {
    expect mine("END ana") == "OK"
    call("ana")
    pass_silent_hours(200)
    expect mine("PARTNERS").ends_with("strikes=0 reason=owner_asked swap=grace hours_left=520")
    expect has_her_piece()
  })
}

test "a node that runs for six hours a day has its piece kept for all of its own hours" {
  set_time_limit(120s)
  with_lengths(720, 720, () => {
    expect tell("ana", "END rosa") == "OK"
    call("ana")
    for _ in 0..100 {
      pass_silent_hours(6)
      keep_off("ana", 18)
    }

    expect tell("ana", "PARTNERS").ends_with("hours_left=120")
    expect has_her_piece()
  })
}

// ## A node that shows any hours that it likes

const hers = id_of("her work")

test "a node can stretch my own notice to 2160 hours from its start, and no further" {
  set_time_limit(120s)
  with_dani(
    (words, _) => match words {
      ["POLL"] => poll_with(["collect {hers} 8"], swap: Dani.get().swap)
      ["COLLECT", _] => download_of("her work")
      else => none
    },
    () => {
      call("dani")
      expect mine("GRACE 168") == "OK grace_hours=168" and mine("END dani") == "OK"
      Dani.set(Manner { swap: "grace hours_left=2160" })
      call("dani")
      pass_silent_hours(2160)
      expect ask_at("rosa", "dani", "FETCH {hers}\n") == download_of("her work")
      pass_silent_hours(1)
      expect mine("PARTNERS") == "OK lines=0"
    },
  )
}

test "any number of hours is taken as 2160 at most, and a smaller one shortens nothing" {
  with_dani(
    (_, _) => none,
    () => {
      Dani.set(Manner { swap: "grace hours_left={each("2160", "2161", "9".repeat(30))}" })
      call("dani")
      expect standing_of("dani").ends_with("reason=partner_asked swap=grace hours_left=2160")

      for shown in ["grace hours_left=1", "grace", "ended", "notice", "none"] {
        Dani.set(Manner { swap: shown })
        call("dani")
        expect standing_of("dani").ends_with("hours_left=2160")
      }

      Dani.set(Manner { swap: "grace hours_left=-1" })
      expect mine("CALL dani") == "ERR call_failed"
    },
  )
}
