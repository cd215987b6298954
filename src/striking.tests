// What earns a strike, and what three of them lead to, on whole nodes.
import server/scenarios { host }
import ./nodes {
  add, call, field_of, mine, offer_to, standing_of, start_peer, swap_with_ana, tell, with_my_node,
}
import ./scene {
  answer_to, ask, ask_at, do_tasks, is_deposit_kept, pass_hours, pass_silent_hours, tasks_of,
  upload, with_deposit, with_node,
}
import ./scripted { Dani, Manner, with_dani }
import ./units { id_of }

with scenarios, Dani = Manner {}

test "a partner who keeps losing pieces gets notice, but not for one accident" {
  with_deposit(() => {
    pieces = ["one", "two", "three"]
    for piece in pieces { expect upload("owner", "ADD", piece) == "OK" }
    do_tasks("ana", pieces)

    for round in 1..=3 {
      for piece in pieces {
        expect ask("ana", "COLLECT {id_of(piece)}").starts_with("OK")
      }

      do_tasks("ana", pieces)
      pass_hours(1)
      expect ask("owner", "PARTNERS").contains("strikes={round}")
      expect ask("owner", "PARTNERS")
        .contains(if round < 3 { "swap=active" } else { "failed_checks swap=notice" })
      for _ in 0..120 {
        do_tasks("ana", pieces)
        pass_hours(1)
      }
    }

    expect is_deposit_kept()
    expect ask("owner", "PARDON ana") == "OK"
    pass_hours(1)
    expect ask("owner", "PARTNERS").contains("strikes=0 swap=active")
  })
}

// Ana loses the owner's piece, collects it again, and then stays away for these hours.
fn lose_piece_and_leave(hours: Int) {
  expect ask("ana", "COLLECT {id_of("mine")}") == "OK 4\nmine"
  do_tasks("ana", ["mine"])
  pass_hours(hours)
}

test "coming back from an absence clears no strikes" {
  with_deposit(() => {
    expect upload("owner", "ADD", "mine") == "OK"
    do_tasks("ana", ["mine"])
    lose_piece_and_leave(120)
    lose_piece_and_leave(48)
    expect ask("owner", "PARTNERS").contains("strikes=2 reason=unavailable swap=notice")
    for _ in 0..72 {
      do_tasks("ana", ["mine"])
      pass_hours(1)
    }

    expect ask("owner", "PARTNERS").contains("strikes=2 swap=active")
    lose_piece_and_leave(1)
    expect ask("owner", "PARTNERS").contains("strikes=3 reason=failed_checks swap=notice")
  })
}

test "a third strike turns a notice for absence into one that stays" {
  with_deposit(() => {
    expect upload("owner", "ADD", "mine") == "OK"
    do_tasks("ana", ["mine"])
    for _ in 0..2 { lose_piece_and_leave(120) }
    expect ask("ana", "ACK") == "OK"
    lose_piece_and_leave(1)
    expect ask("owner", "PARTNERS")
      .contains("strikes=3 reason=failed_checks swap=grace hours_left=719")
  })
}

test "a wrong answer is a strike, and a holiday isn't" {
  with_deposit(() => {
    expect upload("owner", "ADD", "mine") == "OK"
    do_tasks("ana", ["mine"])
    pass_hours(125)
    expect ask("owner", "PIECES").ends_with("ana:missed")
      and ask("owner", "PARTNERS").contains("strikes=0")
    expect ask("ana", answer_to(tasks_of("ana")[0], "junk")) == "OK failed"
    expect ask("owner", "PARTNERS").contains("strikes=1")
  })
}

test "a partner who polls but never collects gets notice, however it times its polls" {
  with_deposit(() => {
    expect upload("owner", "ADD", "mine") == "OK"
    _ = tasks_of("ana")
    for _ in 0..5 {
      pass_hours(48)
      pass_hours(24, polling: ["ana"])
    }

    expect ask("owner", "PARTNERS").contains("reason=failed_checks swap=notice")
  })
}

// ## Under notice

test "under notice, a copy that was taken is still checked, and missing that is a strike" {
  with_node(() => {
    expect ask("owner", "SPACE 1000").starts_with("OK")
    expect ask("ana", "PROPOSE cordoba 100 100") == "OK accepted"
    expect upload("owner", "ADD", "mine") == "OK"
    do_tasks("ana", ["mine"])
    expect ask("owner", "END ana") == "OK"

    pass_hours(119, polling: ["ana"])
    expect ask("owner", "PARTNERS").ends_with("strikes=0 reason=owner_asked swap=notice")
    pass_hours(1, polling: ["ana"])
    expect ask("owner", "PARTNERS").contains("strikes=1")
    expect ask("owner", "PIECES").ends_with("ana:missed")
  })
}

test "a piece that her notice kept me from sending isn't held against her" {
  with_my_node(() => {
    swap_with_ana()
    add("rosa", "more")
    host("ana").set_disk_fault(:full)
    call("ana")
    host("ana").set_disk_fault(:ok)
    expect tell("ana", "END rosa") == "OK"
    call("ana")
    pass_hours(73, at: "rosa")
    expect mine("PIECES").contains("ana:missed")
    expect mine("PARTNERS").contains("strikes=0")
  })
}

test "coming back to her notice, I get no strike for the pieces that I have yet to collect" {
  set_time_limit(120s)
  with_my_node(() => {
    start_peer("ana")
    offer_to("ana")
    host("rosa").kill()
    for piece in ["one", "two"] { add("ana", piece) }

    // To her node, this is a call that was cut off in its first download.
    expect ask_at("ana", "rosa", "POLL\nCOLLECT {id_of("one")}\n").ends_with("OK 3\none")
    pass_hours(470, at: "ana")
    expect tell("ana", "PARTNERS").ends_with("strikes=1 reason=unavailable swap=notice")

    host("rosa").start()
    pass_silent_hours(250)
    expect tell("ana", "PARTNERS").ends_with("strikes=1 swap=active")
    expect mine("PARTNERS").ends_with("swap=active")
    expect tell("ana", "PIECES").count("rosa:passed") == 2
  })
}

test "a piece that she adds just before my notice earns me no strike" {
  set_time_limit(120s)
  with_my_node(() => {
    start_peer("ana")
    offer_to("ana")
    add("ana", "her work")
    expect mine("END ana") == "OK"
    call("ana")
    pass_silent_hours(400)
    expect tell("ana", "PARTNERS").contains("strikes=0")
  })
}

// ## A called node that refuses

test "a refused deposit is missed after 72 hours, and is a strike unless it was for quota" {
  (refusal, strikes) = each(("quota", 0), ("full", 1), ("busy", 1), ("unheard-of", 1))
  with_dani(
    (words, _) => if words is ["DEPOSIT", ..] { "ERR {refusal}\n" } else { none },
    () => {
      add("rosa", "my work")
      call("dani")
      pass_silent_hours(71)
      expect mine("PIECES").ends_with("dani:unchecked")
        and standing_of("dani").contains("strikes=0")
      pass_silent_hours(1)
      expect mine("PIECES").ends_with("dani:missed")
      expect standing_of("dani").contains("strikes={strikes}")
    },
  )
}

// ## Generated timelines

table Mood      | manner: Manner {
  willing       | Manner {}
  over_quota    | Manner { deposit: "ERR quota" }
  full          | Manner { deposit: "ERR full" }
  knows_no_swap | Manner { swap: "none" }
  away          | Manner { is_away: true }
}

// A check has 72 hours, and has to be shown in the first 48.
table Span | hours: Int {
  an_hour  | 1
  two_days | 49
  almost   | 71
  over     | 73
}

// It begins with a new piece, perhaps a new offer, and a call.
data Phase { mood: Mood, span: Span, offers: Bool = false }

type Phases = List<Phase> where it.size <= 4

// Dani's node passes every check on a piece that it has taken.
fn with_moody_dani(scene: fn()) {
  with_dani((words, _) => {
    ["PROVE", id, nonce, ..] = words else return none
    number = try [0, 1, 2, 3].first_where(each => id_of("{each}") == id)
    "OK {id_of("{nonce}{number}")}\n"
  }, scene)
}

fn expect_fair_strikes(phases: [Phase]) {
  var hours_at_fault: Int? = none  // since it began to refuse for a reason of its own
  var has_paid_for_no_swap = false
  for number, phase in phases {
    if not standing_of("dani").ends_with("swap=active") { return }
    if phase.offers {
      Dani.set(Mood.willing.manner)
      expect mine("OFFER dani mendoza 1 1") == "OK accepted"
      has_paid_for_no_swap = false
    }

    hours_at_fault = match phase.mood {
      :full => hours_at_fault else 0
      :away => hours_at_fault
      :willing | :over_quota | :knows_no_swap => none
    }

    var strikes = field_of("dani", "strikes")
    Dani.set(phase.mood.manner)
    add("rosa", "{number}")
    _ = mine("CALL dani")
    if field_of("dani", "strikes") > strikes {
      expect phase.mood is :knows_no_swap and not has_paid_for_no_swap
      has_paid_for_no_swap = true
    }

    for _ in 0..phase.span.hours {
      strikes = field_of("dani", "strikes")
      pass_hours(1, at: "rosa")
      hours_at_fault = hours_at_fault.map(hours => hours + 1)
      if field_of("dani", "strikes") > strikes {
        expect hours_at_fault is some(hours) and hours >= 24
      }
    }

    // Under a notice for absence, it isn't sent anything that it could refuse.
    if phase.mood is :full and phase.span.hours >= 72 {
      expect field_of("dani", "strikes") > 0 or standing_of("dani").contains("unavailable")
    }
  }
}

test "on any timeline, a strike is for a day of its own refusals, or is its one for swap=none" (
  phases: Phases,
) {
  set_time_limit(120s)
  with_moody_dani(() => expect_fair_strikes(phases))
}

test "time that went by for lack of quota or of a swap is never held against it later" {
  set_time_limit(120s)
  with_moody_dani(() => expect_fair_strikes([
    Phase { mood: :full, span: :an_hour },
    Phase { mood: each(Mood.over_quota, Mood.knows_no_swap), span: :almost },
    Phase { mood: each(Mood.all), span: :over, offers: true },
  ]))
}

test "a node that forgets the swap twice gets a second strike only if I offered in between" {
  set_time_limit(120s)
  offers = each(false, true)
  with_moody_dani(() => {
    expect_fair_strikes([
      Phase { mood: :willing, span: :an_hour },
      Phase { mood: :knows_no_swap, span: :over },
      Phase { mood: :willing, span: :over, offers },
      Phase { mood: :knows_no_swap, span: :an_hour },
    ])

    expect field_of("dani", "strikes") == if offers { 2 } else { 1 }
  })
}
