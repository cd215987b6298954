// How passes age by the computer's clock, on the whole node.
import server/scenarios { day, hour, kill, move_clock, start, wait }
import ./scene {
  answer_to, ask, do_tasks, make_swaps, pass_hours, pass_silent_hours, tasks_of, upload, with_node,
}
import ./units { id_of }

with scenarios

const work = id_of("work")
const holders = ["ana", "beto", "caro"]
const is_protected = "OK protected=1 weak=0 unprotected=0 wanted=0"
const is_unprotected = "OK protected=0 weak=0 unprotected=1 wanted=0"

// Three partners have just passed a check on the owner's only piece.
fn with_three_passes(scene: fn()) {
  with_node(() => {
    make_swaps(holders)
    expect upload("owner", "ADD", "work") == "OK"
    for name in holders { do_tasks(name, ["work"]) }
    expect ask("owner", "REPORT") == is_protected
    scene()
  })
}

fn switch_off(time: Duration) {
  kill()
  wait(time, jumps: 1)
  start([])
}

// Polls, and returns the one task, which has to be a check.
fn only_check(name: Str) -> Text {
  tasks = tasks_of(name)
  expect tasks.size == 1 and tasks[0].starts_with("check {work}")
  tasks[0]
}

test "passes lapse while the node is off or out of reach, and cost their partners nothing" {
  with_three_passes(() => {
    if each(true, false) { switch_off(hour * 121) } else { pass_silent_hours(121) }
    expect ask("owner", "REPORT") == is_unprotected
    expect ask("owner", "PIECES")
      .ends_with("unprotected copies=0 locations=0 ana:lapsed beto:lapsed caro:lapsed")

    make_swaps(["dani"])
    expect tasks_of("dani") == []
    for name in holders {
      expect ask(name, answer_to(only_check(name), "work")) == "OK passed"
    }

    expect ask("owner", "REPORT") == is_protected
    expect ask("owner", "PARTNERS").count("strikes=0") == 4
  })
}

test "a node that never runs for a whole hour still asks for checks" {
  with_three_passes(() => {
    switch_off(hour * 47)
    expect ask("ana", "POLL").ends_with("lines=0")
    switch_off(hour * 2)
    _ = only_check("ana")
    expect ask("owner", "REPORT") == is_protected
  })
}

test "a clock that's set forward opens a check, and takes nothing from its partner" {
  with_three_passes(() => {
    expect ask("ana", "LEAVE") == "OK"
    move_clock(day * 365)
    reply = ask("ana", "POLL")
    expect reply.contains("strikes=0") and reply.contains("hours_left=720")
    expect reply.contains("lines=1\ncheck {work}")
  })
}

test "if the clock is set back, a check opens after 48 counted hours" {
  with_three_passes(() => {
    expect ask("ana", "LEAVE") == "OK"
    move_clock(day * -365)
    for _ in 0..48 {
      expect tasks_of("ana") == []
      pass_hours(1)
    }

    _ = only_check("ana")
  })
}

test "a check that the clock opened stays open for 72 counted hours, wherever the clock goes" {
  with_three_passes(() => {
    pass_hours(each(0, 47))
    move_clock(day * 365)
    task = only_check("ana")
    move_clock(day * each(-730, -365, 365))
    switch_off(1m)
    pass_hours(71)
    expect only_check("ana") == task
    expect ask("ana", "POLL").contains("strikes=0")

    if each(true, false) {
      expect ask("ana", answer_to(task, "work")) == "OK passed"
    } else {
      pass_hours(1)
      expect ask("owner", "PIECES").contains("ana:missed")
      expect ask("ana", "POLL").contains("strikes=1")
    }
  })
}
