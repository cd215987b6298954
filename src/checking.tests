// Spot checks on the owner's pieces, on the whole node.
import tasks
import server/scenarios { day, kill, main_host, power_loss, set_disk_fault, start, wait }
import ./scene {
  answer_to, ask, damage_piece_files, do_tasks, make_swaps, pass_hours, send, tasks_of, upload,
  with_node,
}
import ./units { id_of }

with scenarios

const work = id_of("work")

// Ana has passed a check on the owner's one piece, and the next has just opened.
fn with_open_check(scene: fn(Str)) {
  with_node(() => {
    make_swaps(["ana"])
    expect upload("owner", "ADD", "work") == "OK"
    do_tasks("ana", ["work"])
    pass_hours(47)
    expect tasks_of("ana") == []
    pass_hours(1)
    [task] = tasks_of("ana") else panic("one check is open")
    scene(task)
  })
}

fn verdict() -> Text {
  ask("owner", "PIECES").cut_last(':').1 else panic("there's a copy")
}

test "a check can be answered once, and only by the partner who was asked" {
  with_open_check(task => {
    expect ask("beto", answer_to(task, "work")) == "ERR missing"
    expect ask("ana", answer_to(task, "work")) == "OK passed"
    expect ask("ana", answer_to(task, "junk")) == "ERR no_check"
    expect verdict() == "passed"
  })
}

test "after a wrong answer, the partner has to collect the piece and pass a new check" {
  with_open_check(task => {
    expect ask("ana", answer_to(task, "junk")) == "OK failed"
    power_loss()
    start([])
    expect verdict() == "wrong"
    expect ask("ana", answer_to(task, "work")) == "ERR no_check"
    expect tasks_of("ana") == ["collect {work} 4"]
    expect ask("ana", "COLLECT {work}") == "OK 4\nwork"
    expect verdict() == "wrong"
    do_tasks("ana", ["work"])
    expect verdict() == "passed"
  })
}

test "a wrong answer is recorded at once, however many slow transfers are going" {
  with_open_check(task => {
    for connection in ["first", "second", "third"] {
      _ = send(connection, "HELLO secret-token-of-ana\nDEPOSIT {id_of("slow")} 4\ns")
    }

    expect ask("ana", answer_to(task, "junk")) == "OK failed"
    expect ask("ana", answer_to(task, "work")) == "ERR no_check"
    expect ask("owner", "REPORT") == "OK protected=0 weak=0 unprotected=1 wanted=0"
    expect ask("owner", "PARTNERS").contains("strikes=1")
  })
}

// The node saves that an answer doesn't match, and goes down before it can save a verdict.
fn interrupt_answer(request: Str) {
  set_disk_fault(:error_after(1))
  expect ask("ana", request) == "ERR down"
  power_loss()
  set_disk_fault(:ok)
  start([])
  expect verdict() == "doubted"
  expect ask("owner", "REPORT") == "OK protected=0 weak=0 unprotected=1 wanted=0"
}

test "a wrong answer that the node didn't get to judge can't be changed, and ends in a strike" {
  with_open_check(task => {
    interrupt_answer(answer_to(task, "junk"))
    expect ask("ana", answer_to(task, "work")) == "ERR no_check"
    if each(true, false) {
      expect ask("ana", answer_to(task, "junk")) == "OK failed"
    } else {
      pass_hours(72)
      expect verdict() == "missed"
    }

    expect ask("owner", "PARTNERS").contains("strikes=1")
  })
}

test "a right answer that was doubted because of the node's own copy costs the partner nothing" {
  with_open_check(task => {
    damage_piece_files()
    interrupt_answer(answer_to(task, "work"))
    if each(true, false) {
      expect ask("ana", answer_to(task, "work")) == "ERR wanted"
    } else {
      expect upload("owner", "ADD", "work") == "OK"
      expect ask("ana", answer_to(task, "work")) == "OK passed"
    }

    expect verdict() == "passed"
    expect ask("owner", "PARTNERS").contains("strikes=0")
  })
}

test "new terms clear neither a strike nor a failure" {
  with_open_check(task => {
    expect ask("ana", answer_to(task, "junk")) == "OK failed"
    expect ask("ana", "PROPOSE ana-town 9 1") == "OK accepted"
    expect ask("owner", "PARTNERS").contains("strikes=1") and verdict() == "wrong"
  })
}

test "a partner can't pass a check by collecting the piece again" {
  with_open_check(task => {
    expect ask("ana", "COLLECT {work}") == "OK 4\nwork"
    expect ask("ana", answer_to(task, "work")) == "ERR no_check"
    expect verdict() == "lost"
  })
}

test "a check fails after three days without an answer, and a new one can be answered at once" {
  with_open_check(_ => {
    kill()
    wait(day * 30)
    start([])
    pass_hours(71)
    expect verdict() == "lapsed"
    pass_hours(1)
    expect verdict() == "missed"
    expect ask("ana", answer_to(tasks_of("ana")[0], "work")) == "OK passed"
  })
}

test "of several guesses at once, only one is judged" {
  with_open_check(task => {
    replies = simulate(
      only: [],
      () => tasks.map(["work", "junk"], guess => ask("ana", answer_to(task, guess))),
    )
    expect (replies == ["OK passed", "ERR no_check"] and verdict() == "passed")
      or (replies == ["ERR no_check", "OK failed"] and verdict() == "wrong")
  })
}

test "checks on a large piece ask about different parts of it" {
  with_node(() => {
    make_swaps(["ana"])
    piece = List.filled_by(40_000, i => i.zero_pad(5)).join("")
    expect upload("owner", "ADD", piece) == "OK"
    do_tasks("ana", [piece])

    var offsets = Set<Text>()
    for _ in 0..12 {
      pass_hours(48)
      task = copy tasks_of("ana")[0]
      offsets.add(task.words().list()[3])
      expect ask("ana", answer_to(task, piece)) == "OK passed"
    }

    expect offsets.size > 1
  })
}

test "a piece is protected by three copies that passed, and no longer once one fails" {
  with_node(() => {
    make_swaps(["ana", "beto", "caro", "dani"])
    expect upload("owner", "ADD", "work") == "OK"
    _ = tasks_of("ana")
    expect ask("ana", "COLLECT {work}") == "OK 4\nwork"
    expect ask("owner", "REPORT") == "OK protected=0 weak=0 unprotected=1 wanted=0"

    for name in ["ana", "beto"] { do_tasks(name, ["work"]) }
    expect ask("owner", "REPORT") == "OK protected=0 weak=1 unprotected=0 wanted=0"
    do_tasks("caro", ["work"])
    expect ask("owner", "REPORT") == "OK protected=1 weak=0 unprotected=0 wanted=0"

    pass_hours(48)
    expect ask("beto", answer_to(tasks_of("beto")[0], "junk")) == "OK failed"
    expect ask("owner", "REPORT") == "OK protected=0 weak=1 unprotected=0 wanted=0"
    expect ask("owner", "PIECES")
      == "OK lines=1\n{work} 4 here weak copies=2 locations=2 ana:passed beto:wrong caro:passed"

    do_tasks("dani", ["work"])
    expect ask("owner", "REPORT") == "OK protected=1 weak=0 unprotected=0 wanted=0"
  })
}

test "three copies in one place away from home are weak" {
  with_node(() => {
    _ = ask("owner", "SPACE 100")
    expect upload("owner", "ADD", "work") == "OK"
    for (name, location) in [("ana", "salta"), ("beto", "salta"), ("caro", "rosario")] {
      expect ask(name, "PROPOSE {location} 2 1") == "OK accepted"
      do_tasks(name, ["work"])
    }

    expect ask("owner", "PIECES").contains("weak copies=3 locations=1")
    expect ask("owner", "REPORT") == "OK protected=0 weak=1 unprotected=0 wanted=0"
  })
}

test "a disk that's too full for deposits still records polls and wrong answers" {
  with_open_check(task => {
    main_host().edit_disk(disk => { disk.free_bytes = 0 })
    expect upload("ana", "DEPOSIT", "more") == "ERR full"
    pass_hours(1, polling: ["ana"])
    expect ask("ana", answer_to(task, "junk")) == "OK failed"
    expect verdict() == "wrong"
  })
}

test "a copy that failed doesn't lend its location to the others" {
  with_node(() => {
    _ = ask("owner", "SPACE 100")
    expect upload("owner", "ADD", "work") == "OK"
    for name in ["ana", "beto", "caro", "dani"] {
      expect ask(name, "PROPOSE {if name == "dani" { "jujuy" } else { "salta" }} 2 1")
        == "OK accepted"
      do_tasks(name, ["work"])
    }

    expect ask("owner", "REPORT") == "OK protected=1 weak=0 unprotected=0 wanted=0"
    expect ask("dani", "COLLECT {work}") == "OK 4\nwork"
    expect ask("owner", "REPORT") == "OK protected=0 weak=1 unprotected=0 wanted=0"
    expect ask("owner", "PIECES").contains("weak copies=3 locations=1")
  })
}

test "whatever fails, a copy stays uncounted once its partner was told that it failed" {
  with_open_check(task => {
    reply = simulate(() => ask("ana", answer_to(task, "junk")))
    expect reply != "OK passed"
    if reply == "OK failed" {
      expect ask("owner", "REPORT") == "OK protected=0 weak=0 unprotected=1 wanted=0"
    }
  })
}
