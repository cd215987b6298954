// Getting the owner's pieces back from partners, on the whole node.
import server/scenarios
import ./scene {
  Damage, answer_to, ask, damage_piece_files, do_tasks, make_swaps, pass_hours, spoil_piece_files,
  tasks_of, upload, with_node,
}
import ./units { id_of }

with scenarios

const work = id_of("work")

test "a partner isn't blamed for the node's own damaged copy, and can mend it" {
  with_node(() => {
    make_swaps(["ana", "beto"])
    expect upload("owner", "ADD", "work") == "OK"
    do_tasks("ana", ["work"])
    pass_hours(48)
    spoil_piece_files(each(Damage.all))
    expect ask("ana", answer_to(tasks_of("ana")[0], "work")) == "ERR wanted"
    expect ask("owner", "GET {work}") == "ERR wanted"
    expect ask("owner", "REPORT") == "OK protected=0 weak=1 unprotected=0 wanted=1"

    // The piece can't be checked or placed meanwhile, so its copy lapses, with no strike.
    pass_hours(100, polling: ["ana"])
    expect ask("ana", "POLL").ends_with("strikes=0 swap=active wanted=1 lines=0")
    expect tasks_of("beto") == []
    expect ask("owner", "REPORT") == "OK protected=0 weak=0 unprotected=1 wanted=1"

    expect ask("ana", "WANTED") == "OK lines=1\n{work}"
    expect upload("ana", "RETURN", "work") == "OK"
    expect ask("owner", "GET {work}") == "OK 4\nwork"
    pass_hours(1)
    expect ask("owner", "PARTNERS").count("strikes=0") == 2
    expect ask("owner", "REPORT") == "OK protected=0 weak=0 unprotected=1 wanted=0"
    do_tasks("ana", ["work"])
    expect ask("owner", "REPORT") == "OK protected=0 weak=1 unprotected=0 wanted=0"
  })
}

test "a check that the node couldn't judge gives the partner no second try" {
  with_node(() => {
    make_swaps(["ana"])
    expect upload("owner", "ADD", "work") == "OK"
    do_tasks("ana", ["work"])
    pass_hours(48)
    task = copy tasks_of("ana")[0]
    damage_piece_files()
    expect ask("ana", answer_to(task, "junk")) == "ERR wanted"

    damage_piece_files()  // This undoes the damage, like a fault that passes.
    expect ask("ana", answer_to(task, "work")) == "ERR wanted"
    expect upload("owner", "ADD", "work") == "OK"
    expect ask("ana", answer_to(task, "work")) == "ERR no_check"
  })
}

test "after a piece is mended, a partner is blamed only for a check that it was shown" {
  with_node(() => {
    make_swaps(["ana"])
    expect upload("owner", "ADD", "work") == "OK"
    do_tasks("ana", ["work"])
    pass_hours(each(48, 120))  // A check is open, or one was missed and has been replaced.
    damage_piece_files()
    expect ask("owner", "GET {work}") == "ERR wanted"
    pass_hours(1, polling: ["ana"])
    expect tasks_of("ana") == []
    expect upload("owner", "ADD", "work") == "OK"

    pass_hours(1)
    is_shown = each(true, false)
    if is_shown { expect tasks_of("ana").size == 1 }
    pass_hours(71)
    expect ask("owner", "PIECES").ends_with("ana:missed")
    expect ask("owner", "PARTNERS").contains(if is_shown { "strikes=1" } else { "strikes=0" })
  })
}

test "a damaged piece is never handed out" {
  with_node(() => {
    make_swaps(["ana"])
    expect upload("owner", "ADD", "work") == "OK"
    expect tasks_of("ana") == ["collect {work} 4"]
    damage_piece_files()
    expect ask("ana", "COLLECT {work}") == "ERR wanted"
    expect upload("owner", "ADD", "work") == "OK"
    expect tasks_of("ana") == ["collect {work} 4"]
    do_tasks("ana", ["work"])
  })
}

test "a new node can recall a piece, and takes back only the very bytes that it asked for" {
  with_node(() => {
    expect upload("ana", "RETURN", "work") == "ERR missing"
    expect ask("owner", "RECALL {work} 4") == "OK"
    expect ask("owner", "GET {work}") == "ERR wanted"
    expect ask("ana", "WANTED {work}") == "OK lines=0"
    expect ask("ana", "RETURN {work} 4", "junk") == "ERR mismatch"
    expect upload("ana", "RETURN", "work") == "OK"
    expect upload("beto", "RETURN", "work") == "ERR missing"

    expect ask("owner", "RECALL {work} 4") == "OK"
    expect ask("owner", "GET {work}") == "OK 4\nwork"
  })
}

test "a partner isn't told to delete a piece that the owner wants back" {
  with_node(() => {
    make_swaps(["ana"])
    expect upload("owner", "ADD", "work") == "OK"
    do_tasks("ana", ["work"])
    expect ask("owner", "FORGET {work}") == "OK"
    if each(true, false) {
      expect ask("owner", "RECALL {work} 4") == "OK"
    } else {
      expect upload("owner", "ADD", "work") == "OK"
      damage_piece_files()
      expect ask("owner", "GET {work}") == "ERR wanted"
    }

    expect ask("ana", "POLL").ends_with("wanted=1 lines=0")
    if each(true, false) {
      expect upload("ana", "RETURN", "work") == "OK"
      expect ask("owner", "GET {work}") == "OK 4\nwork"
      expect tasks_of("ana") == ["collect {work} 4"]
    } else {
      expect ask("owner", "FORGET {work}") == "OK"
      expect tasks_of("ana") == ["release {work}"]
    }
  })
}
