// Hours in which the node runs and nobody polls, on the whole node.
import server/scenarios { checkpoint, kill, start }
import ./scene {
  answer_to, ask, do_tasks, make_swaps, pass_hours, pass_silent_hours, tasks_of, upload, with_node,
}
import ./units { id_of }

with scenarios

const diary = id_of("diary")

// Ana deposits a piece, polls and gives notice, all in one hour.
fn with_ana_leaving(scene: fn()) {
  with_node(() => {
    make_swaps(["ana", "beto"])
    expect upload("ana", "DEPOSIT", "diary") == "OK"
    expect tasks_of("ana") == []
    expect ask("ana", "LEAVE") == "OK"
    scene()
  })
}

test "an outage takes only a day of a grace period, whatever the owner does" {
  with_ana_leaving(() => {
    restarts = each(false, true)
    for hour in 0..1000 {
      expect ask("owner", "REPORT").starts_with("OK")
      pass_silent_hours(1)
      if restarts and hour is 10 | 500 {
        kill()
        start([])
      }
    }

    expect ask("ana", "POLL").contains("swap=grace hours_left=695")
    expect ask("ana", "FETCH {diary}") == "OK 5\ndiary"
  })
}

test "another member's polls keep a grace period running" {
  with_ana_leaving(() => {
    for _ in 0..721 {
      expect ask("ana", "FETCH {diary}") == "OK 5\ndiary"
      expect tasks_of("beto") == []
      pass_silent_hours(1)
    }

    expect ask("ana", "FETCH {diary}") == "ERR missing"
  })
}

test "a check that was shown before an outage can be answered after it" {
  with_node(() => {
    make_swaps(["ana"])
    expect upload("owner", "ADD", "work") == "OK"
    do_tasks("ana", ["work"])
    expect upload("owner", "ADD", "more") == "OK"
    expect tasks_of("ana") == ["collect {id_of("more")} 4"]
    expect ask("ana", "COLLECT {id_of("more")}") == "OK 4\nmore"
    [task] = tasks_of("ana") else panic("one check is open")

    pass_silent_hours(100)
    expect ask("ana", answer_to(task, "more")) == "OK passed"
    expect ask("ana", "POLL").contains("strikes=0")
  })
}

test "an outage of a week doesn't put a partner who works office hours under notice" {
  with_node(() => {
    make_swaps(["ana"])
    for _ in 0..2 {
      for _ in 0..5 {
        pass_hours(8, polling: ["ana"])
        pass_hours(16)
      }

      pass_hours(48)
    }

    pass_silent_hours(168)
    expect ask("ana", "POLL").contains("swap=active")
  })
}

test "the log says when the hours stop, and when a poll starts them again" {
  with_ana_leaving(() => {
    since = checkpoint()
    pass_silent_hours(24)
    expect not since.was_logged("hours aren't being counted")
    pass_silent_hours(30)
    expect since.log_lines().count(line => line.contains("hours aren't being counted")) == 1
    expect not since.was_logged("hours are being counted again")

    restarted = checkpoint()
    start([])
    expect restarted.was_logged("hours aren't being counted")

    for name in ["dani", "dani", "ana"] { expect tasks_of(name) == [] }
    expect since.log_lines().count(line => line.contains("hours are being counted again")) == 1
    pass_silent_hours(1)
    expect ask("ana", "POLL").contains("hours_left=694")
  })
}
