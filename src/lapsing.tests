// How passes age by the computer's clock, on the whole node.
import server/scenarios { day, hour, kill, move_clock, start, wait }
import ./scene {
  answer_to, ask, do_tasks, make_swaps, pass_hours, pass_silent_hours, tasks_of, upload, with_node,
}
import ./units { id_of }

with scenarios

const work = id_of("work")
const holders = ["ana", "beto", "caro"]
const is_protected = "OK protected=1 weak=0 unprotected=0 wanted=0"
const is_unprotected = "OK protected=0 weak=0 unprotected=1 wanted=0"

// Three partners have just passed a check on the owner's only piece.
fn with_three_passes(scene: fn()) {
  with_node(() => {
    make_swaps(holders)
    expect upload("owner", "ADD", "work") == "OK"
    for name in holders { do_tasks(name, ["work"]) }
    expect ask("owner", "REPORT") == is_protected
    scene()
  })
}

fn switch_off(time: Duration) {
  kill()
  wait(time, jumps: 1)
  start([])
}

// Polls, and returns the one task, which has to be a check.
fn only_check(name: Str) -> Text {
  tasks = tasks_of(name)
  expect tasks.size == 1 and tasks[0].starts_with("check {work}")
  tasks[0]
}

test "passes lapse while the node is off or out of reach, and cost their partners nothing" {
  with_three_passes(() => {
    if each(true, false) { switch_off(hour * 121) } else { pass_silent_hours(121) }
    expect ask("owner", "REPORT") == is_unprotected
    expect ask("owner", "PIECES")
      .ends_with("unprotected copies=0 locations=0 ana:lapsed beto:lapsed caro:lapsed")

    make_swaps(["dani"])
    expect tasks_of("dani") == []
    for name in holders {
      expect ask(name, answer_to(only_check(name), "work")) == "OK passed"
    }

    expect ask("owner", "REPORT") == is_protected
    expect ask("owner", "PARTNERS").count("strikes=0") == 4
  })
}

test "a node that never runs for a whole hour still asks for checks" {
  with_three_passes(() => {
    switch_off(hour * 47)
    expect ask("ana", "POLL").ends_with("lines=0")
    switch_off(hour * 2)
    _ = only_check("ana")
    expect ask("owner", "REPORT") == is_protected
  })
}

test "a clock that's set forward opens a check, and takes nothing from its partner" {
  with_three_passes(() => {
    expect ask("ana", "LEAVE") == "OK"
    move_clock(day * 365)
    reply = ask("ana", "POLL")
    expect reply.contains("strikes=0") and reply.contains("hours_left=720")
    expect reply.contains("lines=1\ncheck {work}")
  })
}

test "if the clock is set back, a check opens after 48 counted hours" {
  with_three_passes(() => {
    expect ask("ana", "LEAVE") == "OK"
    move_clock(day * -365)
    for _ in 0..48 {
      expect tasks_of("ana") == []
      pass_hours(1)
    }

    _ = only_check("ana")
  })
}

test "a check that the clock opened stays open for 72 counted hours, wherever the clock goes" {
  with_three_passes(() => {
    pass_hours(each(0, 47))
    move_clock(day * 365)
    task = only_check("ana")
    move_clock(day * each(-730, -365, 365))
    switch_off(1m)
    pass_hours(71)
    expect only_check("ana") == task
    expect ask("ana", "POLL").contains("strikes=0")

    if each(true, false) {
      expect ask("ana", answer_to(task, "work")) == "OK passed"
    } else {
      pass_hours(1)
      expect ask("owner", "PIECES").contains("ana:missed")
      expect ask("ana", "POLL").contains("strikes=1")
    }
  })
}

// ## Generated timelines

table Span         | hours: Int {
  an_hour          | 1
  under_two_days   | 47
  under_three_days | 71
  five_days        | 120
}

type Event =
  | off(Span)
  | run(Span, is_reachable: Bool)
  | set_clock(Span, is_forward: Bool)
  | poll(answers: Bool)

// Ana's one copy. `hour` is the counted hours, and `clock` is the computer's, in hours.
data Timeline {
  hour: Int = 0,
  clock: Int = 0,
  last_poll: Int = 0,
  passed: (Int, Int)? = (0, 0),  // the hour and the clock, unless a check was missed since
  opens: Int = 48,
}

// By whichever is further along.
fn Timeline.age(self) -> Int? {
  (at_hour, at_clock) = try @passed
  max(@hour - at_hour, @clock - at_clock)
}

fn Timeline.run(edit self, hours: Int, is_reachable: Bool) {
  for done in 0..hours {
    if is_reachable and done % 24 == 0 { @last_poll = @hour }
    if @hour - @last_poll <= 24 { @hour += 1 }
    @clock += 1
    if @hour == @opens + 72 {
      @passed = none
      @opens = @hour
    }
  }
}

fn play(edit model: Timeline, event: Event) {
  match event {
    :off(span) => {
      switch_off(hour * span.hours)
      model.clock += span.hours
    }
    :run(span, is_reachable) => {
      if is_reachable { pass_hours(span.hours) } else { pass_silent_hours(span.hours) }
      model.run(span.hours, is_reachable)
    }
    :set_clock(span, is_forward) => {
      hours = if is_forward { span.hours } else { -span.hours }
      move_clock(hour * hours)
      model.clock += hours
    }
    :poll(answers) => {
      model.last_poll = model.hour
      if model.age() is some(age) and age >= 48 { model.opens = min(model.opens, model.hour) }
      if model.hour < model.opens {
        expect tasks_of("ana") == []
        return
      }

      task = only_check("ana")
      if not answers { return }
      expect ask("ana", answer_to(task, "work")) == "OK passed"
      model.passed = (model.hour, model.clock)
      model.opens = model.hour + 48
    }
  }
}

type Events = List<Event> where it.size <= 10

test "on any timeline, a pass counts and a check is asked for just when it should" (
  events: Events,
) {
  with_node(() => {
    make_swaps(["ana"])
    expect upload("owner", "ADD", "work") == "OK"
    do_tasks("ana", ["work"])

    var model = Timeline {}
    for event in events + [:poll(true)] {
      play(edit model, event)
      expect ask("owner", "PIECES").ends_with(match model.age() {
        none => "here unprotected copies=0 locations=0 ana:missed"
        some(age) if age >= 120 => "here unprotected copies=0 locations=0 ana:lapsed"
        some(_) => "here weak copies=1 locations=1 ana:passed"
      })
    }
  })
}
