// An honest caller does what its polls ask, on generated timelines. These run on the State alone,
// so that they can have many pieces and hours.
import ./copies { Answer }
import ./protection
import ./replies
import ./state { State }
import ./swaps { Terms }
import ./units { PieceId }

// The node, and what Ana has of its pieces.
type World {
  state: State,
  hers: Set<PieceId> = Set(),
  spoiled: Set<PieceId> = Set(),  // those of hers for which she'd answer wrongly
  added: Size = 0,
}

fn World.new() -> World {
  var state = State()
  state.swaps.set_space(100)
  expect state.propose("ana", "cordoba", Terms { gives: 100, takes: 100 }, "home") is :accept
  World { state }
}

fn World.add(edit self, count: Size) {
  for number in @added..@added + count {
    @state.add_piece(number.zero_pad(64), 1, number.zero_pad(32))
  }

  @added += count
}

fn World.strikes(self) -> Size { @state.swaps.get("ana").strikes.size }

fn World.is_under_notice(self) -> Bool { @state.swaps.get("ana").notice is not none }

// Returns each task's piece, and whether it's to be collected.
fn World.poll(edit self) -> List<(PieceId, Bool)> {
  _ = @state.mark_seen("ana")
  @state.place_pieces("ana", "home")
  replies.tasks_for(@state, "ana").lines()[1..].map(line => {
    [kind, id, ..] = line.words().list() else panic("a task names a piece")
    (PieceId(id), kind == "collect")
  })
}

fn World.answer(edit self, id: PieceId, is_right: Bool) {
  answer = Answer { nonce: @state.pieces.copy_at(id, "ana").next_check.nonce, digest: id }
  @state.judge_answer("ana", id, answer, is_right, Moment.epoch())
}

// Ana takes her tasks in order, and polls again until one does nothing, or she'd need one download
// too many. Under notice she skips those that need one.
fn World.work(edit self, downloads: Size = Size.largest()) {
  var left = downloads
  loop {
    var has_advanced = false
    for (id, is_to_collect) in @poll() {
      if not is_to_collect and @hers.has(id) {
        @answer(id, is_right: not @spoiled.has(id))
      } else if @is_under_notice() {
        continue
      } else {
        left = Size.of(left - 1) else return
        @state.hand_out("ana", id)
        @hers.add(id)
        @spoiled.swap_remove(id)
      }

      has_advanced = true
    }

    if not has_advanced { return }
  }
}

fn World.pass_hour(edit self) {
  _ = @state.mark_seen("bystander")
  _ = @state.begin_next_hour()
  while not @state.expire_checks("ana") {}
}

// ## Under notice

// A poll has 100 tasks.
table Batch | size: Size {
  nothing   | 0
  one       | 1
  many      | 110
}

// A check has 72 hours, and the next is due 48 after a pass.
table Span | hours: Int {
  an_hour  | 1
  two_days | 48
  almost   | 71
  long     | 150
}

// How far Ana gets with the new pieces before the notice.
type Start = shown | cut_off | answered_wrong

// The owner adds pieces and gives notice, which then lifts.
data Spell { adds: Batch, start: Start, lasts: Span, is_pardon: Bool, away_after: Span? }

type Spells = List<Spell> where it.size <= 3

fn expect_no_blame(spells: [Spell]) {
  var world = World()
  world.add(3)
  world.work()
  for spell in spells {
    world.add(spell.adds.size)
    for (id, is_to_collect) in world.poll() {
      if not is_to_collect or spell.start is :shown { continue }
      world.state.hand_out("ana", id)
      if spell.start is :answered_wrong { world.answer(id, is_right: false) }
    }

    world.state.swaps.pardon("ana", world.state.hour)  // A wrong answer is rightly a strike.
    world.state.swaps.give_notice("ana", :unavailable)
    for _ in 0..spell.lasts.hours {
      world.pass_hour()
      world.work()
      expect world.strikes() == 0
      for id in world.hers {
        expect world.state.pieces.copy_at(id, "ana").verdict is :passed(_)
      }
    }

    if spell.is_pardon {
      world.state.swaps.pardon("ana", world.state.hour)
    } else {
      world.state.swaps.take_notice_back("ana", world.state.hour)
    }

    for _ in 0..(spell.away_after?.hours else 0) { world.pass_hour() }
    world.work()
    expect world.strikes() == 0 and world.hers.size == world.added
  }
}

test "notice never earns an honest caller a strike, or keeps a sound copy from passing" (
  spells: Spells,
) {
  set_time_limit(120s)
  expect_no_blame(spells)
}

test "a page of failed copies doesn't hide the checks on those that have yet to pass again" {
  expect_no_blame([
    Spell { adds: :many, start: :answered_wrong, lasts: :long, is_pardon: false, away_after: none },
  ])
}

// ## Getting lost pieces back

// Ana held 3,000 pieces, which had just passed, and has lost them all.
fn World.after_loss() -> World {
  var world = World()
  world.add(3000)
  world.work()
  world.hers.clear()
  world
}

test "a caller who collects 3,000 lost pieces at 10 an hour gets one strike" {
  set_time_limit(120s)
  var world = World.after_loss()
  for _ in 0..500 {
    world.work(downloads: 10)
    world.pass_hour()
  }

  expect world.strikes() == 1
  now = world.state.time_at(Moment.epoch())
  expect protection.summarize(world.state.pieces, world.state.swaps, now, "home").weak == 3000
}

test "a caller who stops after 500 of them gets notice" {
  set_time_limit(120s)
  var world = World.after_loss()
  for _ in 0..720 {
    world.work(downloads: min(10, 500 - world.hers.size))
    world.pass_hour()
  }

  expect world.state.review("ana") == :give_notice(:failed_checks)
}

// She polls in every hour, and can download this many pieces once in each period.
table Pace | pieces: Size | period: Int | is_enough: Bool {
  hourly   | 2            | 1           | true
  daily    | 34           | 24          | true
  barely   | 100          | 72          | true
  too_few  | 33           | 24          | false
}

// What she does in hour 200.
type Sequel = carries_on | stops | loses_one_again

data Accident {
  pace: Pace,
  sequel: Sequel,
  is_spoiled: Bool,    // The files are there, with other bytes.
  is_partial: Bool,    // One in seven is unharmed.
  is_staggered: Bool,  // They had passed in different hours.
}

fn World.lose(edit self, id: PieceId, is_spoiled: Bool) {
  if is_spoiled { @spoiled.add(id) } else { @hers.swap_remove(id) }
}

fn World.work_through(edit self, from: Int, until: Int, pace: Pace?) {
  for hour in from..until {
    @work(downloads: if pace is some(kept) and hour % kept.period == 0 { kept.pieces } else { 0 })
    @pass_hour()
  }
}

fn World.has_passed(self, id: PieceId) -> Bool {
  @state.pieces.copy_at(id, "ana").verdict is :passed(_)
}

test "each loss is one strike for a caller who keeps the pace, and more for one who doesn't" (
  accident: Accident,
) {
  set_time_limit(120s)
  var world = World()
  for _ in 0..7 {
    world.add(100)
    world.work()
    for _ in 0..(if accident.is_staggered { 6 } else { 0 }) { world.pass_hour() }
  }

  all = world.hers.keys()
  for i, id in all {
    if i % 7 > 0 or not accident.is_partial { world.lose(id, accident.is_spoiled) }
  }

  world.work_through(0, 200, accident.pace)
  if accident.sequel is :loses_one_again {
    id = all.first_where(each => world.has_passed(each)) else panic("some have passed since")
    world.lose(id, accident.is_spoiled)
  }

  world.work_through(200, 680, if accident.sequel is :stops { none } else { accident.pace })
  if accident.sequel is :stops or not accident.pace.is_enough {
    expect world.strikes() >= 3
  } else {
    expect world.strikes() == if accident.sequel is :carries_on { 1 } else { 2 }
    expect all.all(id => world.has_passed(id))
  }
}

test "a second lost disk gets its strike, even if it's found too soon after the first's" {
  set_time_limit(120s)
  var world = World.after_loss()
  world.work_through(0, 60, :hourly)
  world.hers.clear()
  world.work_through(60, 500, :hourly)
  expect world.strikes() == 2
}

test "a caller who keeps the pace still has to answer for the pieces that have passed since" {
  set_time_limit(120s)
  var world = World.after_loss()
  world.work_through(0, 200, :hourly)
  for number in 2000..2260 {
    _ = world.poll()
    world.state.hand_out("ana", number.zero_pad(64))
    if number % 2 == 1 { world.pass_hour() }
  }

  expect world.strikes() == 2
}
