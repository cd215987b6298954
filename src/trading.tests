// Availability and offers, on the whole node.
import tasks
import server/scenarios { day, kill, move_clock, start, wait }
import ./scene { ask, pass_hours, with_node }

with scenarios

test "availability follows the hours in which a member polls" {
  with_node(() => {
    expect ask("beto", "POLL").contains("availability=50")
    pass_hours(42, polling: ["ana"])
    expect ask("ana", "POLL").contains("availability=62")
    expect ask("beto", "POLL").contains("availability=38")
  })
}

test "time in which the node is off counts against nobody" {
  with_node(() => {
    expect ask("ana", "POLL").contains("availability=50")
    kill()
    wait(day * 60)
    start([])
    move_clock(day * 60)
    expect ask("ana", "POLL").contains("availability=50")
  })
}

test "a location is new unless the owner or another partner is there" {
  with_node(() => {
    expect ask("owner", "SPACE 1000") == "OK set_aside=1000 promised=0"
    expect ask("ana", "PROPOSE rosario 100 100") == "OK counter 100 50"
    expect ask("ana", "PROPOSE cordoba 100 100") == "OK accepted"
    expect ask("ana", "PROPOSE cordoba 100 100") == "OK accepted"
    expect ask("beto", "PROPOSE cordoba 100 100") == "OK counter 100 50"
    expect ask("beto", "PROPOSE Cordoba 100 100") == "ERR syntax"
    expect ask("beto", "PROPOSE cordoba 100 50") == "OK accepted"
    expect ask("owner", "SPACE") == "OK set_aside=1000 promised=150"
  })
}

test "an offer is worth more from a member who has been there, and nothing from one who hasn't" {
  with_node(() => {
    _ = ask("owner", "SPACE 1000")
    _ = ask("beto", "POLL")
    pass_hours(110, polling: ["ana"])
    expect ask("ana", "PROPOSE salta 100 200") == "OK counter 100 164"
    expect ask("beto", "PROPOSE jujuy 100 1") == "OK declined unavailable"
  })
}

test "space that's promised can't be promised again or taken back" {
  with_node(() => {
    _ = ask("owner", "SPACE 100")
    expect ask("ana", "PROPOSE salta 70 70") == "OK accepted"
    expect ask("beto", "PROPOSE jujuy 70 70") == "OK counter 30 30"
    expect ask("owner", "SPACE 69") == "ERR promised"
    expect ask("owner", "SPACE 70") == "OK set_aside=70 promised=70"
    expect ask("beto", "PROPOSE jujuy 30 30") == "OK declined no_space"
    expect ask("ana", "PROPOSE salta 60 60") == "OK accepted"
    expect ask("beto", "PROPOSE jujuy 10 10") == "OK accepted"
  })
}

test "when several members want the same space at once, one of them gets it" {
  with_node(() => {
    _ = ask("owner", "SPACE 100")
    replies = simulate(
      only: [],
      () => tasks.map(["ana", "beto", "caro"], name => ask(name, "PROPOSE {name}-town 100 100")),
    )
    expect replies.sorted() == ["OK accepted", "OK declined no_space", "OK declined no_space"]
  })
}
