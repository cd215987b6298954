// Availability and offers, on the whole node.
import server/scenarios { day, kill, move_clock, start, wait }
import ./scene { ask, pass_hours, with_node }

with scenarios

test "availability follows the hours in which a member polls" {
  with_node(() => {
    expect ask("beto", "POLL").contains("availability=50")
    pass_hours(42, polling: ["ana"])
    expect ask("ana", "POLL").contains("availability=62")
    expect ask("beto", "POLL").contains("availability=38")
  })
}

test "time in which the node is off counts against nobody" {
  with_node(() => {
    expect ask("ana", "POLL").contains("availability=50")
    kill()
    wait(day * 60)
    start([])
    move_clock(day * 60)
    expect ask("ana", "POLL").contains("availability=50")
  })
}
