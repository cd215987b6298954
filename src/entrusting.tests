// The owner's pieces and their copies, on the whole node.
import tasks
import server/scenarios { main_host, power_loss, start, wait, write_bytes }
import ./scene {
  answer_to, ask, make_swaps, pass_hours, piece_files, send, tasks_of, upload, with_node,
}
import ./units { id_of }

with scenarios

const work = id_of("work")

test "the owner's piece is kept until it's forgotten" {
  with_node(() => {
    for _ in 0..2 { expect upload("owner", "ADD", "work") == "OK" }
    power_loss()
    start([])
    expect ask("owner", "GET {work}") == "OK 4\nwork"
    expect ask("owner", "PIECES").starts_with("OK lines=1\n{work} 4")
    expect ask("owner", "PIECES {work}") == "OK lines=0"

    expect ask("owner", "FORGET {work}") == "OK"
    expect ask("owner", "GET {work}") == "ERR missing"
    expect piece_files().is_empty()
  })
}

test "whatever fails, a piece that the owner added is kept, and no stray file is left" {
  with_node(() => {
    expect upload("owner", "ADD", "work") == "OK"
    reply = simulate(() => {
      _ = upload("owner", "ADD", "work")
      upload("owner", "ADD", "new")
    })

    pass_hours(3)
    expect ask("owner", "GET {work}") == "OK 4\nwork"
    got = ask("owner", "GET {id_of("new")}")
    was_kept = got == "OK 3\nnew"
    expect was_kept or (got == "ERR missing" and reply != "OK")
    expect piece_files().size == (if was_kept { 2 } else { 1 })
  })
}

test "the owner and a partner who store the same bytes don't share them" {
  with_node(() => {
    make_swaps(["ana"])
    expect upload("owner", "ADD", "work") == "OK"
    expect ask("ana", "FETCH {work}") == "ERR missing"
    expect upload("ana", "DEPOSIT", "work") == "OK"
    expect ask("owner", "FORGET {work}") == "OK"
    expect ask("owner", "GET {work}") == "ERR missing"
    expect ask("ana", "FETCH {work}") == "OK 4\nwork"
  })
}

test "a partner can collect only what's entrusted to it" {
  with_node(() => {
    make_swaps(["ana", "beto"])
    expect upload("owner", "ADD", "work") == "OK"
    expect tasks_of("ana") == ["collect {work} 4"]
    expect tasks_of("dani") == []
    expect ask("ana", "COLLECT {work}") == "OK 4\nwork"
    for name in ["beto", "dani"] { expect ask(name, "COLLECT {work}") == "ERR missing" }
  })
}

test "a partner whose download was cut off collects again, with no strike" {
  with_node(() => {
    make_swaps(["ana"])
    large = "a".repeat(200_000)  // It's more than a connection buffers.
    expect upload("owner", "ADD", large) == "OK"
    _ = tasks_of("ana")
    _ = send("cut", "HELLO secret-token-of-ana\n")
    _ = write_bytes("cut", "COLLECT {id_of(large)}\n", 0s)
    wait(1s)
    power_loss()
    start([])

    [task] = tasks_of("ana") else panic("there's one piece")
    expect task.starts_with("check")
    expect ask("ana", "COLLECT {id_of(large)}") == "OK 200000\n{large}"
    expect ask("ana", answer_to(task, large)) == "OK passed"
    expect ask("ana", "POLL").contains("strikes=0")
  })
}

test "when four partners poll at once, a piece goes to three" {
  with_node(() => {
    members = ["ana", "beto", "caro", "dani"]
    make_swaps(members)
    expect upload("owner", "ADD", "work") == "OK"
    counts = simulate(only: [], () => tasks.map(members, name => tasks_of(name).size))
    expect counts.sorted() == [0, 1, 1, 1]
  })
}

test "a request doesn't wait for a poll from each of one member's connections" {
  with_node(() => {
    make_swaps(["ana"])
    flood = List.filled_by(30, i => "ana-{i}")
    for connection in flood { _ = send(connection, "HELLO secret-token-of-ana\n") }
    _ = send("owner", "HELLO secret-token-of-owner\n")

    // The node finds all of these waiting. A poll's `wanted=` shows whether it came first.
    main_host().pause(5s)
    for connection in flood { _ = write_bytes(connection, "POLL\n", 0s) }
    expect send("owner", "RECALL {work} 4\n") == "OK\n"
    replies = flood.map(connection => send(connection, ""))
    expect replies.all(reply => reply.starts_with("OK"))
    expect replies.count(reply => reply.contains("wanted=0")) <= 2
  })
}

test "a partner can't shrink its offer from under the owner's pieces" {
  with_node(() => {
    make_swaps(["ana"])
    expect ask("ana", "PROPOSE ana-town 2 1") == "OK accepted"
    for piece in ["work", "a".repeat(1 << 20)] { expect upload("owner", "ADD", piece) == "OK" }
    expect tasks_of("ana").size == 2
    expect ask("ana", "PROPOSE ana-town 1 1") == "OK declined in_use"
  })
}

test "a partner is told to release a forgotten piece until it confirms" {
  with_node(() => {
    make_swaps(["ana"])
    expect upload("owner", "ADD", "work") == "OK"
    _ = tasks_of("ana")
    expect ask("owner", "FORGET {work}") == "OK"
    for _ in 0..2 { expect tasks_of("ana") == ["release {work}"] }
    expect ask("ana", "RELEASED {work}") == "OK"
    expect tasks_of("ana") == []
  })
}

test "a piece that's entrusted again is no longer released" {
  with_node(() => {
    make_swaps(["ana"])
    expect upload("owner", "ADD", "work") == "OK"
    _ = tasks_of("ana")
    expect ask("owner", "FORGET {work}") == "OK"
    expect upload("owner", "ADD", "work") == "OK"
    expect tasks_of("ana") == ["collect {work} 4"]
  })
}

test "a swap that has ended leaves no copies behind" {
  with_node(() => {
    make_swaps(["ana"])
    for piece in ["work", "old"] { expect upload("owner", "ADD", piece) == "OK" }
    expect tasks_of("ana").size == 2
    expect ask("owner", "FORGET {id_of("old")}") == "OK"
    expect ask("ana", "LEAVE") == "OK"
    pass_hours(721)
    expect ask("ana", "POLL").ends_with("swap=none wanted=0 lines=0")
    expect ask("ana", "COLLECT {work}") == "ERR missing"
  })
}
