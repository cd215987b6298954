// The pieces that partners deposit, on the whole node.
import tasks
import server/scenarios { close, main_host, power_loss, set_disk_fault, start, wait, write_bytes }
import ./scene {
  Damage, ask, make_swaps, pass_hours, piece_files, send, spoil_piece_files, tasks_of, upload,
  with_node,
}
import ./units { id_of }

with scenarios

test "a deposit survives a power cut, and only its partner can fetch it" {
  with_node(() => {
    make_swaps(["ana", "beto"])
    expect upload("ana", "DEPOSIT", "two\nlines") == "OK"
    power_loss()
    start([])
    expect ask("ana", "FETCH {id_of("two\nlines")}") == "OK 9\ntwo\nlines"
    expect ask("beto", "FETCH {id_of("two\nlines")}") == "ERR missing"
  })
}

// All that Beto can learn by asking about a piece that he doesn't have. It leaves nothing changed.
fn probe(piece: Str) -> List<Text> {
  (id, nonce) = (id_of(piece), "7".repeat(32))
  questions = [
    "POLL",
    "LIST",
    "LIST {"0".repeat(64)}",
    "LIST {id}",
    "WANTED",
    "FETCH {id}",
    "WITHDRAW {id}",
    "PROVE {id} {nonce} 0 1",
    "PROVE {id} {nonce} 999 1",
    "COLLECT {id}",
    "RELEASED {id}",
    "ANSWER {id} {nonce} {id}",
    "PROPOSE beto-town 1 1",
    "PROPOSE beto-town 999 999",
  ]

  var replies = questions.map(question => ask("beto", question))
  replies.push(upload("beto", "RETURN", piece))
  replies.push(upload("beto", "DEPOSIT", piece))
  replies.append(["POLL", "LIST", "WITHDRAW {id}"].map(question => ask("beto", question)))
  replies
}

test "no reply tells a partner what another has deposited" {
  with_node(() => {
    make_swaps(["ana", "beto", "caro"])
    expect upload("beto", "DEPOSIT", each("small", "full".repeat(1 << 18))) == "OK"
    before = probe("diary")

    // Their names come before and after his, in the order of the table.
    for name in ["ana", "caro"] { expect upload(name, "DEPOSIT", "diary") == "OK" }
    expect probe("diary") == before
    for name in ["ana", "caro"] { expect ask(name, "FETCH {id_of("diary")}") == "OK 5\ndiary" }
    expect ask("owner", "GET {id_of("diary")}") == "ERR missing"
  })
}

test "the bytes of a refused deposit aren't run as commands" {
  with_node(() => {
    _ = send("ana", "HELLO secret-token-of-ana\n")
    expect send("ana", "DEPOSIT {id_of("POLL\n")} 5\nPOLL\n") == "ERR no_swap\n"
    expect send("ana", "DEPOSIT {id_of("other")} 5\nPOLL\n") == "ERR mismatch\n"
    expect ask("owner", "DEPOSIT {id_of("SPACE\n")} 6", "SPACE\n") == "ERR forbidden"
    expect piece_files().is_empty()
  })
}

test "a partner can fill its space exactly, and repeat a deposit when it's full" {
  with_node(() => {
    make_swaps(["ana"])
    expect upload("ana", "DEPOSIT", "a".repeat((1 << 20) - 4096)) == "OK"
    expect upload("ana", "DEPOSIT", "b".repeat(4097)) == "ERR quota"
    expect upload("ana", "DEPOSIT", "b") == "OK"
    expect upload("ana", "DEPOSIT", "c") == "ERR quota"
    expect upload("ana", "DEPOSIT", "b") == "OK"
    expect piece_files().size == 2

    expect ask("ana", "PROPOSE ana-town 2 2") == "OK accepted"
    expect upload("ana", "DEPOSIT", "c") == "OK"
    expect ask("ana", "PROPOSE ana-town 2 1") == "OK declined in_use"
  })
}

test "when two deposits want the last of the space at once, one of them gets it" {
  with_node(() => {
    make_swaps(["ana"])
    expect upload("ana", "DEPOSIT", "a".repeat((1 << 20) - 4096)) == "OK"
    replies =
      simulate(only: [], () => tasks.map(["b", "c"], piece => upload("ana", "DEPOSIT", piece)))
    expect replies.sorted() == ["ERR quota", "OK"]
    wait(1m)
    expect piece_files().size == 2
  })
}

test "a damaged piece is never sent, and a new deposit mends it" {
  with_node(() => {
    make_swaps(["ana"])
    expect upload("ana", "DEPOSIT", "work") == "OK"
    spoil_piece_files(each(Damage.all))
    expect ask("ana", "FETCH {id_of("work")}") == "ERR damaged"
    expect upload("ana", "DEPOSIT", "work") == "OK"
    expect ask("ana", "FETCH {id_of("work")}") == "OK 4\nwork"
    expect piece_files().size == 1
  })
}

test "a deposit that's cut off, or finds the disk full, leaves nothing" {
  with_node(() => {
    make_swaps(["ana"])
    _ = send("ana", "HELLO secret-token-of-ana\nDEPOSIT {id_of("work")} 4\nwo")
    close("ana")
    set_disk_fault(:full)
    expect upload("ana", "DEPOSIT", "work") == "ERR full"
    set_disk_fault(:ok)
    pass_hours(3)
    expect ask("ana", "FETCH {id_of("work")}") == "ERR missing"
    expect piece_files().is_empty()
  })
}

test "however one member stalls its transfers, the others' go through" {
  with_node(() => {
    make_swaps(["ana", "beto"])

    // It's more than a connection buffers for a client that won't read.
    large = "a".repeat(200_000)
    id = id_of(large)
    expect upload("owner", "ADD", large) == "OK"
    expect upload("beto", "DEPOSIT", large) == "OK"
    for name in ["ana", "beto"] { expect tasks_of(name) == ["collect {id} 200000"] }

    (staller, request) = each(
      ("beto", "DEPOSIT {id} 200000\na"),
      ("dani", "DEPOSIT {id} 200000\na"),
      ("beto", "RETURN {id} 200000\na"),
      ("beto", "FETCH {id}\n"),
      ("beto", "COLLECT {id}\n"),
      ("owner", "ADD {id} 200000\na"),
      ("owner", "GET {id}\n"),
    )
    for i in 0..9 {
      _ = send("stalled-{i}", "HELLO secret-token-of-{staller}\n")
      _ = write_bytes("stalled-{i}", request, 0s)
    }

    expect upload("ana", "DEPOSIT", "work") == "OK"
    expect ask("ana", "FETCH {id_of("work")}") == "OK 4\nwork"
    expect ask("ana", "COLLECT {id}") == "OK 200000\n{large}"
    if staller != "owner" { expect upload("owner", "ADD", "mine") == "OK" }
  })
}

test "whatever fails, a confirmed deposit is kept, and no stray file is left" {
  with_node(() => {
    make_swaps(["ana"])
    expect upload("ana", "DEPOSIT", "old") == "OK"
    reply = simulate(() => {
      _ = upload("ana", "DEPOSIT", "old")
      upload("ana", "DEPOSIT", "new")
    })

    pass_hours(3)
    expect ask("ana", "FETCH {id_of("old")}") == "OK 3\nold"
    fetched = ask("ana", "FETCH {id_of("new")}")
    was_kept = fetched == "OK 3\nnew"
    expect was_kept or (fetched == "ERR missing" and reply != "OK")
    expect piece_files().size == (if was_kept { 2 } else { 1 })
  })
}

test "a partner can withdraw its own piece, which frees the space and the file" {
  with_node(() => {
    make_swaps(["ana", "beto"])
    large = "a".repeat(1 << 20)
    expect upload("ana", "DEPOSIT", large) == "OK"
    expect ask("beto", "WITHDRAW {id_of(large)}") == "ERR missing"
    expect ask("ana", "WITHDRAW {id_of(large)}") == "OK"
    expect piece_files().is_empty()
    expect upload("ana", "DEPOSIT", "b") == "OK"
  })
}

test "a partner who has lost everything can list its own pieces, a page at a time" {
  with_node(() => {
    make_swaps(["ana", "beto"])
    expect upload("beto", "DEPOSIT", "other") == "OK"
    pieces = List.filled_by(101, i => i.zero_pad(3))
    for piece in pieces { expect upload("ana", "DEPOSIT", piece) == "OK" }

    ids = pieces.map(piece => id_of(piece)).sorted()
    expect ask("ana", "LIST") == "OK lines=100\n" + ids[..100].map(id => "{id} 3").join("\n")
    expect ask("ana", "LIST {ids[99]}") == "OK lines=1\n{ids[100]} 3"
    expect ask("ana", "LIST {ids[100]}") == "OK lines=0"
  })
}

test "a partner can spot-check this node" {
  with_node(() => {
    make_swaps(["ana", "beto"])
    expect upload("ana", "DEPOSIT", "homework") == "OK"
    nonce = "7".repeat(32)
    question = "PROVE {id_of("homework")} {nonce}"
    expect ask("ana", "{question} 4 4") == "OK {id_of("{nonce}work")}"
    expect ask("ana", "{question} 5 4") == "ERR range"
    expect ask("beto", "{question} 4 4") == "ERR missing"
  })
}

test "a file that can't be deleted doesn't keep the others from being deleted" {
  with_node(() => {
    make_swaps(["ana"])
    pieces = ["a", "b", "c", "d"]
    for piece in pieces { expect upload("ana", "DEPOSIT", piece) == "OK" }

    // The sweep goes in the order of the names, and can't remove a folder.
    stuck = copy piece_files().sorted()[0]
    main_host().edit_disk(disk => {
      _ = disk.files.swap_remove(stuck)
      disk.files["{stuck}/inside"] = []
    })

    for piece in pieces { expect ask("ana", "WITHDRAW {id_of(piece)}") == "OK" }
    wait(2m)
    expect piece_files() == ["{stuck}/inside"]
  })
}
