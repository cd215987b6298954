// Getting my pieces back from another member's node.
import tasks
import server/scenarios { host, wait }
import ./nodes {
  add, call, line_of, lose_disk, lose_my_disk, mine, offer_to, overwrite, piece_files_of, save_peer,
  start_peer, swap_with_ana, tell, with_my_node,
}
import ./scene { ask_at, carrying }
import ./units { id_of }

with scenarios

const work = id_of("my work")

test "after a restore and an offer, in either order, her copies count without being sent again" {
  set_time_limit(120s)
  with_my_node(() => {
    swap_with_ana()
    pieces = List.filled_by(250, i => "piece {i}")
    for piece in pieces { add("rosa", piece) }
    call("ana")
    files = piece_files_of("ana")
    lose_my_disk()
    expect mine("RESTORE nadie") == "ERR no_peer"

    offers_first = each(false, true)
    if offers_first {
      offer_to("ana")
      call("ana")
    }

    expect mine("RESTORE ana") == "OK restored=251 failed=0"
    for piece in pieces {
      expect mine("GET {id_of(piece)}") == "OK {piece.size}\n{piece}"
    }

    expect mine("RESTORE ana") == "OK restored=0 failed=0"
    expect mine("REPORT") == "OK protected=0 weak=0 unprotected=251 wanted=0"

    if not offers_first { offer_to("ana") }
    call("ana")
    expect mine("REPORT") == "OK protected=0 weak=251 unprotected=0 wanted=0"
    expect mine("PARTNERS").contains("strikes=0")
    expect piece_files_of("ana") == files
  })
}

test "a second member's copies count too, though nothing is fetched from it" {
  with_my_node(() => {
    swap_with_ana()
    start_peer("beto")
    offer_to("beto")
    call("beto")
    files = piece_files_of("beto")
    lose_my_disk()
    save_peer("beto")
    expect mine("RESTORE ana") == "OK restored=1 failed=0"
    expect mine("RESTORE beto") == "OK restored=0 failed=0"
    offer_to("beto")
    call("beto")
    expect mine("PIECES").ends_with("weak copies=1 locations=1 beto:passed")
    expect piece_files_of("beto") == files
  })
}

test "a piece that can't be fetched is counted, and the rest are restored" {
  with_my_node(() => {
    swap_with_ana()
    add("rosa", "more")
    call("ana")
    overwrite("ana", "my work", "no work")
    lose_my_disk()
    expect mine("RESTORE ana") == "OK restored=1 failed=1"
    expect mine("GET {work}") == "ERR wanted"
    host("ana").kill()
    expect mine("RESTORE ana") == "ERR call_failed"
  })
}

test "a piece that can't be fetched after a lost disk is wanted until I forget it" {
  with_my_node(() => {
    swap_with_ana()
    overwrite("ana", "my work", none)
    lose_my_disk()
    expect mine("RESTORE ana") == "OK restored=0 failed=1"
    expect line_of("rosa", "my work").ends_with("wanted unprotected copies=0 locations=0")
    expect mine("FORGET {work}") == "OK"
    expect mine("REPORT") == "OK protected=0 weak=0 unprotected=0 wanted=0"
  })
}

test "a restore mends a piece that's wanted" {
  with_my_node(() => {
    swap_with_ana()
    overwrite("rosa", "my work", "no work")
    expect mine("GET {work}") == "ERR wanted"
    expect mine("RESTORE ana") == "OK restored=1 failed=0"
    expect mine("GET {work}") == "OK 7\nmy work"
  })
}

test "a piece that I forgot stays forgotten, even if I had only just restored it" {
  with_my_node(() => {
    swap_with_ana()
    if each(false, true) {
      lose_my_disk()
      expect mine("RESTORE ana") == "OK restored=1 failed=0"
    }

    expect mine("FORGET {work}") == "OK"
    expect mine("RESTORE ana") == "OK restored=0 failed=0"
    offer_to("ana")
    call("ana")
    expect ask_at("ana", "rosa", "LIST\n") == "OK lines=0"
  })
}

test "she can restore from my node, and then my copy of hers only needs a check" {
  with_my_node(() => {
    swap_with_ana()
    lose_disk("ana")
    call("ana")
    expect tell("ana", "PEER rosa rosa:8090 plain secret-token-of-ana") == "OK"
    expect tell("ana", "RESTORE rosa") == "OK restored=1 failed=0"
    expect tell("ana", "GET {id_of("her work")}") == "OK 8\nher work"

    files = piece_files_of("rosa")
    offer_to("ana")
    call("ana")
    expect tell("ana", "PIECES").ends_with("rosa:passed")
    expect piece_files_of("rosa") == files
  })
}

// ## Files that are lost while the records survive

const four: List<Text> = ["one", "two", "three", "four"]

fn with_four_pieces(scene: fn()) {
  with_my_node(() => {
    start_peer("ana")
    offer_to("ana")
    for piece in four { add("rosa", piece) }
    call("ana")
    scene()
  })
}

test "a restore fetches the pieces whose files are removed, changed or cut short" {
  with_four_pieces(() => {
    overwrite("rosa", "one", none)
    overwrite("rosa", "two", "twO")
    overwrite("rosa", "three", "thre")
    expect mine("RESTORE ana") == "OK restored=3 failed=0"
    expect mine("RESTORE ana") == "OK restored=0 failed=0"
    host("ana").kill()
    for piece in four {
      expect mine("GET {id_of(piece)}") == "OK {piece.size}\n{piece}"
    }
  })
}

test "a piece whose file is gone from both nodes fails, and is wanted" {
  with_four_pieces(() => {
    for member in ["rosa", "ana"] { overwrite(member, "one", none) }
    expect mine("RESTORE ana") == "OK restored=0 failed=1"
    expect mine("REPORT").ends_with("wanted=1")
  })
}

// What has become of one of my pieces on my own node.
type Fate =
  | sound
  | removed
  | changed
  | shortened
  | lengthened
  | found_damaged  // A GET has already found that.
  | recovered      // A GET found it damaged, and the fault has passed.
  | unknown        // Its record is gone too.
  | forgotten

data Mishap { fate: Fate, is_hers_spoiled: Bool }

type Mishaps = List<Mishap> where it.size <= 5

fn befall(piece: Str, fate: Fate) {
  match fate {
    :sound | :unknown => {}
    :removed => overwrite("rosa", piece, none)
    :changed => overwrite("rosa", piece, piece.upper_ascii())
    :shortened => overwrite("rosa", piece, piece[1..])
    :lengthened => overwrite("rosa", piece, "{piece}.")
    :found_damaged | :recovered => {
      overwrite("rosa", piece, piece.upper_ascii())
      expect mine("GET {id_of(piece)}") == "ERR wanted"
      if fate is :recovered { overwrite("rosa", piece.upper_ascii(), piece) }
    }
    :forgotten => expect mine("FORGET {id_of(piece)}") == "OK"
  }
}

test "a restore leaves each listed piece sound, or else counted and wanted" (mishaps: Mishaps) {
  set_time_limit(120s)
  with_my_node(() => {
    start_peer("ana")
    offer_to("ana")
    pieces = List.filled_by(mishaps.size, i => "piece {i}")
    for i, piece in pieces {
      if mishaps[i].fate is :unknown {
        expect ask_at("ana", "rosa", carrying("DEPOSIT", piece)) == "OK"
      } else {
        add("rosa", piece)
      }
    }

    call("ana")
    for i, piece in pieces {
      befall(piece, mishaps[i].fate)
      if mishaps[i].is_hers_spoiled { overwrite("ana", piece, "junk") }
    }

    needed = mishaps.filter(mishap => mishap.fate is not :sound | :recovered | :forgotten)
    failed = needed.count(mishap => mishap.is_hers_spoiled)
    expect mine("RESTORE ana") == "OK restored={needed.size - failed} failed={failed}"
    expect mine("REPORT").ends_with("wanted={failed}")

    host("ana").kill()
    for i, piece in pieces {
      expect mine("GET {id_of(piece)}") == match mishaps[i].fate {
        :forgotten => "ERR missing"
        fate if mishaps[i].is_hers_spoiled and fate is not :sound | :recovered => "ERR wanted"
        else => "OK {piece.size}\n{piece}"
      }
    }
  })
}

test "a restore goes on after my disk has kept her node waiting for too long" {
  with_four_pieces(() => {
    overwrite("rosa", "one", none)
    host("rosa").set_disk_fault(:stalled("data/pieces"))
    (reply, _) = tasks.all(
      () => mine("RESTORE ana"),
      () => {
        wait(6m)
        host("rosa").set_disk_fault(:ok)
      },
    )

    expect reply == "OK restored=1 failed=0"
  })
}
