// My node as an honest partner of the node that it calls.
import server/scenarios
import ./nodes {
  add, call, mine, move_clocks, overwrite, start_peer, swap_with_ana, tell, with_my_node,
}
import ./scene { ask_at }
import ./units { id_of }

with scenarios

const hers = id_of("her work")

test "a call needs a peer, and a swap that I offered" {
  with_my_node(() => {
    expect mine("CALL nadie") == "ERR no_peer"
    start_peer("beto")
    expect mine("CALL beto") == "ERR no_swap"
    expect ask_at("rosa", "beto", "PROPOSE salta 10 10\n") == "OK accepted"
    expect mine("CALL beto") == "ERR no_swap"
  })
}

test "a call collects her pieces, answers for them, and releases those that she forgot" {
  with_my_node(() => {
    swap_with_ana()
    expect tell("ana", "PIECES").ends_with("weak copies=1 locations=1 rosa:passed")
    expect mine("PARTNERS").contains("deposited=4096 ")
    expect ask_at("rosa", "ana", "FETCH {hers}\n") == "OK 8\nher work"

    expect tell("ana", "FORGET {hers}") == "OK"
    call("ana")
    expect mine("PARTNERS").contains("deposited=0 ")
    expect ask_at("ana", "rosa", "POLL\n").ends_with("lines=0")
  })
}

test "a piece of hers that I spoiled or lost is collected again, and that's a strike for me" {
  with_my_node(() => {
    swap_with_ana()
    overwrite("rosa", "her work", each(some("not work"), some("short"), none))
    move_clocks(["ana"], 48h)
    call("ana")
    expect tell("ana", "PIECES").ends_with("rosa:passed")
    expect tell("ana", "PARTNERS").contains("strikes=1")
    expect ask_at("rosa", "ana", "FETCH {hers}\n") == "OK 8\nher work"
  })
}

test "a download that was cut off is made again, with no strike" {
  with_my_node(() => {
    swap_with_ana()
    add("ana", "more")
    expect ask_at("ana", "rosa", "POLL\nCOLLECT {id_of("more")}\n").ends_with("OK 4\nmore")
    call("ana")
    expect tell("ana", "PIECES").count("rosa:passed") == 2
    expect tell("ana", "PARTNERS").contains("strikes=0")
  })
}

test "a call returns the pieces that she wants, and never one of mine" {
  with_my_node(() => {
    swap_with_ana()
    overwrite("ana", "her work", "not work")
    expect tell("ana", "GET {hers}") == "ERR wanted"
    expect tell("ana", "RECALL {id_of("my work")} 7") == "OK"
    call("ana")
    expect tell("ana", "GET {hers}") == "OK 8\nher work"
    expect tell("ana", "GET {id_of("my work")}") == "ERR wanted"
  })
}
