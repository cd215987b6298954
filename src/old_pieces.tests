// After a lost disk, the room at a partner's node is still taken by the old pieces. My node calls
// by itself in each hour that passes.
import tasks
import server/scenarios { checkpoint, host }
import ./nodes {
  add, call, field_of, keep_off, line_of, lose_disk, lose_my_disk, mine, move_clocks, overwrite,
  piece_files_of, save_peer, start_peer, swap_with_ana, tell, with_my_node,
}
import ./scene { ask_at, pass_silent_hours }
import ./units { id_of }

with scenarios

// Four of these fill a swap of 2 MiB.
fn add_large(member: Str, letters: Str) -> List<Text> {
  pieces = letters.char_list().map(letter => "{letter}".repeat(512 << 10))
  for piece in pieces { add(member, piece) }
  pieces
}

fn offer_and_call(space: Int = 2) {
  expect mine("OFFER ana cordoba {space} {space}") == "OK accepted"
  call("ana")
}

fn lose_disk_of(member: Str) {
  if member == "rosa" { lose_my_disk() } else { lose_disk(member) }
}

// A member swaps its large pieces, loses its disk and adds four new ones, and I offer and call
// again. Returns the old pieces and the new ones.
fn start_again(member: Str, old_letters: Str) -> (List<Text>, List<Text>) {
  start_peer("ana")
  earlier = add_large(member, old_letters)
  offer_and_call()
  lose_disk_of(member)
  later = add_large(member, "wxyz")
  offer_and_call()
  (earlier, later)
}

fn restore_by(member: Str) -> Text {
  if member == "rosa" { return mine("RESTORE ana") }
  expect tell("ana", "PEER rosa rosa:8090 plain secret-token-of-ana") == "OK"
  tell("ana", "RESTORE rosa")
}

fn held_of(member: Str, pieces: [Text]) -> List<Text> {
  pieces.filter(piece => line_of(member, piece).ends_with(":passed"))
}

const half_weak = "OK protected=0 weak=4 unprotected=4 wanted=0"

test "the pieces that she kept take the place of those that she had no room for" {
  set_time_limit(120s)
  with_my_node(() => {
    (earlier, later) = start_again("rosa", "abcd")
    files = piece_files_of("ana")
    expect mine("RESTORE ana") == "OK restored=4 failed=0"
    call("ana")
    expect mine("REPORT") == half_weak
    for piece in earlier { expect line_of("rosa", piece).ends_with("ana:passed") }
    for piece in later {
      expect line_of("rosa", piece).ends_with("unprotected copies=0 locations=0")
    }

    expect piece_files_of("ana") == files

    pass_silent_hours(400)
    expect mine("REPORT") == half_weak
    expect mine("PARTNERS").ends_with("entrusted=2097152 strikes=0 swap=active")

    for piece in earlier { expect mine("FORGET {id_of(piece)}") == "OK" }
    for _ in 0..2 { call("ana") }
    expect mine("REPORT") == "OK protected=0 weak=4 unprotected=0 wanted=0"
  })
}

test "the new pieces that she has taken stay" {
  set_time_limit(120s)
  with_my_node(() => {
    _ = start_again("rosa", "ab")
    files = piece_files_of("ana")
    expect mine("RESTORE ana") == "OK restored=2 failed=0"
    call("ana")
    expect mine("REPORT") == "OK protected=0 weak=4 unprotected=2 wanted=0"
    expect piece_files_of("ana") == files
    pass_silent_hours(400)
    expect mine("PARTNERS").contains("strikes=0")
  })
}

test "pieces that I restored from one member give way to those that another kept" {
  set_time_limit(120s)
  with_my_node(() => {
    _ = add_large("rosa", "abcdefgh")
    for member in ["ana", "beto"] { start_peer(member) }
    offer_and_call_both()
    lose_my_disk()
    save_peer("beto")
    expect mine("RESTORE ana") == "OK restored=4 failed=0"
    offer_and_call_both()
    expect mine("RESTORE beto") == "OK restored=4 failed=0"
    for member in ["ana", "beto"] { call(member) }
    expect mine("REPORT") == "OK protected=0 weak=8 unprotected=0 wanted=0"
    pass_silent_hours(400)
    expect mine("PARTNERS").count("strikes=0") == 2
  })
}

fn offer_and_call_both() {
  expect mine("OFFER ana cordoba 2 2") == "OK accepted"
  expect mine("OFFER beto salta 2 2") == "OK accepted"
  for member in ["ana", "beto"] { call(member) }
}

test "if the lost disk is hers, the pieces that I kept count after my next call" {
  set_time_limit(120s)
  with_my_node(() => {
    (earlier, _) = start_again("ana", "abcd")
    expect restore_by("ana") == "OK restored=4 failed=0"
    call("ana")
    expect tell("ana", "REPORT") == half_weak
    for piece in earlier { expect line_of("ana", piece).ends_with("rosa:passed") }
    pass_silent_hours(400)
    expect tell("ana", "PARTNERS").ends_with("strikes=0 swap=active")
  })
}

test "if I don't restore, she gets no strike for having no room, and the log tells me to" {
  set_time_limit(120s)
  with_my_node(() => {
    since = checkpoint()
    _ = start_again("rosa", "abcd")
    pass_silent_hours(400)
    expect mine("REPORT") == "OK protected=0 weak=0 unprotected=4 wanted=0"
    expect mine("PARTNERS").ends_with("strikes=0 swap=active")
    expect since.was_logged("send RESTORE", on: host("rosa"))

    expect mine("RESTORE ana") == "OK restored=4 failed=0"
    call("ana")
    expect mine("REPORT") == half_weak
  })
}

test "a new piece that she took and then spoiled stays, and is sent again" {
  with_my_node(() => {
    (_, later) = start_again("rosa", "ab")
    spoiled = held_of("rosa", later)[each(0, 1)]
    overwrite("ana", spoiled, each(some("?".repeat(512 << 10)), none))
    move_clocks(["rosa"], 48h)
    call("ana")
    expect mine("RESTORE ana") == "OK restored=2 failed=0"
    call("ana")
    expect line_of("rosa", spoiled).ends_with("ana:passed")
    expect mine("REPORT") == "OK protected=0 weak=4 unprotected=2 wanted=0"
  })
}

test "a copy whose download was cut off gives way too" {
  with_my_node(() => {
    (_, later) = start_again("ana", "abcd")
    expect ask_at("ana", "rosa", "COLLECT {id_of(later[0])}\n").starts_with("OK")
    expect restore_by("ana") == "OK restored=4 failed=0"
    call("ana")
    expect tell("ana", "REPORT") == half_weak
  })
}

test "the room of an old piece that can't be restored earns no strike, and isn't lost for good" {
  set_time_limit(120s)
  with_my_node(() => {
    (earlier, _) = start_again("ana", "abcd")
    overwrite("rosa", earlier[0], "?".repeat(512 << 10))
    expect restore_by("ana") == "OK restored=3 failed=1"
    pass_silent_hours(73)
    expect tell("ana", "REPORT") == "OK protected=0 weak=3 unprotected=5 wanted=1"
    expect tell("ana", "PARTNERS").ends_with("strikes=0 swap=active")

    // She finds the piece elsewhere, and can then have it released.
    add("ana", earlier[0])
    expect restore_by("ana") == "OK restored=0 failed=0"
    expect tell("ana", "FORGET {id_of(earlier[0])}") == "OK"
    call("ana")
    expect tell("ana", "REPORT") == "OK protected=0 weak=4 unprotected=3 wanted=0"
  })
}

test "a caller that doesn't collect still earns a strike after a restore that found nothing" {
  with_my_node(() => {
    swap_with_ana()
    add("ana", "more")
    expect ask_at("ana", "rosa", "POLL\n").contains("collect")
    host("rosa").set_disk_fault(:full)
    pass_silent_hours(71)
    expect restore_by("ana") == "OK restored=0 failed=0"
    pass_silent_hours(1)
    expect tell("ana", "PARTNERS").ends_with("strikes=1 swap=active")
  })
}

test "a copy that gets its room just before the restore isn't blamed for the wait" {
  with_my_node(() => {
    (_, later) = start_again("ana", "ab")
    pass_silent_hours(71)
    for piece in held_of("ana", later) { expect tell("ana", "FORGET {id_of(piece)}") == "OK" }

    expect restore_by("ana") == "OK restored=2 failed=0"
    keep_off("rosa", 2)
    expect tell("ana", "PARTNERS").ends_with("strikes=0 swap=active")
  })
}

test "kept pieces count under notice" {
  with_my_node(() => {
    member = each("rosa", "ana")
    _ = start_again(member, "abcd")
    expect tell("ana", "END rosa") == "OK"
    call("ana")
    expect restore_by(member) == "OK restored=4 failed=0"
    call("ana")
    expect tell(member, "REPORT") == half_weak
  })
}

test "one call is enough when there's more than a page of old pieces, and of new ones" {
  set_time_limit(120s)
  with_my_node(() => {
    member = each("rosa", "ana")
    start_peer("ana")
    for i in 0..256 { add(member, "old {i}") }
    offer_and_call(1)
    lose_disk_of(member)
    for i in 0..150 { add(member, "new {i}") }
    offer_and_call(1)
    expect restore_by(member) == "OK restored=256 failed=0"
    call("ana")
    expect tell(member, "REPORT") == "OK protected=0 weak=256 unprotected=150 wanted=0"
  })
}

test "a restore that meets a call ends the same way" {
  set_time_limit(120s)
  with_my_node(() => {
    _ = start_again("ana", "ab")
    _ = simulate(only: [], () => tasks.all(() => restore_by("ana"), () => call("ana")))
    call("ana")
    expect tell("ana", "REPORT") == "OK protected=0 weak=4 unprotected=2 wanted=0"
    expect tell("ana", "PARTNERS").contains("entrusted=2097152 strikes=0")
  })
}

// ## Generated recoveries

// The swap is of 1 MiB.
table Share | size: Int {
  tiny      | 100
  quarter   | 256 << 10
  half      | 512 << 10
  most      | 900 << 10
}

type Shares = List<Share> where it.size <= 3

// A check has 72 hours.
table Delay  | hours: Int {
  at_once    | 0
  just_in    | 71
  just_after | 73
}

type Batch = nothing | earlier | later

data Recovery {
  is_my_disk: Bool,
  earlier: Shares,
  later: Shares,
  restores: Delay,
  is_one_spoiled: Bool,  // of the earlier pieces
  is_caller_away: Bool,  // for the hours after the restore
  forgets: Batch,
}

fn add_shares(member: Str, label: Str, shares: [Share]) -> List<Text> {
  pieces = List.filled_by(shares.size, i => "{label} {i}".pad_end(shares[i].size))
  for piece in pieces { add(member, piece) }
  pieces
}

test "after any restore, both nodes agree on what's held, it all counts, and no strike follows" (
  recovery: Recovery,
) {
  set_time_limit(120s)
  with_my_node(() => {
    (loser, keeper) = if recovery.is_my_disk { ("rosa", "ana") } else { ("ana", "rosa") }
    start_peer("ana")
    earlier = add_shares(loser, "earlier", [Share.half] + recovery.earlier)
    offer_and_call(1)
    var kept = held_of(loser, earlier)
    spoiled = if recovery.is_one_spoiled { kept.split_off(kept.size - 1) } else { [] }
    for piece in spoiled { overwrite(keeper, piece, "junk") }

    lose_disk_of(loser)
    later = add_shares(loser, "later", [Share.half] + recovery.later)
    offer_and_call(1)
    pass_silent_hours(recovery.restores.hours)

    files = piece_files_of(keeper)
    expect restore_by(loser) == "OK restored={kept.size} failed={spoiled.size}"
    strikes = field_of(keeper, "strikes", at: loser)
    if recovery.is_my_disk or recovery.restores.hours < 72 { expect strikes == 0 }

    forgotten = match recovery.forgets {
      :nothing => []
      :earlier => copy kept
      :later => held_of(loser, later)
    }

    for piece in forgotten { expect tell(loser, "FORGET {id_of(piece)}") == "OK" }
    if recovery.is_caller_away { keep_off("rosa", 2) }
    call("ana")
    if recovery.forgets is not :earlier { expect held_of(loser, kept) == kept }

    // Nothing was withdrawn or sent again, though a small piece may have been added.
    if forgotten.is_empty() { expect Set.of(piece_files_of(keeper)).has_all(Set.of(files)) }

    // A node that calls goes on trying to use a spoiled piece's room, since it sees the refusals.
    if spoiled.is_empty() or not recovery.is_my_disk {
      expect field_of(keeper, "entrusted", at: loser)
          + spoiled.sum(piece => piece.size.round_up(4096))
        == field_of(loser, "deposited", at: keeper)
      expect tell(loser, "PIECES").count(":") == tell(loser, "PIECES").count(":passed")
    }

    pass_silent_hours(145)  // That's long enough for a second strike.
    expect field_of(keeper, "strikes", at: loser) == strikes
  })
}
