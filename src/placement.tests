import ./swaps { Terms }
import ./units { id_of }

const locations = [
  ("ana", "salta"),
  ("beto", "salta"),
  ("caro", "salta"),
  ("dani", "salta"),
  ("eva", "jujuy"),
  ("fede", "home"),
]

// Each partner gives 1 MiB.
fn all_swaps() -> Swaps {
  var swaps = Swaps()
  swaps.set_space(10)
  for (name, location) in locations { swaps.agree(name, location, Terms { gives: 1, takes: 1 }, 0) }
  swaps
}

fn add(edit pieces: Pieces, label: Str, size: Int, holders: [Str]) {
  _ = pieces.put(id_of(label), size, id_of(label)[..32], 0)
  for name in holders { pieces.entrust(id_of(label), name, 0) }
}

test "a fourth copy is made only to reach a second location" {
  var pieces = Pieces()
  add(edit pieces, "a", 1, ["ana", "beto", "caro"])
  for name in ["ana", "dani", "fede"] { expect choose(pieces, all_swaps(), name, "home") == [] }
  expect choose(pieces, all_swaps(), "eva", "home") == [id_of("a")]
}

test "scarce room goes to the pieces with the fewest copies" {
  var pieces = Pieces()
  add(edit pieces, "two", 1 << 19, ["ana", "beto"])
  add(edit pieces, "one", 1 << 19, ["ana"])
  add(edit pieces, "none", 1 << 19, [])
  add(edit pieces, "too large", (1 << 20) + 1, [])
  expect choose(pieces, all_swaps(), "eva", "home") == [id_of("none"), id_of("one")]
  expect choose(pieces, all_swaps(), "ana", "home") == []
}

test "a copy that failed, or whose swap is ending, is replaced" {
  var pieces = Pieces(), swaps = all_swaps()
  add(edit pieces, "a", 1, ["ana", "beto", "eva"])
  add(edit pieces, "b", 1, ["ana", "caro", "eva"])
  add(edit pieces, "c", 1, ["ana", "fede", "eva"])
  _ = pieces.update_copy(id_of("a"), "beto", remote => remote.miss(72))
  swaps.give_notice("caro", :owner_asked)
  expect choose(pieces, swaps, "dani", "home").sorted() == [id_of("a"), id_of("b")].sorted()
  expect choose(pieces, swaps, "caro", "home") == []
}

test "copies give way only as far as the kept pieces need, and never if they were taken" {
  var pieces = Pieces()
  swap = all_swaps().get("ana")
  for label in ["taken", "collected", "assigned"] { add(edit pieces, label, 1 << 18, ["ana"]) }
  pieces.note_kept(id_of("taken"), "ana", 0)
  _ = pieces.update_copy(id_of("collected"), "ana", remote => remote.hand_out(0))

  (quarters, count) = each((1, 0), (2, 1), (3, 2), (4, 0))
  add(edit pieces, "kept", quarters << 18, [])
  pieces.note_kept(id_of("kept"), "ana", 0)
  expect crowded_out(pieces, swap, "ana") == [id_of("assigned"), id_of("collected")][..count]
}
