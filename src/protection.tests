import ./swaps { Terms }
import ./units { id_of }

const locations = [("ana", "salta"), ("beto", "salta"), ("caro", "jujuy"), ("dani", "home")]

fn time_at(hour: Int) -> Time { Time { hour, date: Moment.epoch() } }

type Outcome = absent | unchecked | passed | failed

test "the report counts each piece at its level, for every mix of four partners' checks" {
  var swaps = Swaps(), pieces = Pieces()
  swaps.set_space(10)
  for (name, location) in locations { swaps.agree(name, location, Terms { gives: 1, takes: 1 }, 0) }

  for mix in 0..256 {
    id = id_of("{mix}")
    _ = pieces.put(id, 1, id[..32], 0)
    for at, (name, _) in locations {
      outcome = Outcome.all[mix / 4.pow(at) % 4]
      if outcome is not :absent { pieces.entrust(id, name, 0) }
      if outcome is :passed | :failed {
        pieces.update_copy(id, name, remote => remote.judge(outcome is :passed, time_at(0)))
      }
    }
  }

  // Protection takes Caro's pass, with all three others or with two of them: 1 + 3 * 3 mixes.
  // Nobody has passed in 3 * 3 * 3 * 3.
  expect summarize(pieces, swaps, time_at(0), "home")
    == Summary { protected: 10, weak: 165, unprotected: 81 }
  expect summarize(pieces, swaps, time_at(120), "home") == Summary { unprotected: 256 }
}
