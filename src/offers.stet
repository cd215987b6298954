// Values an offer, and decides whether to accept it, counter it or decline it.
import ./swaps { Terms }
import ./units { Mib, Percent }

// A partner who is there less often than this isn't worth a swap.
pub const min_availability = 20

// What the node knows when an offer arrives.
pub data Facts {
  availability: Percent,
  is_new_location: Bool,
  in_use: Terms,  // what the pieces that are already stored on each side need
  room: Mib,      // the space that isn't promised to anyone else
}

pub type Objection = ending | moved | unavailable | no_space | too_small | in_use
pub type Decision = accept | counter(Terms) | decline(Objection)

// The MiB here that 100 MiB at the partner's are worth.
fn exchange_rate(facts: Facts) -> Int {
  facts.availability * (if facts.is_new_location { 2 } else { 1 })
}

pub fn decide(offer: Terms, facts: Facts) -> Decision {
  claim (result is :accept) == is_fair(offer, facts)

  // A counter is never a bluff, and never asks for more than was offered.
  claim if result is :counter(terms) {
    is_fair(terms, facts) and terms.gives <= offer.gives and terms.takes < offer.takes
  }

  if facts.availability < min_availability { return :decline(:unavailable) }
  if facts.room == 0 { return :decline(:no_space) }

  rate = exchange_rate(facts)
  takes = min(offer.takes, min(offer.gives * rate / 100, facts.room))
  if takes == 0 { return :decline(:too_small) }
  if takes < facts.in_use.takes or offer.gives < facts.in_use.gives { return :decline(:in_use) }
  if takes == offer.takes { return :accept }

  // Ask only for as much as earns the smaller amount.
  :counter(Terms { gives: max((takes * 100).ceil_div(rate), facts.in_use.gives), takes })
}

// A MiB is worth the share of the time that it can be reached, and twice that in a new location.
spec fn is_fair(terms: Terms, facts: Facts) -> Bool {
  worth = terms.gives * facts.availability
  facts.availability >= 20
    and 0 < terms.takes <= facts.room
    and terms.takes >= facts.in_use.takes
    and terms.gives >= facts.in_use.gives
    and 100 * terms.takes <= (if facts.is_new_location { 2 * worth } else { worth })
}

// Nobody is turned away for being more available, or for living somewhere new.
pub proof fn better_partner_is_accepted(offer: Terms, worse: Facts, better: Facts) {
  require better
    == Facts { ..worse, availability: better.availability, is_new_location: better.is_new_location }
  require better.availability >= worse.availability
  require better.is_new_location or not worse.is_new_location

  claim if decide(offer, worse) is :accept { decide(offer, better) is :accept }
}
