// The space that the owner has set aside, and the swaps that it's promised to.
import server/store
import ./refusal { Refusal }
import ./units { Location, Mib, Name }

pub data Terms {
  gives: Mib,  // what the partner holds for the owner
  takes: Mib,  // what this node holds for the partner
}

pub data Swap { location: Location, terms: Terms }

pub type Swaps { pub readonly set_aside: Mib = 0, pub readonly by_partner: Map<Name, Swap> = Map() }
  // **Rule 1.** Space promised never exceeds the space set aside.
  claim @by_partner.values().sum(swap => swap.terms.takes) <= @set_aside

pub Swaps is store.Row

pub fn Swaps.new() -> Swaps { Swaps {} }

pub fn Swaps.promised(self) -> Mib {
  claim result == @by_partner.values().sum(swap => swap.terms.takes)

  @by_partner.values().sum(swap => swap.terms.takes)
}

pub fn Swaps.set_space(edit self, space: Mib) {
  claim succeeds == (space >= old @promised())
  claim if succeeds { @set_aside == space }

  if space < @promised() { fail Refusal.promised }
  @set_aside = space
}
