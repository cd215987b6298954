// The space that the owner has set aside, and the swaps that it's promised to.
import server/store
import ./refusal { Refusal }
import ./units { Location, Mib, Name }

pub data Terms {
  gives: Mib,  // what the partner holds for the owner
  takes: Mib,  // what this node holds for the partner
}

pub data Swap { location: Location, terms: Terms }

pub type Swaps { pub readonly set_aside: Mib = 0, pub readonly by_partner: Map<Name, Swap> = Map() }
  // **Rule 1.** Space promised never exceeds the space set aside.
  claim @by_partner.values().sum(swap => swap.terms.takes) <= @set_aside

pub Swaps is store.Row

pub fn Swaps.new() -> Swaps { Swaps {} }

pub fn Swaps.promised(self) -> Mib {
  claim result == @by_partner.values().sum(swap => swap.terms.takes)

  @by_partner.values().sum(swap => swap.terms.takes)
}

pub fn Swaps.set_space(edit self, space: Mib) {
  claim succeeds == (space >= old @promised())
  claim if succeeds { @set_aside == space }

  if space < @promised() { fail Refusal.promised }
  @set_aside = space
}

pub fn Swaps.get(self, name: Name) -> Swap { @by_partner.get(name) else fail Refusal.no_swap }

// The most that this partner could be promised.
pub fn Swaps.room_for(self, name: Name) -> Mib {
  @set_aside - @promised() + (@by_partner.get(name)?.terms.takes else 0)
}

// Whether any other partner is already there.
pub fn Swaps.covers(self, location: Location, except: Name) -> Bool {
  @by_partner.any((name, swap) => name != except and swap.location == location)
}

// Begins a swap, or gives one new terms.
pub fn Swaps.agree(edit self, name: Name, location: Location, terms: Terms) {
  require terms.takes <= @room_for(name)

  @by_partner[name] = Swap { location, terms }
}
