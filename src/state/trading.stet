// Offers, whichever side makes them.
part of state

// `home` is where this node is. Only an offer that's accepted changes anything.
pub fn State.propose(
  edit self,
  name: Name,
  location: Location,
  offer: Terms,
  home: Location,
) -> offers.Decision {
  // **Rule 1.** What's recorded as promised is just what the partner is told.
  claim if succeeds and result is :accept {
    @swaps.by_partner.get(name)?.terms == offer
  } else {
    identical(@swaps, old @swaps)
  }

  claim @swaps.set_aside == old @swaps.set_aside
  claim every other: Name {
    other == name or @swaps.by_partner.get(other) == (old @swaps).by_partner.get(other)
  }

  // **Rule 9.** An offer is accepted only for the location that's on record.
  claim if succeeds and result is :accept { @swaps.by_partner.get(name)?.location == location }

  if @objection_from_swap(name, location, is_offered: false) is some(objection) {
    return :decline(objection)
  }

  decision = offers.decide(offer, offers.Facts {
    availability: @availability(name),
    is_new_location: location != home and not @swaps.covers(location, except: name),
    in_use: @space_in_use(name),
    room: @swaps.room_for(name),
  })

  if decision is :accept {
    @swaps.agree(name, location, offer, @hour)
    @watch(name)
  }

  decision
}

// Why the swap that the member already has can't take new terms, whatever they are. `is_offered`
// says whether they're the owner's, since only the side that began a swap may change it.
fn State.objection_from_swap(
  self,
  name: Name,
  location: Location,
  is_offered: Bool,
) -> offers.Objection? {
  swap = try @swaps.by_partner.get(name)
  if swap.is_offered != is_offered { fail Refusal.called }
  if swap.notice is not none { return :ending }
  if swap.location != location { :moved } else { none }
}

fn State.space_in_use(self, name: Name) -> Terms {
  Terms {
    gives: mib_for(@pieces.bytes_entrusted_to(name)),
    takes: mib_for(@deposits.bytes_used_by(name)),
  }
}

// Why the owner can't make this offer, if there's a reason. It isn't valued.
pub fn State.objection_to_offer(
  self,
  name: Name,
  location: Location,
  offer: Terms,
) -> offers.Objection? {
  claim if succeeds and result is none { offer.takes <= @swaps.room_for(name) }

  if @objection_from_swap(name, location, is_offered: true) is some(objection) { return objection }
  if offer.takes > @swaps.room_for(name) { return :no_space }
  in_use = @space_in_use(name)
  if offer.takes < in_use.takes or offer.gives < in_use.gives { :in_use } else { none }
}

// Records an offer of the owner's that the member's node has accepted.
pub fn State.record_offer(
  edit self,
  name: Name,
  location: Location,
  offer: Terms,
) -> offers.Decision {
  // **Rules 1 and 9.** What's recorded is just what the owner offered.
  claim if succeeds and result is :accept {
    @swaps.by_partner.get(name) is some(swap)
      and swap.terms == offer
      and swap.location == location
      and swap.is_offered
  } else {
    identical(@swaps, old @swaps)
  }

  claim every other: Name {
    other == name or @swaps.by_partner.get(other) == (old @swaps).by_partner.get(other)
  }

  // **Rules 5 and 10.** This node made no calls without a swap, so a new one starts its member as a
  // newcomer. New terms change nobody's availability.
  claim if succeeds and result is :accept and not (old @swaps).by_partner.has(name) {
    @availability(name) == 50
  } else {
    @availability(name) == (old self).availability(name)
  }

  claim @attendance.differs_only_at(old @attendance, name)

  if @objection_to_offer(name, location, offer) is some(objection) { return :decline(objection) }

  if not @swaps.by_partner.has(name) { @start_afresh(name) }

  // allow(slow-guard): it adds up the swaps' terms, once for each offer.
  @swaps.agree(name, location, offer, @hour, is_offered: true)
  @watch(name)
  :accept
}
