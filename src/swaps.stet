// The space that the owner has set aside, and the swaps that it's promised to.
import server/store
import ./refusal { Refusal }
import ./units { GraceHours, Hour, HoursLeft, Location, Mib, Name, max_grace_hours }

// Data from an earlier release is read with this too, so it can't change.
const default_grace_hours = 30 * 24

const strike_lifetime_hours = 30 * 24

pub data Terms {
  gives: Mib,  // what the partner holds for the owner
  takes: Mib,  // what this node holds for the partner
}

pub type Reason = unavailable | failed_checks | owner_asked | partner_asked

// The grace period starts only once the partner has received the notice.
pub data Notice {
  reason: Reason,
  received: Hour? = none,
  is_sent: Bool = false,  // A call has sent LEAVE, or was about to.

  // The length of its grace period. It's fixed when the notice is received, and unused until then.
  grace_hours: GraceHours = default_grace_hours,
  stretched_to: Hour = 0,  // It also lasts through this hour, for the sake of the called node's.
}

pub data Swap {
  location: Location,
  terms: Terms,
  began: Hour,  // when it was first agreed, or last pardoned
  notice: Notice? = none,
  strikes: List<Hour> = [],            // when it failed spot checks
  is_offered: Bool = false,            // The owner offered it, so this node makes the calls.
  last_knew_no_swap: Hour? = none,     // when the called node last said swap=none
  has_paid_for_no_swap: Bool = false,  // It has been blamed for that since the latest offer.

  // When the called node's grace period ends, by this one's count, if that's what it last showed.
  their_last_hour: Hour? = none,
  last_lifted: Hour? = none,  // when a notice was last taken back or pardoned
}

pub Swap is store.Row {
  last_knew_no_swap as "last_denied"
  has_paid_for_no_swap as "has_paid_for_denial"
}

// The hour in which the notice was received had already begun, so it isn't part of the period.
pub fn Swap.last_hour(self) -> Int? {
  notice = try @notice
  max((try notice.received) + notice.grace_hours, notice.stretched_to)
}

pub fn Swap.has_ended(self, now: Hour) -> Bool { @last_hour() is some(last) and now > last }

// Whether its notice came from the node that's called, which can take it back.
pub fn Swap.has_their_notice(self) -> Bool { @is_offered and @notice?.reason == :partner_asked }

// **Rule 2.** Has a running grace period last as long as the called node's. That node can draw out
// its own notice for as long as it likes, but not one of this node's.
fn Swap.stretch(edit self) {
  theirs = @their_last_hour else return
  notice = @notice else return
  received = notice.received else return
  until = if @has_their_notice() { theirs } else { min(theirs, received + max_grace_hours) }
  @notice = Notice { ..notice, stretched_to: max(notice.stretched_to, until) }
}

pub fn Swap.recent_strikes(self, now: Hour) -> Size {
  @strikes.count(hour => now - hour < strike_lifetime_hours)
}

pub type Swaps {
  pub readonly set_aside: Mib = 0,
  pub readonly by_partner: Map<Name, Swap> = Map(),
  pub readonly grace_hours: GraceHours = default_grace_hours,  // for periods that have yet to start
}
  // **Rule 1.** Space promised never exceeds the space set aside.
  claim @by_partner.values().sum(swap => swap.terms.takes) <= @set_aside
  // Neither side of that changes by the way, as when a strike or a notice is recorded.
  claim every method except [set_space] { @set_aside == old @set_aside }
  claim every method except [agree] {
    every name, swap in @by_partner { swap.terms == (old @by_partner).get(name)?.terms }
  }
  // **Rule 9.** There's only one way to move a swap.
  claim every method except [locate] {
    every name, swap in @by_partner {
      if (old @by_partner).get(name) is some(earlier) { swap.location == earlier.location }
    }
  }
  // The side that calls never changes.
  claim every method {
    every name, swap in @by_partner {
      if (old @by_partner).get(name) is some(earlier) { swap.is_offered == earlier.is_offered }
    }
  }
  // Strikes leave with time, or with a pardon.
  claim every method except [add_strike, pardon] {
    every name, swap in @by_partner {
      if (old @by_partner).get(name) is some(earlier) { swap.strikes == earlier.strikes }
    }
  }
  // **Rule 7.** It takes a new offer for a node to be charged again for knowing no swap.
  claim every method except [agree] {
    every name, swap in @by_partner {
      if (old @by_partner).get(name)?.has_paid_for_no_swap == true { swap.has_paid_for_no_swap }
    }
  }
  // **Rule 2.** There's only one way to start a grace period.
  claim every method except [receive_notice] {
    every name, swap in @by_partner { starts_no_grace(old self, name, swap) }
  }
  // **Rule 11.** There's only one way to change the length.
  claim every method except [set_grace] { @grace_hours == old @grace_hours }

spec fn starts_no_grace(before: Swaps, name: Name, swap: Swap) -> Bool {
  received = swap.notice?.received
  received is none or received == before.by_partner.get(name)?.notice?.received
}

pub Swaps is store.Row

pub fn Swaps.new() -> Swaps {
  claim result.grace_hours == 720

  Swaps {}
}

pub fn Swaps.promised(self) -> Mib { @by_partner.values().sum(swap => swap.terms.takes) }

pub fn Swaps.set_space(edit self, space: Mib) {
  claim succeeds == (space >= old @promised())
  claim if succeeds { @set_aside == space }

  if space < @promised() { fail Refusal.promised }
  @set_aside = space
}

pub fn Swaps.get(self, name: Name) -> Swap { @by_partner.get(name) else fail Refusal.no_swap }

pub fn Swaps.is_offered(self, name: Name) -> Bool { @by_partner.get(name)?.is_offered == true }

// The most that this partner could be promised.
pub fn Swaps.room_for(self, name: Name) -> Mib {
  @set_aside - @promised() + (@by_partner.get(name)?.terms.takes else 0)
}

// Whether any other partner is there, and is staying.
pub fn Swaps.covers(self, location: Location, except: Name) -> Bool {
  @by_partner.any(
    (name, swap) => name != except and swap.location == location and swap.notice is none
  )
}

// Begins a swap in that location, or gives one new terms.
pub fn Swaps.agree(
  edit self,
  name: Name,
  location: Location,
  terms: Terms,
  now: Hour,
  is_offered: Bool = false,
) {
  require terms.takes <= @room_for(name)

  earlier = @by_partner.get(name) else Swap { location, terms, began: now, is_offered }
  @by_partner[name] = Swap {
    ..copy earlier,
    terms,
    has_paid_for_no_swap: false,
    their_last_hour: none,
  }
}

pub fn Swaps.locate(edit self, name: Name, location: Location) {
  claim succeeds == (old @by_partner).has(name)

  // Nothing else changes, in this swap or any other.
  claim every other: Name {
    @by_partner.get(other) == (old @by_partner).get(other)
      .map(swap => if other == name { Swap { ..swap, location } } else { swap })
  }

  @by_partner[name] = Swap { ..@get(name), location }
}

// ## Winding down

// src/strikes.stet decides when one is earned.
pub fn Swaps.add_strike(edit self, name: Name, now: Hour) {
  var swap = @get(name)
  swap.strikes.retain(hour => now - hour < strike_lifetime_hours)
  swap.strikes.push(now)
  @by_partner[name] = swap
}

pub fn Swaps.note_no_swap(edit self, name: Name, now: Hour) {
  @by_partner[name] = Swap { ..@get(name), last_knew_no_swap: now }
}

pub fn Swaps.mark_paid_for_no_swap(edit self, name: Name) {
  @by_partner[name] = Swap { ..@get(name), has_paid_for_no_swap: true }
}

// Records the hours that the called node has left, or that it's in no grace period.
pub fn Swaps.note_their_grace(edit self, name: Name, hours_left: HoursLeft?, now: Hour) {
  var swap = @get(name)
  if swap.has_ended(now) { return }  // Some of its pieces may be gone.

  swap.their_last_hour = if hours_left is some(hours) { now + hours } else { none }
  swap.stretch()
  if swap != @get(name) { @by_partner[name] = swap }
}

// If there's a notice already, only its reason changes.
pub fn Swaps.give_notice(edit self, name: Name, reason: Reason) {
  swap = @get(name)
  earlier = swap.notice else Notice { reason }
  @by_partner[name] = Swap { ..swap, notice: Notice { ..earlier, reason } }
}

pub fn Swaps.mark_notice_sent(edit self, name: Name) {
  swap = @get(name)
  notice = swap.notice else fail Refusal.no_notice
  @by_partner[name] = Swap { ..swap, notice: Notice { ..notice, is_sent: true } }
}

pub fn Swaps.set_grace(edit self, hours: GraceHours) {
  // **Rules 2 and 11.** It's for the periods that start later, so no swap changes.
  claim @grace_hours == hours and 168 <= @grace_hours <= 2160
  claim identical(@by_partner, old @by_partner)

  @grace_hours = hours
}

// Starts the grace period, unless it has started already.
pub fn Swaps.receive_notice(edit self, name: Name, now: Hour) {
  claim succeeds == (old @by_partner.get(name)?.notice is not none)
  claim if succeeds { @by_partner.get(name)?.notice?.received is not none }
  claim every other, swap in @by_partner { other == name or starts_no_grace(old self, other, swap) }

  // **Rule 2.** It lasts for the hours that the called node has already shown.
  claim if succeeds
      and (old @by_partner).get(name) is some(earlier)
      and earlier.notice?.received is none
      and earlier.their_last_hour is some(theirs) {
    @by_partner.get(name)?.last_hour() is some(last) and last >= min(theirs, now + 2160)
  }

  var swap = @get(name)
  notice = swap.notice else fail Refusal.no_notice
  if notice.received is not none { return }
  swap.notice = Notice { ..notice, received: now, grace_hours: @grace_hours }
  swap.stretch()
  @by_partner[name] = swap
}

pub fn Swaps.take_notice_back(edit self, name: Name, now: Hour) {
  swap = @get(name)
  if swap.notice is none { fail Refusal.no_notice }
  if swap.has_ended(now) { fail Refusal.ended }
  @by_partner[name] = Swap { ..swap, notice: none, last_lifted: now }
}

// Takes any notice back, clears the strikes and starts a new trial week.
pub fn Swaps.pardon(edit self, name: Name, now: Hour) {
  swap = @get(name)
  if swap.has_ended(now) { fail Refusal.ended }
  last_lifted: Hour? = if swap.notice is none { swap.last_lifted } else { now }
  @by_partner[name] = Swap { ..swap, notice: none, last_lifted, began: now, strikes: [] }
}

// Frees the space of a swap that has ended.
pub fn Swaps.close(edit self, name: Name) { _ = @by_partner.swap_remove(name) }
