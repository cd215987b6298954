// Passes notice between this node and one that it calls.
import ./link { Link }
import ./requests { Standing }
import ./state { change, database }
import ./swaps { Notice, Swap, Swaps }
import ./units { Hour, Name }

// Follows what a poll said of the swap. A notice of this node's own can only be drawn out.
pub fn follow(edit swaps: Swaps, name: Name, standing: Standing, now: Hour) {
  // **Rule 2.** This starts a grace period only if the member's own node is ending the swap.
  claim before Swaps.receive_notice(_, noticed, _) {
    noticed == name and standing is :notice | :grace(_)
  }

  // **Rule 2.** A grace period here lasts for the hours that node shows, unless it's over already
  // or is for a notice of this one's, which need only last 2160 hours in all.
  claim if succeeds
      and standing is :grace(left)
      and swaps.by_partner.get(name) is some(swap)
      and swap.notice?.received is some(received)
      and swap.last_hour() is some(last) {
    last >= now + left
      or (old swaps).by_partner.get(name)?.has_ended(now) == true
      or (not swap.has_their_notice() and last >= received + 2160)
  }

  // Whatever that node says, it can't lift a notice of this one's, or change it except by drawing
  // it out to 2160 hours at most.
  claim if (old swaps).by_partner.get(name) is some(earlier)
      and earlier.notice is some(given)
      and given.reason is not :partner_asked {
    swaps.by_partner.get(name) is some(swap)
      and swap.notice is some(notice)
      and notice == Notice { ..given, stretched_to: notice.stretched_to }
      and swap == Swap { ..earlier, notice, their_last_hour: swap.their_last_hour }
      and (notice.stretched_to == given.stretched_to
        or (given.received is some(received)
          and given.stretched_to < notice.stretched_to <= received + 2160))
  }

  claim every other: Name {
    other == name or swaps.by_partner.get(other) == (old swaps).by_partner.get(other)
  }

  match standing {
    :no_swap => {}  // What it showed before that still tells why.
    :active | :notice => swaps.note_their_grace(name, none, now)
    :grace(hours_left) => swaps.note_their_grace(name, hours_left, now)
  }

  swap = swaps.get(name)
  if standing is :notice | :grace(_) and swap.notice is none {
    swaps.give_notice(name, :partner_asked)
    swaps.receive_notice(name, now)
  } else if standing is :active and swap.has_their_notice() and not swap.has_ended(now) {
    swaps.take_notice_back(name, now)
  }
}

// Sends this node's notice, unless the other node is known to have it. Returns true if it did.
pub fn send_own(edit link: Link, standing: Standing) -> Bool {
  // **Rule 2.** The grace period starts only once the member's node has confirmed the notice.
  claim before Swaps.receive_notice(_, noticed, _) {
    noticed == old link.name and requests.leave returned _
  }

  name = copy link.name
  swap = database.state().swaps.get(name)
  notice = swap.notice else return false
  has_arrived = notice.is_sent and notice.received is not none and standing is not :active
  if swap.has_their_notice() or has_arrived { return false }

  // This comes first, since a LEAVE whose reply is lost may still have taken effect.
  change(state => state.swaps.mark_notice_sent(name))
  requests.leave(edit link)
  change(state => {
    // The owner may have pardoned the member meanwhile, and even given a new notice.
    if state.swaps.get(name).notice?.is_sent == true {
      state.swaps.receive_notice(name, state.hour)
    }
  })

  true
}
