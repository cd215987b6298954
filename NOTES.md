# Notes

## Rules that must always hold
1. I never promise more space than I set aside, and no partner stores more than it was promised.
2. A partner's pieces are discarded only after notice and a full grace period, unless it withdraws them. Nothing shortens that period. It has the length that was set when it started, and lasts for any more hours that a called node last showed, up to 2160 at a time. If the notice is mine, that's up to 2160 from the start of the period.
3. A copy never counts toward my protection if it failed its latest spot check, or if its pass is 120 hours old by the clock.
4. A piece that the node confirmed comes back byte for byte, even after a power cut, and only to whoever stored it.
5. A partner is never blamed for this node's own faults, such as its being off or its own copy being damaged. At most 24 hours in a row without any poll count against a partner, and setting the clock never shortens its grace period or its time to answer.
6. A missed check is a strike only if the partner had a fair chance at it, which is a poll that came with a day to spare. Whichever side calls, it has no such chance while:
   - notice keeps the piece from it, and through the hour in which that notice lifts. A copy that it has taken is still checked under notice, and missing that is a strike, unless the copy has failed and is waiting to be sent again.
   - my old pieces may be using its room. That's from its node's `ERR quota` until the hour in which it takes the piece or gives another refusal. For a member who calls, it's the hours before a `RESTORE` that found old pieces, if it hasn't taken the copy.
   - a long call keeps the deposit waiting, unless its node has refused it during that check.
   - its node knows no swap, through the hour of the latest `swap=none`.
7. One accident is one strike. Strikes are at least 120 hours apart, and a loss earns no second one so long as the partner gets at least 100 pieces back in every 72 hours. A node that knows no swap earns one at most for that, until I offer again.
8. A partner is told to delete a piece of mine only if I forgot it, and never while the node is asking for it back.
9. No partner can change its swap's location. Only I can, with `LOCATE`.
10. Only my pardon, or an accepted `OFFER` of mine that begins a swap, gives a member's availability a fresh start.
11. Only I can change the length of the grace period, and it's always from 168 to 2160 hours.
12. Wrong tokens stay throttled, so nobody on the Internet can guess mine at speed.
13. A call sends my token and pieces only to a node with the certificate that I named, unless I said `plain`. No reply and no line of the log has that token.
14. Whatever a called node says, it can't make mine store more of its pieces than I offered it, or delete any piece but its own. `RESTORE` is the exception to the first, and has no limit but my 100,000 pieces.
15. A node that hangs or sends junk holds up no other member's calls or requests.
16. After a `RESTORE` with `failed=0`, every listed piece that I haven't forgotten is sound on my disk.
17. However long a call's transfers take, the checks that fall due meanwhile are asked and answered in time, on both sides.

## Other rules

### Hours and availability
- The node's hour starts afresh at each restart. A poll in any part of an hour makes it count, even one from a member with no swap. My own requests don't. The log says when the count stops and when it starts again.
- After a pardon under 20%, a member's first week starts at once if it has a swap, and otherwise at its next poll or accepted offer. A swap that has ended, and is still being cleared out, counts as none.

### Offers
- A swap's location is the one in its first accepted offer. `ending` comes before `moved`, and `moved` before any other reason to decline. A declined offer changes nothing.
- A swap isn't valued again until the partner proposes new terms. Those have to leave room for what's already stored on both sides.
- A partner whose swap has ended may propose another, with no strikes and from any location. To keep one out, remove its token after the grace period, since it needs the token to fetch its pieces.
- My `OFFER` holds no space while it waits for its answer. If the space has gone by then, or the member has proposed its own swap, the offer is refused here though the other node accepted it, and the log says so. If that node answers `ERR called`, so does `OFFER`.

### Copies and checks
- A copy is taken once its node has confirmed the deposit, answered a check on it or listed it. It then stays until the piece is forgotten or the swap ends, even if it has been replaced and other pieces need the room. A forgotten copy's room is given out again at once, before its release is confirmed.
- A check that's due by the clock opens at its partner's next poll, up to 100 at a time. As with any check, the hour in which it opens is the first of its 72.
- A poll lists the oldest open checks first. If there are more than 100, those that can be answered without a download come before the others. The copies that a loss may include come next, starting from a random one, and those that have to be collected last.
- A pass is aged by the clock as it reads now. So one that lapsed only because the clock was ahead counts again once that's put right, and one that's dated in the future goes by counted hours until the clock catches up. A pass that an earlier release saved without a date is lapsed, and its check is due. A lapse earns no strike and causes no new placement, and the clock decides nothing else.
- If an answer is left `doubted`, as by a crash, and the partner doesn't send it again, its check is missed.
- While the node's own copy of a piece is damaged, that piece isn't checked or placed. An answer is dropped even if it was junk, and earlier passes stand until they lapse. `ADD` or `RETURN` mends it, and a check that was open starts again, counting only the polls in later hours.

### Losses
- A loss begins with a wrong answer or a `lost` copy, and covers the copies that haven't been sent or passed since. A piece is back when it's collected or deposited again, and new pieces don't count toward the 100. If a copy fails after it's back, that's a new loss. One that's found within 120 hours of a strike gets its own only if its copies are still failing after those.
- `swap=none` is a strike if a copy had been sent, unless the last other standing that node showed since my latest accepted offer was `swap=grace` or `swap=ended`. Nothing is placed, collected or released there until an `OFFER` is accepted again, and meanwhile the lost copies miss their checks.

### Notice
- A swap under notice takes no new pieces and no new terms on either side, and its copies count until it ends. A notice that's neither acknowledged, confirmed as a `LEAVE` nor recorded with `TOLD` starts no grace period, and that space stays promised until I act.
- My pardon clears the strikes and starts a new trial week. Coming back from an absence does neither, and a third strike turns a notice for absence into one that stays.
- My notice counts as sent from just before `LEAVE` goes out, and is sent again whenever the other node says `swap=active`.
- A called node's notice is acknowledged. Unless there's one here already, it shows as `partner_asked`, with a grace period from that call, and lifts if that node says `swap=active` again. My `END` or a third strike makes it mine, and the period keeps its start and the hours that it has.
- The hours that a called node last showed also hold for a period that starts here afterward, as by `TOLD`. A `swap=grace` with no `hours_left` shows none. A period that has already ended here isn't drawn out, and my `GRACE` stays as it is.

### Requests
- A partner's `GRACE` gets `ERR forbidden` whatever follows it, even if I would get `ERR syntax`.
- Eight pieces are transferred at a time, and three for one member. Each has 30 minutes. Judging an answer never waits for them. A member's polls are answered one at a time. A request that has waited a minute for a turn gets `ERR busy`.
- After about 30 wrong tokens, a public address gets `ERR busy`, and one more try every 2 seconds. That doesn't apply to a token of 16 bytes or more, or to a local or private address.

### Calls
- `OFFER`, `CALL`, `RESTORE` and the node's own calls go one at a time for each member, and mine wait for as long as that takes. A call moves one piece at a time, outside the eight transfers.
- A call fails after two minutes of silence, 30 minutes on one request, a reply that isn't in the protocol, or a refused `HELLO`, `POLL`, `PROPOSE` or `LIST`. After any other refusal that closes the connection, it dials again.
- A call stops if `PEER` changes that member's details. One that was saved as `plain` isn't called while the node runs with TLS.
- A call ends when a poll brings nothing new. It collects each piece once at most, and stops collecting when it has taken as much as the swap holds. If I'm asked about a piece that I lack or can't read, it collects that again.
- A call checks each piece as soon as it has deposited it. A called node's `ERR missing` or `ERR damaged` fails a check as `lost`. A copy that's `lost` or `wrong` is sent again at the next call, and one that's `missed` is only checked again. Any other refusal settles nothing, and is tried again at each call, while the check's 72 hours go on running. For `ERR quota` the log tells me to send `RESTORE`. Such copies don't stop new placements until there are 100 of them.
- Twice an hour, a long call stops between transfers to answer and ask every open check. It takes turns at collecting a page of pieces, and at returning, fetching and depositing for up to four hours each. While pieces are moving, it tries a failed or refused copy again after four hours or more.

### Restoring
- A long `RESTORE` from a member whose swap I offered polls as well, so it passes notice on and does a partner's work. My own deposits and withdrawals wait for the next call.
- `RESTORE` doesn't fetch a wanted piece whose file reads back after all, and that piece is no longer wanted. A read that fails for a reason that may pass has the piece fetched, but doesn't make it wanted.
- A piece that `RESTORE` can't fetch is wanted even if my node had no record of it, so it's in `PIECES` and `REPORT` until it's returned or I forget it.
- `RESTORE` notes each listed piece that I have, even one that it didn't fetch. It becomes a copy at a poll under a swap with room for it, even under notice, and is withdrawn if I forget it. If it's gone at its first check, that's a strike, even if that node rightly discarded it because its old swap ended before my new offer.
- Copies that haven't been taken give way to those pieces, but only as many as they need, and no release is sent for them. One that was collected gives way last.
- At a member who calls, the room of pieces that `RESTORE` listed and didn't get is held back until the next `RESTORE` or the end of the swap.
