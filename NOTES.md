# Notes

## Open questions
- Should a caller that lost pieces it had taken be spared under notice too? Its node can't collect them again then, which rule 24 would excuse. But the ticket has taken copies checked as before, so for now their missed checks are strikes, even partway through a recovery. Only one that has failed and is waiting to be sent again is spared.
- Should a caller be able to say that it lacks a piece? It can't, so rule 25 is only likely to hold for the sound copies of one that has lost over 100 others. README.md says how.

## Rules that must always hold
1. I never promise more space than I set aside.
2. My pieces on this node are discarded only after I've had notice and a full grace period, unless I withdraw them myself.
3. A copy that failed its latest spot check never counts toward my protection.
4. A piece that the node confirmed comes back byte for byte, even after a power cut, and only to whoever stored it.
5. No partner stores more than it was promised.
6. I'm never blamed for the node's own faults, such as its being off or its own copy being damaged. Rule 8 gives the limit for an outage.
7. A partner is told to delete a piece of mine only if I forgot it, and never while the node is asking for it back.
8. At most 24 hours in a row without any poll count against me.
9. A pass that's 120 hours old by the clock never counts toward my protection.
10. Setting the clock forward or back never shortens my grace period or my time to answer.
11. No partner can change its swap's location. Only I can, with `LOCATE`.
12. Wrong tokens stay throttled, so nobody on the Internet can guess mine at speed.
13. A call sends my token and pieces only to a node with the certificate that I named, unless I said `plain`.
14. Whatever a called node says, it can't make mine store more than I offered it, or delete any piece but its own.
15. A node that hangs or sends junk holds up no other member's calls or requests.
16. No reply and no line of the log has the token that I gave with `PEER`.
17. Once I've restored, the room that my old pieces take never earns a partner a strike.
18. A node that knows no swap earns one strike at most for that, until I offer again.
19. Only the owner's pardon, or an accepted `OFFER` of the owner's that begins a swap, gives a member's availability a fresh start.
20. Only I can change the length of the grace period, and it's always from 168 to 2160 hours.
21. Nothing shortens a grace period. It keeps the length that was set when it started, unless rule 23 draws it out.
22. After a `RESTORE` with `failed=0`, every listed piece that I haven't forgotten is sound on my disk.
23. My node keeps a called member's pieces for the hours that its node last showed, up to 2160 at a time. If the notice is mine, that's up to 2160 from the start of the period.
24. Nobody gets a strike for a piece that notice kept it from collecting.
25. However long a call's transfers take, the checks that fall due meanwhile are asked and answered in time, on both sides.
26. One loss is one strike, so long as the partner gets at least 100 pieces back in every 72 hours.

## Other rules
- A notice that's still waiting for its grace period gets the length that's set when that starts, and so does a new notice after a pardon.
- A partner's `GRACE` gets `ERR forbidden` whatever follows it, even if the owner would get `ERR syntax`.
- A notice that's neither acknowledged, confirmed as a `LEAVE` nor recorded with `TOLD` starts no grace period, and that space stays promised until the owner acts.
- Whoever has a token may trade, with no approval from the owner. One offer may take all the free space, on a promise that's tested only as pieces are placed.
- A partner whose swap has ended may propose another, with no strikes and from any location. To keep one out, remove its token after the grace period.
- If the node's own copy is damaged, an answer is dropped even if it was junk, and the earlier pass stands until it lapses.
- Each member may have 100,000 pieces, and a piece uses its size rounded up to 4 KiB of a swap.
- Without a token, a partner can't fetch its pieces.
- A swap isn't valued again until the partner proposes new terms. Those have to leave room for what's already stored on both sides.
- A swap under notice takes no deposits and no new terms, but its copies are still checked, and count until it ends. The owner's pardon clears the strikes and starts a new trial week, and coming back from an absence does neither.
- Under notice, whichever side calls, a missed check is no strike if that copy hasn't been taken, or has to be sent again after a failure. Once the notice lifts, only polls in later hours count toward one.
- A poll lists the oldest open checks first. If there are more than 100, those that can be answered without a download come before the others. The copies that a loss may include come next, starting from a random one, and those that have to be collected last.
- A loss begins with a wrong answer or a `lost` copy, whichever side calls, and covers the copies that haven't been sent or passed since. A piece is back when it's collected or deposited again, and new pieces don't count toward the 100. If a copy fails after it's back, that's a new loss. One that's found within 120 hours of a strike gets its own only if its copies are still failing after those.
- A member under 20% whose swap has ended, and is still being cleared out, is pardoned as one with no swap.
- The node's hour starts afresh at each restart. A poll in any part of an hour makes it count, even one from a member with no swap.
- A check that's due by the clock opens at its partner's next poll, up to 100 at a time. As with any check, the hour in which it opens is the first of its 72.
- A pass is aged by the clock as it reads now. So one that lapsed only because the clock was ahead counts again once that's put right, and one that's dated in the future goes by counted hours until the clock catches up.
- A copy that its partner has taken stays until the piece is forgotten or the swap ends, even if it has been replaced and other pieces need the room. A forgotten copy's room is given out again at once, before its release is confirmed.
- While the node's own copy of a piece is damaged, that piece isn't checked or placed, and its copies stop counting as their passes lapse. `ADD` or `RETURN` mends it, and a check that was open starts again. Missing that one is a strike only if the partner polled in a later hour.
- If an answer is left `doubted`, as by a crash, and the partner doesn't send it again, its check is missed.
- A partner deletes a piece of the owner's only when a poll names it, or when its swap has ended. `swap=none` alone isn't a reason, since a node that lost its disk says that too. A poll says `swap=ended` only for a moment, so a partner has to go by `hours_left`, or ask the owner.
- Eight pieces are transferred at a time, and three for one member. Each has 30 minutes. Judging an answer never waits for them. A member's polls are answered one at a time. A request that has waited a minute for a turn gets `ERR busy`.

## Other rules for calls
- `OFFER`, `CALL`, `RESTORE` and the node's own calls go one at a time for each member, and the owner's wait for as long as that takes. A call moves one piece at a time, outside the eight transfers.
- A call fails after two minutes of silence, 30 minutes on one request, a reply that isn't in the protocol, or a refused `HELLO`, `POLL`, `PROPOSE` or `LIST`. After any other refusal that closes the connection, it dials again.
- A call stops if `PEER` changes that member's details. One that was saved as `plain` isn't called while the node runs with TLS.
- An offer holds no space while it waits for its answer. If the space has gone by then, or the member has proposed its own swap, the offer is refused here though the other node accepted it, and the log says so. If that node answers `ERR called`, so does `OFFER`.
- A call ends when a poll brings nothing new. It collects each piece once at most, and stops collecting when it has taken as much as the swap holds.
- Twice an hour, a long call stops between transfers to answer and ask every open check. It takes turns at collecting a page of pieces, and at returning, fetching and depositing for up to four hours each. While pieces are moving, it tries a failed or refused copy again after four hours or more.
- A copy that a long call kept waiting to be deposited still misses its check. That's a strike only if its node refused it.
- A long `RESTORE` from a member whose swap I offered polls as well, so it passes notice on and does a partner's work. My own deposits and withdrawals wait for the next call.
- If I'm asked about a piece that I lack or can't read, the call collects it again.
- Copies that a call can't settle don't stop new placements until there are 100 of them. A copy that missed its check is checked again, and not sent again.
- A copy that's refused as `ERR quota` is tried again at each call, and misses its checks like any other. It can earn a strike again only by polls from the hour in which its node takes it or gives another refusal.
- `swap=none` is a strike if a copy had been sent, unless the last other standing that node showed since my latest accepted offer was `swap=grace` or `swap=ended`. Nothing is placed, collected or released there until an `OFFER` is accepted again, and meanwhile the lost copies miss their checks. No poll up to the hour of the latest `swap=none` counts toward a strike for a missed check.
- Nothing is deposited or collected under notice. A third strike turns the other node's notice into one of mine.
- The hours that a called node last showed also hold for a period that starts here afterward, as by `TOLD`. A `swap=grace` with no `hours_left` shows none. A period that has already ended here isn't drawn out.
- When the other node's notice becomes mine, by `END` or a third strike, the period keeps its start and the hours that it has. From then on the limit of 2160 from that start applies.
- My notice counts as sent from just before `LEAVE` goes out, and is sent again whenever the other node says `swap=active`.
- `RESTORE` has no limit but the owner's 100,000 pieces, so rule 14 is about the other node's own pieces.
- `RESTORE` doesn't fetch a wanted piece whose file reads back after all, and that piece is no longer wanted. A read that fails for a reason that may pass has the piece fetched, but doesn't make it wanted.
- A piece that `RESTORE` can't fetch is wanted even if my node had no record of it, so it's in `PIECES` and `REPORT` until it's returned or I forget it.
- `RESTORE` notes each listed piece that I have, even one that it didn't fetch. It becomes a copy at a poll under a swap with room for it, even under notice, and is withdrawn if I forget it.
- A piece that `RESTORE` listed and that's gone at its first check is a strike, even if that node rightly discarded it because its old swap ended before my new offer.
- Only as many copies give way as the kept pieces need, and no release is sent for them. A copy is taken once its node has confirmed the deposit, answered a check on it or listed it. One that was only collected gives way last.
- At a member who calls, the room of pieces that `RESTORE` listed and didn't get is held back until the next `RESTORE` or the end of the swap. That member's polls from before a `RESTORE` that found old pieces don't count toward a strike for a copy that it hasn't taken.
