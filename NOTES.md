# Notes

## Open questions
- **Who calls whom?** The brief has partners call this node, and never the reverse. So the node dials nobody, and a partner's side of a swap is a client of the protocol in README.md. Two nodes don't call each other by themselves.
- **When has a partner had notice?** Here it's when the partner acknowledges it, or when the owner records having told them some other way. A member whose computer has died is the one who most needs the backup, so a notice that reached nobody starts no grace period, and that space stays promised until the owner acts.
- **How long is the grace period?** The brief doesn't say. Here it's 720 hours in which the node is running, since pieces can't be fetched while it's off. That's 30 days on a computer that's always on, and longer on any other.
- **Should a partner be trusted to keep its copy at home?** A spot check shows that it can get at the bytes, and not where they are. It can deposit the owner's piece back on this node and answer with `PROVE`, and that copy counts. Refusing such a deposit wouldn't help, since it could be encrypted first. Timing the answers might.
- **Should an answer that the node couldn't judge stop a copy from counting?** If the node's own copy is damaged, the answer is dropped and the earlier pass stands for up to 72 more hours, even if the answer was junk. Otherwise an honest partner's copy would stop counting.
- **Should the owner approve each swap?** Whoever has a token may trade. One offer may take all the free space, on a promise that's tested only as pieces are placed. A partner whose swap has ended may propose another with no strikes, so to keep one out, remove its token after the grace period.
- **Should the node reserve the space on disk?** It doesn't check that the disk has what's set aside, and its own copies of the owner's pieces come on top of that. So a promised deposit can get `ERR full`.

## Rules that must always hold
1. I never promise more space than I set aside.
2. My pieces on this node are discarded only after I've had notice and a full grace period, unless I withdraw them myself.
3. A copy that failed its latest spot check never counts toward my protection.
4. A piece that the node confirmed comes back byte for byte, even after a power cut, and only to whoever stored it.
5. No partner stores more than it was promised.
6. I'm never blamed for the node's own faults, such as its being off or its own copy being damaged.
7. A partner is told to delete a piece of mine only if I forgot it, and never while the node is asking for it back.
8. At most 24 hours in a row without any poll count against me.
9. A pass that's 120 hours old by the clock never counts toward my protection.
10. Setting the clock forward or back never shortens my grace period or my time to answer.
11. Only I, the owner, can change a swap's location.
12. Wrong tokens stay throttled, so nobody on the Internet can guess mine at speed.

## Other rules
- Each member may have 100,000 pieces, and a piece uses its size rounded up to 4 KiB of a swap.
- Without a token, a partner can't fetch its pieces.
- A swap isn't valued again until the partner proposes new terms. Those have to leave room for what's already stored on both sides.
- A swap under notice takes no deposits and no new terms, but its copies are still checked, and count until it ends. The owner's pardon clears the strikes and starts a new trial week, and coming back from an absence does neither.
- The node's hour starts afresh at each restart. A poll in any part of an hour makes it count, even one from a member with no swap.
- A check that's due by the clock opens at its partner's next poll, up to 100 at a time. As with any check, the hour in which it opens is the first of its 72.
- A pass is aged by the clock as it reads now. So one that lapsed only because the clock was ahead counts again once that's put right, and one that's dated in the future goes by counted hours until the clock catches up.
- A copy stays with its partner until the piece is forgotten or the swap ends, even if it has been replaced and other pieces need the room. A forgotten copy's room is given out again at once, before its release is confirmed.
- While the node's own copy of a piece is damaged, that piece isn't checked or placed, and its copies stop counting as their passes lapse. `ADD` or `RETURN` mends it, and a check that was open starts again. Missing that one is a strike only if the partner polled in a later hour.
- If an answer is left `doubted`, as by a crash, and the partner doesn't send it again, its check is missed.
- A partner deletes a piece of the owner's only when a poll names it, or when its swap has ended. `swap=none` alone isn't a reason, since a node that lost its disk says that too. A poll says `swap=ended` only for a moment, so a partner has to go by `hours_left`, or ask the owner.
- Eight pieces are transferred at a time, and three for one member. Each has 30 minutes. Judging an answer never waits for them. A member's polls are answered one at a time. A request that has waited a minute for a turn gets `ERR busy`.
