# Notes

## Open questions
- **Who calls whom?** The brief has partners call this node, and never the reverse. So the node dials nobody, and a partner's side of a swap is a client of the protocol in README.md. Two nodes don't call each other by themselves.
- **When has a partner had notice?** Here it's when the partner acknowledges it, or when the owner records having told them some other way. A member whose computer has died is the one who most needs the backup, so a notice that reached nobody starts no grace period, and that space stays promised until the owner acts.
- **How long is the grace period?** The brief doesn't say. Here it's 720 hours in which the node is running, since pieces can't be fetched while it's off. That's 30 days on a computer that's always on, and longer on any other.
- **Who says where a partner is?** The partner does, in its offer. The node takes its word, and shows the owner.

## Rules that must always hold
1. I never promise more space than I set aside.
2. My pieces on this node are discarded only after I've had notice and a full grace period, unless I withdraw them myself.
3. A copy that failed its latest spot check never counts toward my protection.
4. A piece that the node confirmed comes back byte for byte, even after a power cut, and only to whoever stored it.
5. No partner stores more than it was promised.
6. I'm never blamed for the node's own faults, such as its being off or its own copy being damaged.
7. A partner is told to delete a piece of mine only if I forgot it, and never while the node is asking for it back.

## Other rules
- Each member may have 100,000 pieces, and a piece uses its size rounded up to 4 KiB of a swap.
- The node keeps its own copy of each of the owner's pieces. That isn't part of the space set aside, and the node doesn't check that the disk really has that space.
- Whoever has a token may trade. A partner whose swap has ended may propose another, so to keep one out, remove its token after the grace period. Without a token it can't fetch its pieces.
- A partner may take all the free space with one offer, and a swap isn't valued again until the partner proposes new terms. Those have to leave room for what's already stored on both sides.
- A swap under notice takes no deposits and no new terms, but its copies are still checked, and count until it ends. The owner's pardon clears the strikes and starts a new trial week, and coming back from an absence does neither.
- The node's hour starts afresh at each restart. It runs even if the owner's Internet connection is down, so after a long outage the owner should pardon whoever is under notice.
- A pass doesn't age while the node is off.
- A spot check shows that a partner can get at the bytes, and not where it keeps them.
- While the node's own copy of a piece is damaged, that piece isn't checked or placed, and its copies stop counting as their passes lapse. An answer that couldn't be judged because of it is dropped, so the earlier pass stands. `ADD` or `RETURN` mends it, and a check that was open starts again. Missing that one is a strike only if the partner polled in a later hour.
- If an answer is left `doubted`, as by a crash, and the partner doesn't send it again, its check is missed.
- A partner deletes a piece of the owner's only when a poll names it, or when its swap has ended. `swap=none` alone isn't a reason, since a node that lost its disk says that too.
- Eight pieces are transferred at a time, and three for one member. Each has 30 minutes. Judging an answer never waits for them. A member's polls are answered one at a time. A request that has waited a minute for a turn gets `ERR busy`.
