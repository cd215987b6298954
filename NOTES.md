# Notes

## Open questions
- **Who calls whom?** The brief has partners call this node, and never the reverse. So the node dials nobody, and a partner's side of a swap is a client of the protocol in README.md. Two nodes don't call each other by themselves.
- **When has a partner had notice?** Here it's when the partner acknowledges it, or when the owner records having told them some other way. A member whose computer has died is the one who most needs the backup, so a notice that reached nobody starts no grace period, and that space stays promised until the owner acts.
- **How long is the grace period?** The brief doesn't say. Here it's 720 hours in which the node is running, since pieces can't be fetched while it's off. That's 30 days on a computer that's always on, and longer on any other.
- **Who says where a partner is?** The partner does, in its offer. The node takes its word, and shows the owner.

## Rules that must always hold
1. I never promise more space than I set aside.
2. My pieces on this node are discarded only after I've had notice and a full grace period, unless I withdraw them myself.
3. A copy that failed its latest spot check never counts toward my protection.
4. A piece that the node confirmed comes back byte for byte, even after a power cut, and only to whoever stored it.
5. No partner stores more than it was promised.
6. I'm never blamed for the node's own faults, such as its being off or its own copy being damaged.
