# Reviews

## 2027-01-07, at 538b01d

### What I tried
- On the built node: odd numbers, text and addresses; strangers and wrong roles; a node calling itself; store files cut short or removed; and a pieces folder that went missing and came back.
- Six writers and two callers at once on two nodes, through 45 kills. All 2,695 confirmed pieces came back, with no strikes.
- Both slow/ scripts, with 100,000 pieces on a RAM disk. They pass.
- In scenes that I didn't commit, with two real nodes on a simulated clock: notices, pardons, absences, lost disks, differing lengths and a slow line.

### Bugs
All five were seen in those scenes. Each starts with `SPACE 1000` on both nodes, and my accepted `OFFER ana cordoba 80 100`. So my node calls, and Ana's knows me as `rosa`. "The slow line" is a relay that takes 100 seconds over each small piece, as 16 MiB would at 1.3 Mbit/s, and passes all else at once.

**1. Pieces are discarded hours into a renewed grace period, though both nodes have the same length.**
- Input: we swap a piece each, and both send `GRACE 168`. Ana sends `END rosa`, and I call. After 160 hours we want longer, so we both send `GRACE 1440`. Ana sends `PARDON rosa` and at once `END rosa`. I call, and ten hours pass.
- Right: her piece stays for 1440 hours, from when my node acknowledged the new notice. NOTES.md gives a new notice after a pardon the length that's then set, and rule 2 promises all of it. README.md warns that pieces may go sooner, but its remedy is to agree on a length, which we did.
- Seen: after the call, her `PARTNERS` says `hours_left=1440` and mine `hours_left=8`. Ten hours later her `FETCH` gets `ERR missing`, while she sees `hours_left=1430`, and her `REPORT` still counts that copy.

**2. A caller under notice gets strikes for pieces that it may not collect, and they can end a sound swap.**
- Input: Ana adds two pieces, and my node is killed during the first download. It's off for 470 hours, in which another member polls hers daily, so I have one strike and a notice for absence. Then my node starts, and stays on.
- Right: no more strikes, and the notice lifts at 30%. NOTES.md says "Nothing is deposited under notice, and a copy that misses its check for that reason isn't a strike."
- Seen: my node never collects the pieces. After 40 hours her line for me has `strikes=2`, and after 210 it has `availability=31 … strikes=3 reason=failed_checks`. After 725 the swap has ended on both nodes.
- A shorter way: Ana adds a piece, and I send `END ana` before the next call. I have one strike after 73 hours, and three after 373.

**3. During a long upload, sound copies miss their checks, and an honest node that's always on gets a strike.**
- Input: my node holds 10,000 of Ana's pieces. 47 hours after they passed, I add 13,000, which go over the slow line. Both nodes stay on.
- Right: her checks are answered within their 72 hours, since each takes a line of text. Nobody gets a strike.
- Seen: after four days her `REPORT` has `weak=4200 unprotected=5800`, and I have `strikes=1`. All count again only on the eighth day. There was no second strike in 15 days. 3,500 of hers and 3,000 of mine are enough for the strike, and give none without the delay.
- The other way round: she holds 10,000 of mine, and adds 3,000. After 80 hours my `REPORT` has `unprotected=4000`, and she has a strike for checks that my node never asked, against rule 6.

**4. A called node gets a strike for a check that it was never asked, because the caller was off.**
- Input: I add a piece and call over the slow line, and my node is killed 20 seconds into the deposit. Ana's stays on for ten more hours, and then she goes away. Mine starts again and counts 74 hours, with another member polling daily.
- Right: `strikes=0`. Rule 6 says that she isn't blamed for my node's being off, and README.md that a check missed by being away is no strike. Her node was sent no `PROVE`, and refused nothing.
- Seen: `ana:missed` and `strikes=1`.

**5. `RESTORE` brings back a forgotten piece, though no disk was lost.**
- Input: Ana holds my piece, and her node goes off. I send `GRACE 168`, `FORGET` for the piece, `END ana` and `TOLD ana`. After 170 counted hours she's back, and I send `OFFER` again, `CALL ana` and `RESTORE ana`.
- Right: `restored=0`. README.md excepts "forgotten ones that have yet to be withdrawn".
- Seen: the call doesn't withdraw it. The reply is `OK restored=1 failed=0`, and it's in `PIECES` again.

### For the owner to decide
These may be deliberate, but each could hurt someone. I saw them all happen.
- **A short `GRACE` on the caller undoes a long one on the called node.** Ana chose 1440, and I chose 168. I came back from a month away, to her notice for absence. My node discarded her pieces a week later, before I could reach 30%. She saw `hours_left=1270`, and her `REPORT` still counted the copy.
- **A notice from the other side isn't logged.** After my `END` and a call, Ana's log had nothing about it. She has to look at `PARTNERS` within what may now be a week.
- **A brief fault leaves a piece unprotected until it's added again.** One `GET` while the pieces folder was missing made a piece `wanted`. With the folder back, `GET` returned it, but it stayed `wanted` and wasn't placed, even after a restart. No partner had it to return.
- **A piece that's gone everywhere can show as `weak`.** With its file removed on both nodes, a call failed to fetch it, and `RESTORE` said `failed=1`. `PIECES` still said `wanted weak copies=1 … ana:passed`.
- **One node under three names is three copies.** With the same address and token in three `PEER`s, and three towns in the offers, one stored copy showed as `protected`.
- **A partner needn't keep anything.** One took all the free space in its first offer, deposited my piece back on my node, and passed its check with `PROVE`.
- **Three members can block every fetch,** even with no swap. While they trickled deposits, another's `FETCH` got `ERR busy`.
- **A lone partner who has quit keeps its space.** With `GRACE 168`, `END` and `TOLD`, it still had `hours_left=143` after 400 hours. That's the small disk that `GRACE` was meant for.
- **`RESTORE` stored a piece that I never added,** and **the token from `PEER` can be read in the data folder,** both as README.md warns.
