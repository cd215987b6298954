# Reviews

## 2027-01-07, at 538b01d

### What I tried
- On the built node: odd numbers, text and addresses; strangers and wrong roles; a node calling itself; store files cut short or removed; and a pieces folder that went missing and came back.
- Six writers and two callers at once on two nodes, through 45 kills. All 2,695 confirmed pieces came back, with no strikes.
- Both slow/ scripts, with 100,000 pieces on a RAM disk. They pass.
- In scenes that I didn't commit, with two real nodes on a simulated clock: notices, pardons, absences, lost disks, differing lengths and a slow line.

### Bugs
All five were seen in those scenes. Each starts with `SPACE 1000` on both nodes, and my accepted `OFFER ana cordoba 80 100`. So my node calls, and Ana's knows me as `rosa`. "The slow line" is a relay that takes 100 seconds over each small piece, as 16 MiB would at 1.3 Mbit/s, and passes all else at once.

**1. Pieces are discarded hours into a renewed grace period, though both nodes have the same length.**
- Input: we swap a piece each, and both send `GRACE 168`. Ana sends `END rosa`, and I call. After 160 hours we want longer, so we both send `GRACE 1440`. Ana sends `PARDON rosa` and at once `END rosa`. I call, and ten hours pass.
- Right: her piece stays for 1440 hours, from when my node acknowledged the new notice. NOTES.md gives a new notice after a pardon the length that's then set, and rule 2 promises all of it. README.md warns that pieces may go sooner, but its remedy is to agree on a length, which we did.
- Seen: after the call, her `PARTNERS` says `hours_left=1440` and mine `hours_left=8`. Ten hours later her `FETCH` gets `ERR missing`, while she sees `hours_left=1430`, and her `REPORT` still counts that copy.

**2. A caller under notice gets strikes for pieces that it may not collect, and they can end a sound swap.**
- Input: Ana adds two pieces, and my node is killed during the first download. It's off for 470 hours, in which another member polls hers daily, so I have one strike and a notice for absence. Then my node starts, and stays on.
- Right: no more strikes, and the notice lifts at 30%. NOTES.md says "Nothing is deposited under notice, and a copy that misses its check for that reason isn't a strike."
- Seen: my node never collects the pieces. After 40 hours her line for me has `strikes=2`, and after 210 it has `availability=31 … strikes=3 reason=failed_checks`. After 725 the swap has ended on both nodes.
- A shorter way: Ana adds a piece, and I send `END ana` before the next call. I have one strike after 73 hours, and three after 373.

**3. During a long upload, sound copies miss their checks, and an honest node that's always on gets a strike.**
- Input: my node holds 10,000 of Ana's pieces. 47 hours after they passed, I add 13,000, which go over the slow line. Both nodes stay on.
- Right: her checks are answered within their 72 hours, since each takes a line of text. Nobody gets a strike.
- Seen: after four days her `REPORT` has `weak=4200 unprotected=5800`, and I have `strikes=1`. All count again only on the eighth day. There was no second strike in 15 days. 3,500 of hers and 3,000 of mine are enough for the strike, and give none without the delay.
- The other way round: she holds 10,000 of mine, and adds 3,000. After 80 hours my `REPORT` has `unprotected=4000`, and she has a strike for checks that my node never asked, against rule 6.

**4. A called node gets a strike for a check that it was never asked, because the caller was off.**
- Input: I add a piece and call over the slow line, and my node is killed 20 seconds into the deposit. Ana's stays on for ten more hours, and then she goes away. Mine starts again and counts 74 hours, with another member polling daily.
- Right: `strikes=0`. Rule 6 says that she isn't blamed for my node's being off, and README.md that a check missed by being away is no strike. Her node was sent no `PROVE`, and refused nothing.
- Seen: `ana:missed` and `strikes=1`.

**5. `RESTORE` brings back a forgotten piece, though no disk was lost.**
- Input: Ana holds my piece, and her node goes off. I send `GRACE 168`, `FORGET` for the piece, `END ana` and `TOLD ana`. After 170 counted hours she's back, and I send `OFFER` again, `CALL ana` and `RESTORE ana`.
- Right: `restored=0`. README.md excepts "forgotten ones that have yet to be withdrawn".
- Seen: the call doesn't withdraw it. The reply is `OK restored=1 failed=0`, and it's in `PIECES` again.

### For the owner to decide
These may be deliberate, but each could hurt someone. I saw them all happen.
- **A short `GRACE` on the caller undoes a long one on the called node.** Ana chose 1440, and I chose 168. I came back from a month away, to her notice for absence. My node discarded her pieces a week later, before I could reach 30%. She saw `hours_left=1270`, and her `REPORT` still counted the copy.
- **A notice from the other side isn't logged.** After my `END` and a call, Ana's log had nothing about it. She has to look at `PARTNERS` within what may now be a week.
- **A brief fault leaves a piece unprotected until it's added again.** One `GET` while the pieces folder was missing made a piece `wanted`. With the folder back, `GET` returned it, but it stayed `wanted` and wasn't placed, even after a restart. No partner had it to return.
- **A piece that's gone everywhere can show as `weak`.** With its file removed on both nodes, a call failed to fetch it, and `RESTORE` said `failed=1`. `PIECES` still said `wanted weak copies=1 … ana:passed`.
- **One node under three names is three copies.** With the same address and token in three `PEER`s, and three towns in the offers, one stored copy showed as `protected`.
- **A partner needn't keep anything.** One took all the free space in its first offer, deposited my piece back on my node, and passed its check with `PROVE`.
- **Three members can block every fetch,** even with no swap. While they trickled deposits, another's `FETCH` got `ERR busy`.
- **A lone partner who has quit keeps its space.** With `GRACE 168`, `END` and `TOLD`, it still had `hours_left=143` after 400 hours. That's the small disk that `GRACE` was meant for.
- **`RESTORE` stored a piece that I never added,** and **the token from `PEER` can be read in the data folder,** both as README.md warns.

## 2027-01-07, at 1d77e41
The code is the same as in the review above, so I looked where that one didn't.

### What I tried
- TLS on the built node: RSA, EC, Ed25519, version 1 and expired certificates, IPv6, a killed TLS helper, and strangers who filled every slot. Also 12 SIGTERMs around calls with 16 MiB pieces, odd tokens files, and commands that were cut short. None showed a bug.
- Six built nodes on a RAM disk, with 100,000 pieces placed three times, and placed again after an `END`. Each of those calls took under 90 seconds, and the totals were right.
- Piece files that are lost while the records survive, restoring from two members, writes that fail, a second swap with the same member, and nodes that run for part of the day.

I didn't fill a real disk. Whatever takes hours was seen in scenes that I didn't commit, with real nodes on a simulated clock.

### Bugs
In each, my node makes the calls, and the others know me as `rosa`.

**1. `RESTORE` reports nothing to do when my piece files are gone, and the pieces can then be lost for good.**
- Input: Ana holds my pieces. My data/pieces folder is lost, and the records beside it survive. I start the node, even with `DATA_THERE=1`, and send `RESTORE ana`.
- Right: they're all fetched. README.md says that it fetches "the pieces that node lists and yours lacks or wants".
- Seen, on the built node: `OK restored=0 failed=0`. The folder stays empty, `PIECES` says `here`, `REPORT` says `wanted=0`, and the log says nothing about it. A piece is restored only after something has tried to read it, such as a `GET`.
- In a scene, my file was removed with 20 hours of her grace period left, and `RESTORE` gave the same reply. A day later she had discarded the only copy, and `GET` got `ERR wanted`.

**2. A second swap is ended for absence, because of hours in which my node never called.**
- Input: my swap with Ana ends, and my node counts 720 more hours with no swap, so it makes no calls. Then my `OFFER ana cordoba 80 100` is accepted. Her node runs for 16 hours a day for eight days, and then all the time.
- Right: the swap stays active. She answered in two thirds of the hours in which she was called, and rule 6 says that she isn't blamed for my node's faults. The same hours in a first swap give `availability=66` and no notice.
- Seen: her line starts at `availability=0`, and after a week has `availability=15 … reason=unavailable`. The next call sends `LEAVE`, so the notice stays even at 59%. The swap then ends on both nodes, and both sides' pieces are discarded.

**3. A called node whose files are gone gets them back at about 150 an hour, and gives the honest caller a strike.**
- Input: my node holds 16,000 small pieces of Ana's, which have passed. Her piece files are removed, and her records survive. Both nodes stay on, on a fast line.
- Right: her checks show the loss after 48 hours, and the pieces then go back in a call or two. I get no strike, since rule 6 says that I'm never blamed for her node's own copy being damaged.
- Seen: about 100 go back in a call at best. Three days after the checks opened, she had 9,756 files, her `REPORT` had `unprotected=13881 wanted=0`, and I had `strikes=1`. All my copies were sound. If my node runs for eight hours a day, 6,000 pieces are enough for the strike.

**4. A piece that I forget between two restores keeps its room at the second member, and the log's advice brings it back.**
- Input: Ana and Beto each hold my two pieces of 1 MiB, in swaps of 2 MiB. I lose my disk, and offer again to both. I send `RESTORE ana`, `FORGET` for one piece, and `RESTORE beto`. Then I add a new piece of 1 MiB, and call both.
- Right: the forgotten piece is withdrawn from both, and the new one takes its room. Beto's node listed it while mine knew it as forgotten, and README.md says that `RESTORE` skips "forgotten ones that have yet to be withdrawn".
- Seen, on the built node: Beto keeps it, and refuses the new piece with `ERR quota`. The log says "send RESTORE beto". That gets `restored=1`, the forgotten piece is in `PIECES` again, and the new one gives way to it. No swap ended, as one did in bug 5 above.

**5. When my node can't write a piece, one call downloads it over and over.**
- Input: Ana adds five pieces of 16 MiB, and I add 2,000 small ones. My node's writes of hers fail, by a file size limit of 8 MiB that stood in for a nearly full disk. I send `CALL ana`.
- Right: five downloads at most. NOTES.md says that a call "collects each piece once at most, and stops collecting when it has taken as much as the swap holds".
- Seen, on the built node through a counting relay: 21 `COLLECT`s for each piece, and 1,680 MiB in that one call, for a swap of 100 MiB.

### For the owner to decide
These may be deliberate, but each could hurt someone. I saw them all happen.
- **A copy that both nodes have found damaged can count as one of the three.** One byte of Ana's copy of a 4 MiB piece changed, and after I lost my disk, `RESTORE ana` said `failed=1`. I restored it from Beto, and sent `RESTORE ana` again. Her copy passed checks on other blocks, and was never mended. After 200 hours the piece was `protected`, while her `FETCH` gave `ERR damaged`.
- **Agreeing on a length isn't enough if one node runs for fewer hours.** Both had 720, and Ana's ran for six hours a day. I came back from a month away, to her notice for absence. My node discarded her piece after 30 days, before I could reach 30%. She saw `hours_left=534`, and her `REPORT` still counted the copy.
- **A called node's holiday ends its swap, however long `GRACE` is.** Both had 1440, and Ana was off for 25 days. The first call after that sent `LEAVE`. A month later she had `availability=100`, and the grace period was still running. It takes both owners' pardons to stop it.
- **Answered calls keep the hours running for those who can't reach my node.** With no incoming poll at all, as when a router stops forwarding the port, my calls to Ana used up Beto's whole grace period, and his piece was discarded.
- **An old piece that can't be restored holds its room, and I can't withdraw it.** `FORGET` got `ERR missing`, and `RECALL` and then `FORGET` withdrew nothing. Each call uploaded a new 16 MiB piece in full, only to get `ERR quota`.
- **After I lose my disk, my old terms may be declined, so my node can't poll.** Once another member in my town had joined Ana, the same `OFFER` got `declined in_use`. After her `LOCATE rosa funes` it got `declined moved`, since my node always proposes its `--home`.
