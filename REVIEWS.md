# Reviews

## 2027-01-09, at d4094c3
I found one small bug, and none in the tally, the credits or the sealing of bids.

I read the server and the page, and ran the built program by its calls and in Chromium. I tried odd numbers in the allowance form, double clicks, reloads and Back, two tabs and two directors on one form, and sessions that end or change hands. I also tried a visitor and a member on a director's calls, ten allowances at once, a kill across a deadline, a mail relay that refuses one leader, and Korean and control characters in mail. The largest cases were eight strikes with 303 groups and bids of up to a billion, and a statement of 152 lines on a phone. I didn't try backups or a full disk.

Below, Etch, Optics and Memory start with 1,000 credits each. "The usual bids" on ALD, SEM and Prober are (600, 0, 50), (50, 550, 200) and (50, 300, 200).

### Bug: an unsealed bid isn't dropped when its leader leaves the screen
- **Input:** in an open round, Etch's leader types 777 for ALD and 55 for SEM, and doesn't seal them. They click Groups and then Rounds, and someone presses the browser's Back twice.
- **Right answer:** 0, 0 and 0. NOTES.md says that a bid that isn't sealed "is dropped if the leader leaves the screen, since computers may be shared".
- **What it did:** the form shows 777, 55 and 0. Also, if the round is canceled while 432 is typed, a notice says "You had typed: “432”", and stays up on other screens.
- **Reach:** only in that tab, while the leader is still signed in. After a reload or a sign-out the form had no amounts, and I found none in the browser's local or session storage.

### For the owner to decide
I saw each of these. README.md or NOTES.md allows or names all but the first and the last.

1. **A carry-over limit can make bluffing pay.** With the usual bids, SEM wins. If Etch bids (1,000, 0, 0) instead, ALD wins and Etch pays 750. After the next allowance, of 1,000 with a limit of 0, every group has 1,000 either way, so Etch got its instrument for nothing. The ticket asks for this expiry. But NOTES.md still says that a group can't do better than to bid honestly, and "How it works" says "There's no need to bluff".
2. **Credits can expire that the director wasn't shown.** With a limit of 500, the form said "No group would lose any credits". Its tab went offline, Etch was given 5,000 from elsewhere, and the director confirmed. Once the tab was back, 4,600 of Etch's credits expired with no second question. An allowance can't be undone.
3. **An expiry can block a strike.** After the usual bids, an allowance of 100 with a limit of 0 leaves Etch unable to pay 300, so SEM can't be struck. The director has to give Etch credits or set the round aside. The allowance form doesn't warn of this.
4. **The groups' screen can give the wrong limit.** Give Fall 2027's allowance with a limit of 700, and then Spring 2027's with 100. Every group was just cut to 100, but the screen says "Each group carried over at most 700 credits".
5. **An allowance with a limit can be refused during a round though nobody would end up with less,** as 1,000 with a limit of 700 is. That's the open question in NOTES.md.
6. **A director can decide a round.** Mine replaced the leader of Memory, which hadn't bid, and gave it 5,000, and its bid of 6,000 won. Everyone can see those two acts, as they can each strike. Disabling a leader, who then can't change their bid, left nothing on the round's record.
7. **Two groups can win for free.** Bids of 1,000 each on ALD, against 900 on SEM, cost neither anything.
8. **A canceled round's bid can still be read in the data folder.**
9. **A stand-in can pass for the leader whom they replace.** The round's record adds "(a different person)" if the two names match, but not for "cy" and "cy " with a space at the end. The line then reads cy, cy.
