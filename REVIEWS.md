# Reviews

## 2027-01-09, at d4094c3
I found one small bug, and none in the tally, the credits or the sealing of bids.

I read the server and the page, and ran the built program by its calls and in Chromium. I tried odd numbers in the allowance form, double clicks, reloads and Back, two tabs and two directors on one form, and sessions that end or change hands. I also tried a visitor and a member on a director's calls, ten allowances at once, a kill across a deadline, a mail relay that refuses one leader, and Korean and control characters in mail. The largest cases were eight strikes with 303 groups and bids of up to a billion, and a statement of 152 lines on a phone. I didn't try backups or a full disk.

Below, Etch, Optics and Memory start with 1,000 credits each. "The usual bids" on ALD, SEM and Prober are (600, 0, 50), (50, 550, 200) and (50, 300, 200).

### Bug: an unsealed bid isn't dropped when its leader leaves the screen
- **Input:** in an open round, Etch's leader types 777 for ALD and 55 for SEM, and doesn't seal them. They click Groups and then Rounds, and someone presses the browser's Back twice.
- **Right answer:** 0, 0 and 0. NOTES.md says that a bid that isn't sealed "is dropped if the leader leaves the screen, since computers may be shared".
- **What it did:** the form shows 777, 55 and 0. Also, if the round is canceled while 432 is typed, a notice says "You had typed: “432”", and stays up on other screens.
- **Reach:** only in that tab, while the leader is still signed in. After a reload or a sign-out the form had no amounts, and I found none in the browser's local or session storage.

### For the owner to decide
I saw each of these. README.md or NOTES.md allows or names all but the first and the last.

1. **A carry-over limit can make bluffing pay.** With the usual bids, SEM wins. If Etch bids (1,000, 0, 0) instead, ALD wins and Etch pays 750. After the next allowance, of 1,000 with a limit of 0, every group has 1,000 either way, so Etch got its instrument for nothing. The ticket asks for this expiry. But NOTES.md still says that a group can't do better than to bid honestly, and "How it works" says "There's no need to bluff".
2. **Credits can expire that the director wasn't shown.** With a limit of 500, the form said "No group would lose any credits". Its tab went offline, Etch was given 5,000 from elsewhere, and the director confirmed. Once the tab was back, 4,600 of Etch's credits expired with no second question. An allowance can't be undone.
3. **An expiry can block a strike.** After the usual bids, an allowance of 100 with a limit of 0 leaves Etch unable to pay 300, so SEM can't be struck. The director has to give Etch credits or set the round aside. The allowance form doesn't warn of this.
4. **The groups' screen can give the wrong limit.** Give Fall 2027's allowance with a limit of 700, and then Spring 2027's with 100. Every group was just cut to 100, but the screen says "Each group carried over at most 700 credits".
5. **An allowance with a limit can be refused during a round though nobody would end up with less,** as 1,000 with a limit of 700 is. That's the open question in NOTES.md.
6. **A director can decide a round.** Mine replaced the leader of Memory, which hadn't bid, and gave it 5,000, and its bid of 6,000 won. Everyone can see those two acts, as they can each strike. Disabling a leader, who then can't change their bid, left nothing on the round's record.
7. **Two groups can win for free.** Bids of 1,000 each on ALD, against 900 on SEM, cost neither anything.
8. **A canceled round's bid can still be read in the data folder.**
9. **A stand-in can pass for the leader whom they replace.** The round's record adds "(a different person)" if the two names match, but not for "cy" and "cy " with a space at the end. The line then reads cy, cy.

## 2027-01-09, a second look, at a03a82f
I found two bugs, both in forms, and again none in the tally, the credits or the secrecy of bids. The groups and "the usual bids" are as above.

I looked where the first review didn't, using the built program by its calls and in Chromium, and scenes where days had to pass.
- **The page:** editing, moving and removing candidates, two directors on one draft, one leader on two devices, odd numbers in a bid, touch, other languages and time zones, and screens left open across a deadline or a strike. On 120 random sets of bids, with ties and billions, the practice screen's winner and charges matched a plain model.
- **Accounts:** repeated and expired invitations, two directors who demote each other at once, ADMIN_EMAIL set to a member's address, and a leader's bid sent again under its key by someone else.
- **Data:** a journal that's cut short, altered, missing, reached through a link or opened twice, and writes that fail across a deadline. I upgraded from two earlier releases in the middle of a round. Going back was refused, as README.md warns, and lost nothing.
- **Time:** the end of a term, a clock that's set back, and a mail relay that's down for days.

Backups still haven't been tried, since `stet deploy docker` needs a tool that isn't installed here.

### Bug: scrolling on a phone changes a bid that has been typed
- **Input:** Optics and Memory have sealed the usual bids. On a touch screen of 390 by 700, Etch's leader types 600, 0 and 50. They swipe straight up to reach "Seal the bid", and press it. The swipe happens to begin on the slider under ALD, near its right end and away from its knob.
- **Right answer:** the page scrolls, and 600, 0 and 50 are sealed, since that's what they entered. SEM wins, and Etch pays nothing.
- **What it did:** the page scrolled, and ALD's amount became 921 as its field left the screen. The only sign was the small print, "The most that you could pay is 921". That bid was sealed, ALD won, and Etch paid 750.
- **Reach:** each candidate has such a slider, across nearly the whole width of a phone. I saw this with Chromium's touch emulation, and had no real phone.

### Bug: a round with no bids can't be held again once its term is over
- **Input:** the Spring 2027 round's deadline is August 31 at 18:00, and nobody bids. On September 1, the director clicks "Prepare the next round".
- **Right answer:** the form offers Spring 2027, which has had no instrument. NOTES.md says that if nobody bids more than 0, "the director can hold another round for that term". The form does offer a past term whose round was set aside.
- **What it did:** it offers only Fall 2027 to Spring 2029, so a second try would use up another term's round. The same goes for a spring round that's canceled in September.

### For the owner to decide
I saw each of these, and none is in the first review. NOTES.md allows or names the first four.

1. **The allowance form makes it easy to give a later term's by mistake.** Once this term's is given, the form opens on the next term with the amount filled in, so one click gives it, with no warning that the term hasn't begun. That can't be undone, so it can't be given again with a limit when its term comes.
2. **A group whose leader can't sign in looks like any other.** I opened a round with one leader disabled and another who hadn't accepted their invitation. The form gave no warning, the round said only "Waiting", and the groups' screen named both as leaders. The disabled one got no mail.
3. **A strike can charge a retired group, and nobody is mailed for it.** After the usual bids, I retired Etch and struck SEM. Etch paid 300. The form didn't say that it was retired, and its former leader heard nothing.
4. **A mistyped price is final.** Typing 45 and pressing Enter recorded "Bought for ₩45" for good.
5. **Mail is given up after three days.** With the relay down for 48 hours, a leader still heard that bidding was open. After 80 hours they never did, though the round had three days left, and the director's screen said nothing of it.
6. **A disabled director's invitations still work.** One invited a second address as a director, and was then disabled. That link still made a director, who could sign in. It's listed under People, where it can be withdrawn.
7. **Two groups can seem to have the same name.** "Etch" followed by an invisible direction mark (U+200E) was accepted beside "Etch", and so was a name of just a Hangul filler (U+3164). Only a director can enter those.
