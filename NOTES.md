# Notes

## Rules that must always hold

### Who may see and do what
- A **visitor** sees nothing but the sign-in screen. People join by invitation.
- A **member** of the lab sees the groups, their credits and statements, the rounds and the results.
- A **group leader** is a member who also bids for one group. Nobody else can bid for it, and a director leads no group.
- Only a **director** invites people, changes groups, gives or takes credits, and prepares, opens, extends, closes or cancels a round. A round also closes by itself at its deadline.
- Only a director takes a **step** on a decided round: recording the purchase, striking the winner, or setting the round aside.
- Any director can demote or disable another. If that one has joined, every invitation for a director is withdrawn, whoever sent it, and no other invitation or account is touched. The director who did it is told each name and address until they dismiss that, and can invite those people again. Demoting or disabling anyone else withdraws nothing.

### Bids
- Until the close, nobody can see a bid's amounts but the person who placed it. That includes the director. The bids of a canceled round are never shown.
- Whether a change of leader or an early close is refused, and in what words, never depends on anyone's sealed amounts.
- Once a group has bid in a round, only the person who placed that bid can change it. They bid for no other group in that round, and don't become a director before it ends.
- A group that has bid keeps its leader until the round ends, even if the bid is all zeros or the leader's account is disabled. The bid counts either way.
- No amount in a bid is more than its group's credits. Only one instrument wins, so a group with 500 credits may bid 500 on several.
- A leader can place or change their bid until the close, and never after the deadline.
- Scrolling never changes a bid. Only a mouse moves a bid's slider, and a phone or a tablet has none.
- Amounts that aren't sealed last only while their leader stays on the open round's screen, since computers may be shared. They're dropped without asking when the leader leaves or reloads it, or the round ends. They're never stored on the device, shown again, or quoted in a notice.

### Rounds
- Only one round is open at a time.
- A term has at most one round that's open, awaiting purchase or bought.
- Once a round is open, its candidates don't change, and its deadline only moves later. Once that has passed, it can't be extended or canceled.
- No round closes before its deadline while an active group hasn't bid. A bid of all zeros counts, and a group with no leader and no bid is still waiting. The director's screen names the groups that are waiting, and so does the refusal.
- An open round can always close at its deadline. A group that hasn't bid by then counts as bidding 0.
- Every change of leader while a round is open is on that round's record, which is never altered. Adding a group with a leader counts as one.
- An ended round's bids, results and steps are never altered. All that can change is that a decided round, which awaits purchase, gains a step. None follows a purchase or a setting aside.
- No winner is struck while any round is open. The other two steps can be taken then.
- A step happens whole or not at all, and not if another was taken since the director opened its form.

### The outcome
- A first result has one line for each active group, with its sealed bid and the credits that it had at the close.
- The result after a strike is what the same bids would have given had the struck candidates never been listed. It has the first result's groups, even if since retired. If no candidate is left with a bid above 0, the round is set aside.
- The instrument with the highest total wins. A tie goes to the one that's listed first, in an order that's shown before anyone bids. If nobody bids more than 0, nothing is chosen.
- A group pays the others' highest total for any instrument, minus their total for the winner. So a group that only broke a tie pays 0.
- A group pays only if a different instrument would have won without it.
- A group never pays more than it bid for the winner.
- A group's charges for a round, less its refunds, always equal its charge in the standing result, or 0 if there's none. An adjustment by hand is never a refund.
- In a round, a group that acts alone can't do better than to bid what each instrument is really worth to it, if its credits allow. That doesn't cover credits that are about to expire under a carry-over limit, with which bidding more can get it an instrument for nothing.

### Credits
- No group's credits go below zero or above a billion, even between a refund and the new charge. A step that would do either is refused, naming the groups.
- A group's credits are the sum of its statement, and no line of a statement is changed or removed.
- A term's allowance is given once, even if its round is set aside. Every active group gets the same amount, just once.
- Nobody can take credits away while a round is open. That includes an expiry, even if the allowance would make up for it. So an allowance with a limit is then only accepted if no active group holds more than the limit, and otherwise its form says that it has to wait.
- Credits expire only as an allowance with a carry-over limit is given, and by exactly what an active group held above that limit. A retired group loses nothing, and nothing expires if the allowance is refused.
- No group loses credits to an expiry that the director wasn't shown. The allowance's form lists who would lose how many, and follows other people's changes. The allowance is refused if any loss is more or less than the form showed as they confirmed, but not for a change that alters no loss. The refusal says so, the form shows the losses as they are now, and they can confirm again.

## Other rules that a user would notice

### People and groups
- A person leads at most one group, and no two groups have the same name. Two people may, so the director chooses a leader by their email address.
- Someone who leads a group can't be made a director, or have their invitation withdrawn.
- A group is retired, and not deleted, and only between rounds. It keeps its statement, but has no leader, gets no allowance and can't bid.
- A group that's added after an allowance doesn't get it. The director adjusts its credits instead, and gives a reason that everyone can read.

### Allowances
- Credits that are paid or that expire go to nobody.
- A carry-over limit is a whole number from 0 to a billion, and starts blank on every form. The group gets the whole allowance after the expiry, and the ceiling of a billion is judged then.
- An expiry's line on the statement comes just before the allowance's. It isn't in "Paid so far", and nobody is mailed.
- A limit applies once. A later refund is paid in full, and doesn't bring back what expired.
- The groups' screen gives the latest allowance's limit, if it had one. The latest is the one for the latest term, whichever was given last.

### Holding a round
- Times are Korean time (KST). The spring term begins on March 1, and the fall term on September 1. A deadline is at most a year away.
- A round needn't be held in its term. The director can decide a later term's round, or give its allowance, today, and can't undo that.
- A round that has no bids, is canceled or is set aside frees its term. If that term is over, a new round's form still offers it, once and after the coming ones, until it has a round that's open, awaiting purchase or bought.
- A round has 2 to 8 candidates, with different names. Everyone can read its draft.
- Candidates that a director has typed stay on that device until they're saved or canceled.
- Only the amounts are sealed. Everyone can see which groups have bid, by whom and when, and at the close they see every amount.
- A round's screen shows its record to everyone, however the round ends. Each change has the group, the old and new leaders, the director and the time, with the names as they were then. If the same edit renamed the group, that's its new name.
- If an earlier release changed a group's leader after it had bid, and that round is still open, the bid counts as it stands. The new leader can't read it or change it.

### After a round is decided
- The price of a purchase has the limits of a candidate's.
- A strike gives each group back its charge, and then takes its new one. Setting aside only gives back. Each such line on a statement leads to the round.
- Before confirming a step, the director sees what will be chosen, and each group's refund and new charge. That form and a refusal have the groups' names as they are now. Every result has those at the close.
- Everyone sees a round's steps in order, each with its reason or price, its time and the director's name as it was then, and can read every earlier result. A reason has up to 200 characters, and isn't blank.
- A candidate keeps its letter after another is struck. "Try other bids" leaves out those that were struck.
- A group's "Paid so far" is less its refunds, and "Rounds tipped" leaves out a round for which it has had everything back.

### Mail
- Leaders get an email when a round opens, is extended or ends.
- Whoever leads a group as a step is taken gets an email about it, with their group's refund and new charge. If an email about a result or a step is held up past a later strike or setting aside, it also says what the lab's choice is by then.
- If a group's leader is changed during a round, the old and the new one each get an email. The new one's has the deadline, if the round is still open by then.
- None of these goes to someone whose account is disabled when it's sent.
