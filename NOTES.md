# Notes

## Open questions about the spec
There are none.

## Rules that must always hold

### Who may see and do what
- A **visitor** sees nothing but the sign-in screen. People join by invitation.
- A **member** of the lab sees the groups, their credits and statements, the rounds and the results.
- A **group leader** is a member who also bids for one group. Nobody else can bid for it, and a director leads no group.
- Only a **director** invites people, changes groups, gives or takes credits, and prepares, opens, extends, closes or cancels a round. A round also closes by itself at its deadline.
- Disabling or demoting a director who has joined leaves no invitation for a director waiting, whoever sent it. It touches no member's invitation, and no other account that has been accepted.
- Only a director takes a **step** on a decided round: recording the purchase, striking the winner, or setting the round aside.

### Bids
- Until the close, nobody can see a bid's amounts but the person who placed it. That includes the director.
- Whether a change of leader or an early close is refused, and in what words, never depends on anyone's sealed amounts.
- Once a group has bid in a round, only the person who placed that bid can change it. They bid for no other group in that round, and don't become a director before it ends.
- A group that has bid keeps its leader until the round ends, even if the bid is all zeros or the leader's account is disabled. It can still be renamed, and the round called off.
- No bid is more than its group's credits, and nobody can take credits away while a round is open. That includes an expiry, even if the allowance would make up for it.
- No bid is placed or changed after the deadline.
- The bids of a canceled round are never shown.
- Scrolling never changes a bid.
- Amounts that a leader left unsealed are never shown again, or quoted in a notice.

### Rounds
- Only one round is open at a time.
- A term has at most one round that's open, awaiting purchase or bought.
- Once a round is open, its candidates don't change, and its deadline only moves later.
- No round closes before its deadline while an active group hasn't bid. A bid of all zeros counts, and a group with no leader and no bid is still waiting.
- An open round can always close at its deadline.
- Every change of leader while a round is open is on that round's record, which is never altered. Adding a group with a leader counts as one.
- An ended round's bids, results and steps are never altered. All that can change is that a round awaiting purchase gains a step, and none follows a purchase or a setting aside.
- No winner is struck while any round is open.
- A step happens whole or not at all, and not if another was taken since the director opened its form.

### The outcome
- A first result has one line for each active group, with its sealed bid and the credits that it had at the close.
- The result after a strike is what the same bids would have given had the struck candidates never been listed. It has the first result's groups, even if since retired. If no candidate is left with a bid above 0, the round is set aside.
- The instrument with the highest total wins.
- A group pays the others' highest total for any instrument, minus their total for the winner.
- A group pays only if a different instrument would have won without it.
- A group never pays more than it bid for the winner.
- A group's charges for a round, less its refunds, always equal its charge in the standing result, or 0 if there's none. An adjustment by hand is never a refund.
- In a round, a group that acts alone can't do better than to bid what each instrument is really worth to it, if its credits allow. That doesn't cover credits that are about to expire under a carry-over limit, with which bidding more can get it an instrument for nothing.

### Credits
- No group's credits go below zero or above a billion, even between a refund and the new charge. A step that would do either is refused, naming the groups.
- A group's credits are the sum of its statement, and no line of a statement is changed or removed.
- A term's allowance is given once, and every active group gets the same amount, just once. Setting a round aside brings no second one.
- Credits expire only as an allowance with a carry-over limit is given, and by exactly what an active group held above that limit. A retired group loses nothing.
- If an allowance is refused, nothing expires.
- No group loses credits to an expiry that the director wasn't shown. An allowance is refused if any group's loss is more or less than its form showed as they confirmed.

## Other rules that a user would notice
- The limit of a group's credits is on each amount, and not their sum. Only one instrument wins, so a group with 500 credits may bid 500 on several.
- Only a mouse moves a bid's slider, and a phone or a tablet has none.
- A tie goes to the candidate that's listed first, in an order that's shown before anyone bids. A group that only broke a tie pays 0.
- If nobody bids more than 0, nothing is chosen, and the director can hold another round for that term.
- A decided round awaits purchase, even one that an earlier release decided. Recording the purchase moves no credits, and its price has the limits of a candidate's.
- A strike gives each group back its charge, and then takes its new one. Setting aside only gives back. Each is a line on the statement that names the instrument and leads to the round, and there's no line for 0.
- A purchase can be recorded, and a round set aside, while another round is open.
- A round that has no bids, is canceled or is set aside frees its term. If that term is over, a new round's form still offers it, once and after the coming ones, until it has a round that's open, awaiting purchase or bought.
- Before confirming a step, the director sees what will be chosen, and each group's refund and new charge. That form and a refusal have the groups' names as they are now. Every result has those at the close.
- Everyone sees a round's steps in order, each with its reason or price, its time and the director's name as it was then, and can read every earlier result. A reason has up to 200 characters, and isn't blank.
- A candidate keeps its letter after another is struck. "Try other bids" leaves out those that were struck.
- A group's "Paid so far" is less its refunds, and "Rounds tipped" leaves out a round for which it has had everything back.
- Unspent credits carry over to the next term, unless its allowance has a limit. Credits that are paid or that expire go to nobody.
- A carry-over limit is a whole number from 0 to a billion, and starts blank on every form. What a group holds above it expires, and then the group gets the whole allowance. The ceiling of a billion is judged after the expiry.
- An expiry is its own line on the statement, just before the allowance's, and names the term and the limit. There's no line for 0, it isn't in "Paid so far", and nobody is mailed.
- A limit applies once. A later refund is paid in full, and doesn't bring back what expired.
- Before confirming an allowance, the director sees which groups would lose credits, and how many. That follows other people's changes. If it had fallen behind, the refusal says so, the form shows the losses as they are now, and they can confirm again. A change that alters no loss doesn't hold it up.
- While a round is open, an allowance with a limit is only accepted if no active group holds more than the limit. Otherwise the form says that it has to wait.
- The groups' screen gives the latest allowance's limit, if it had one. The latest is the one for the latest term, whichever was given last.
- Only the amounts are sealed. Everyone can see which groups have bid, by whom and when, and at the close they see every amount.
- The director may give credits during a round, even though that can decide the winner.
- The bids are public by the time of a strike, so a director can see what each strike would choose. Nothing checks their reason, or the price that they record.
- Any director can demote or disable another. They're told the name and address on each invitation that this withdraws, until they dismiss that, and those people can be invited again. Disabling or demoting someone who hasn't accepted withdraws nothing.
- Nothing stops groups from colluding. If two each bid 1,000 against another's 900, they win and neither pays.
- A round needn't be held in its term. The director can decide a later term's round, or give its allowance, today, and can't undo that.
- Bids aren't secret from whoever runs the server, even if that's the director. They're on the disk and in backups unencrypted, even if their round is canceled.
- As a round opens, the director isn't warned that a leader is disabled or hasn't accepted their invitation.
- Times are Korean time (KST). The spring term begins on March 1, and the fall term on September 1.
- A round has 2 to 8 candidates, with different names. Everyone can read its draft.
- Candidates that a director has typed stay on that device until they're saved or canceled. A bid that isn't sealed is never stored there, since computers may be shared. It stays while its leader stays on an open round's screen, and is dropped without asking when they leave or reload that, or the round ends.
- Leaders get an email when a round opens, is extended or ends.
- Whoever leads a group as a step is taken gets an email about it, with their group's refund and new charge, unless their account is disabled when it's sent. If an email about a result or a step is held up past a later strike or setting aside, it also says what the lab's choice is by then.
- If a group's leader is changed during a round, the old and the new one each get an email, unless their account is disabled when it's sent. The new one's has the deadline, if the round is still open by then.
- A leader can change their bid until the close. A group that hasn't bid by the deadline counts as bidding 0.
- The bid of a leader whose account is disabled still counts.
- If an earlier release changed a group's leader after it had bid, and that round is still open, the bid counts as it stands. The new leader can't read it or change it.
- A round's screen shows its record to everyone, however the round ends. Each change has the group, the old and new leaders, the director and the time, with the names as they were then. If the same edit renamed the group, that's its new name. Between rounds, nothing is recorded.
- Someone who leads a group can't be made a director, or have their invitation withdrawn.
- A person leads at most one group, and no two groups have the same name. Two people may, so the director chooses a leader by their email address.
- A group is retired, and not deleted, and only between rounds. It keeps its statement, but has no leader, gets no allowance and can't bid.
- A group that's added after an allowance doesn't get it. The director adjusts its credits instead, and gives a reason that everyone can read.
- A deadline is at most a year away, and a group holds at most a billion credits.
- While groups are waiting, the director's screen names them, and so does the refusal of an early close.
- Once its deadline has passed, a round can't be extended or canceled.
