# Pay Only If You Tip It

This is a web app for a lab that can buy one shared instrument each term. Its research groups choose the instrument by bidding credits, and a group only pays if its bid changed the outcome.

The lab's director gives every group an allowance of credits, and opens a round. Each group's leader seals a bid on every candidate, and the highest total wins. The app then reruns the choice without each group in turn, charges those that tipped it, and shows everyone why.

[SPEC.md](SPEC.md) is the brief, and [NOTES.md](NOTES.md) has the rules in full.

## Your first round
You need Stet, and Node 22.15 or later. Start the server from this folder, and leave it running.

    ADMIN_EMAIL=you@example.com ADMIN_PASSWORD=a-long-password stet run

It saves everything in the folder data/, and prints its mail in the terminal instead of sending it. Without those two settings it still starts, but has no accounts.

You'll play the director and these three leaders. The last three columns are their bids.

| Leader | Email | Group | ALD | SEM | Prober |
|-|-|-|-:|-:|-:|
| ann | ann@example.com | Etch | 600 | 0 | 50 |
| bo | bo@example.com | Optics | 50 | 550 | 200 |
| cy | cy@example.com | Memory | 50 | 300 | 200 |

1. **Sign in.** Open http://127.0.0.1:8080, and enter the address and password from the command. That account is the director.
2. **Invite the leaders.** Under People, press "Invite someone", enter ann's name and email, and press "Send invitation". Do the same for bo and cy. The terminal prints a link for each, which you'll need in step 6.
3. **Add the groups.** Under Groups, press "Add a group", enter Etch, choose ann as its leader, and press "Add". Do the same for Optics and Memory.
4. **Give the allowance.** Press "Give an allowance". The form suggests 1,000 credits for this term, so just press "Give to every group".
5. **Open the round.** Under Rounds, press "Prepare a round", and then "Add a candidate" to get a third row. Name the instruments ALD, SEM and Prober, and press "Save the draft". Press "Open the bidding", keep the deadline that it suggests, and press "Open".
6. **Bid.** Open ann's link in a private window, so that the director stays signed in. Enter a password such as a-long-password, press "Set password" and then "Sign in with it", and sign in as ann@example.com. Enter her three amounts, and press "Seal the bid". Do the same with bo's link, and then cy's.
7. **Close the round.** It would close by itself at its deadline, but every group has now bid. In the director's window, press "Close now" and then "Close and decide".
8. **Read the charges.** The totals are 700 for ALD, 850 for SEM and 450 for Prober, so SEM wins. The screen says "Optics and Memory tipped it, and paid 450 credits in all." Below that, it reruns the choice without each group, and gives these figures.

| Group | Winner without it | The others' highest total | Their total for SEM | It pays | It has left |
|-|-|-:|-:|-:|-:|
| Etch | SEM | 850 | 850 | 0 | 1,000 |
| Optics | ALD | 650 | 300 | 350 | 650 |
| Memory | ALD | 650 | 550 | 100 | 900 |

To see a charge on a group's statement, press the group's name under Groups.

The round now awaits purchase. The director can record the purchase, strike a winner that can't be bought so that the same bids choose again, or set the round aside. The credits that are left carry over to the next term, unless the director puts a limit on that with the next allowance. Anyone in the lab can replay the round with "Try other bids", or practice under "How it works".

## What's proved and what's tested
A proof covers every case, and a test only those that it tries. For a director, the main things that are proved are these:
- The instrument with the highest total wins. A group only pays if another would have won without it, and never pays more than it bid for the winner.
- A round's result comes from exactly the bids that were sealed, and those are never altered once it has ended.
- Only a group's leader can bid for it, in time and within its credits. Only one round is open at a time, and it can always be closed once its deadline has passed.
- A group's credits always equal the sum of its statement, and no line of that is ever changed or removed.

The secrecy of the bids is proved in part, and tested for the rest. The screens, signing in and the mail are only tested. All of the proofs take it on trust that Stet's own libraries, such as its store, work as they say.

The rest of this section gives the details, and uses four terms. The *tally* works out a winner and the charges from the bids. A round gets its *first result* as it closes. A director can then take a *step*: recording the purchase, striking the winner, or setting the round aside. The *standing result* is the one that counts now.

**Proved of the tally, for any bids from up to four billion groups:**
- The highest total wins, and a tie goes to the candidate that's listed first.
- A group's charge is the others' highest total minus their total for the winner. It's never more than the group bid for the winner, and is 0 unless another candidate would have won without it.
- In a round, no bid does better for a group than what each candidate is really worth to it. That assumes that it would have kept the credits that it pays. If they're about to expire under a carry-over limit, bidding more can get it an instrument for nothing. Nor does the proof cover groups that collude, can't afford an honest bid, or expect a strike.
- After a strike, a struck candidate never wins, and no group pays more than it bid for the new winner. There's no new winner just when nobody bid more than 0 on what's left.

**Proved of every change that the server saves:**
- Only one round is open at a time. A term has at most one round that's open, awaiting purchase or bought. Nothing ties a round's term to the date.
- Only a group's leader places its bid, and only before the deadline. Each saved bid is for the open round and an active group, has an amount for each candidate, and stays within the group's credits. A canceled round's bids are never counted.
- A group that has bid keeps its leader until the round ends. Only the person who placed a bid changes it, and they bid for no other group in that round.
- Every change of leader during a round is recorded, with the true group, leaders, director, names and time. That record is never changed or removed.
- No round closes before its deadline while an active group hasn't bid.
- No credits are taken away or expire, and no group is retired, while a round is open.
- An open round's candidates never change, and its deadline never moves earlier.
- An ended round's bids, results and steps are never altered. A round that awaits purchase can gain one step at a time, with the true time and director's name, and none follows a purchase or a setting aside.
- Only a director changes a group or someone else's name, gives or takes back credits, or changes a round. The exception is that a round closes by itself once its deadline has passed.
- A first result has one line for each active group, with its name, bidder, sealed bid and credits at the close. Its winner and charges are the tally's. A round closes with no winner if nobody bid more than 0, and only then.
- A purchase keeps the standing result and moves no credits. A round that's set aside has no standing result.
- No winner is struck while a round is open. A strike's result has the same groups and bids as the one before it, with the tally's winner and charges among the candidates that aren't struck.
- A group's charges for a round, less its refunds, equal its charge in the standing result, or 0 if there's none.
- A group is only charged or refunded for a round in a change that decides it, strikes its winner or sets it aside. Each charge and each refund is one line that names the instrument, and there's none for 0. What a group then has left is what the new result says it had, less what it paid.
- A group's credits are the sum of its statement, whose lines are never changed or removed. A term's allowance is only given in one change, in which every active group gets the same amount, once.
- Credits only expire in the change that gives an allowance with a limit, so none do if it's refused. Each active group then loses exactly what it held above the limit, in one line that names the term and the limit. There's no line for 0, and a retired group loses nothing.

Those rules don't say that a saved bid, limit or other entry is the one that was typed. That's only tested, as are the time on a result and the order of a statement or a record.

**Proved of giving an allowance:** if it's accepted, each group loses exactly what the director's call said that it would, and a group that the call left out loses nothing. It's only tested that the form sends the losses that it shows, and that an allowance whose losses haven't changed is accepted.

**Proved of the check on credits before a strike or a setting aside:** it refuses just when a refund would take a group above a billion, or a group couldn't then pay its new charge. That a refusal names the right groups is only tested, and so is refusing a form that was opened before another step.

**Proved of roles:** only one function changes a member's role, and it never makes a director of someone who has a sealed bid. It's only tested that it goes by the current bids, and that a director never leads a group. Only one function disables an account. That disabling or demoting a director withdraws the invitations for directors is only tested, on each kind of account and in races.

**Proved of the close:** a round whose deadline has passed can always be closed, whatever the server has saved. That assumes that Stet's store works, and says nothing of a full disk or memory. That the close starts on time, and that unsent mail can't hold it up, is only tested.

These proofs start from an empty server. A new release checks the data that it finds, and won't start if that would stop a close. It doesn't check that old charges match their results. Changes of leader that were made before the app kept a record aren't on one.

**Sealed bids:**
- The compiler checks that only three places can read one: the rules, the close, and a function that's proved to return it only to the signed-in person who placed it. That doesn't stop new code from testing a guess at a bid, or from closing a copy of the round.
- It's proved that these calls get the same reply or refusal whatever amounts someone else has sealed, and don't copy those amounts anywhere else in the data: reading the groups, credits or rounds, bidding, adjusting credits, canceling a round, trying a strike while a round is open, setting a role, and adding, editing or retiring a group. Nor do any amounts affect whether an early close is refused, or in what words. The proof, in src/secrecy_proof.stet, doesn't cover a call that panics, or the mail that one sends. A test fails until each new call is listed as proved or as tested.
- The other calls, including giving an allowance, are only tested, by playing a round with two different bids and comparing all that the director, another leader, a new leader and a visitor are sent. One test checks that an amount reaches no mail or log. Nothing checks how long a reply takes.
- It's only tested that scrolling changes no amount, and that unsealed amounts aren't shown again. Those tests use Chromium and its touch emulation, and no real phone. A bid's fields say that they hold a one-time code, since Stet keeps and quotes other typing, so a phone may suggest a code there.
- Bids aren't encrypted, so whoever can read the server's disk or a backup can read them, even after their round is canceled.

**Only tested:** everything else. That includes that a valid call is accepted, that a round can close early once every group has bid, accounts, mail, races, crashes, and all that the page shows. Generated rounds, allowances, steps and changes of leader are compared with plain models. Races are tried with several timings, and crashes at a sample of the points around a deadline, in a strike and in an allowance, but neither in every way. One test follows the round above, press by press. Two start on data that earlier releases wrote: src/before_limits.journal has no carry-over limits, and src/unsent_mail.journal has mail of each kind waiting.

## Limits
The director is trusted to run the lab fairly. They can't read a sealed bid or replace one. They can give credits during a round, call it off, or change the leader of a group that hasn't bid, all of which everyone sees. Once the bids are public, they can strike winners until one that they prefer stands, though everyone sees each strike and its reason. Nothing checks a reason or a price. They can also disable a leader's account, which isn't on the round's record.

The app also has these limits:
- Nothing stops groups from colluding. If two each bid 1,000 against another's 900, they win and neither pays.
- "How it works" says that there's no need to bluff, and doesn't mention that bluffing can pay with credits that are about to expire.
- Mail that can't be delivered is given up after about three days, and the director isn't told.
- As a round opens, the director isn't warned that a leader is disabled or hasn't accepted their invitation.
- Once this term's allowance is given, its form opens on the next term with the amount filled in. One press gives that too, with no warning, and it can't be undone or given again with a limit.
- An expiry can leave a group too poor for the charge that a strike would bring, and the allowance's form doesn't warn of that. The director then has to give the group credits, or set the round aside.
- A strike can charge a group that has since been retired. Its form doesn't say that the group is retired, and nobody is mailed for that group.
- The price that's recorded for a purchase is final, even if it was mistyped.
- Names can look alike. A director can give a group a name that seems blank, or that differs from another's by an invisible character. A round's record says when a new leader has exactly the old one's name, but not when the two differ by a space at the end.

## Working on it
    stet run --watch   # serves the page at http://127.0.0.1:8081, and reloads it as you edit
    stet test          # runs the tests, and `--scripts` also opens the built app in Chromium
    stet prove         # proves the claims
    stet accept        # records the saved types, after they change

With `--watch`, change 8080 to 8081 in a link that the terminal prints. [AGENTS.md](AGENTS.md) says what to keep in mind as you change the code.

Start reading at share/tally.stet, which decides a round, and share/strikes.stet, which decides it again. src/ledger.stet moves the credits, and src/steps.stet has the director's three steps. src/state.stet has the data and lists its rules, src/rules.stet defines them, and src/access.stet says who may do what. The screens are in site/src/. Four files in src/ never run, and are only there for the prover: guarantees.stet, ledger_invariants.stet, closing_proof.stet and secrecy_proof.stet.

The page uses Stet's look, data_table, sortable, dialog, toasts, menus, tooltips, relative_time, avatar and icons. Stet has no charts, so the bars are plain CSS. It leaves out combobox, since a plain select suits a lab's few people, and tabs, since a result is read from top to bottom, and an earlier one unfolds under the step that ended it.

## Putting it online
For a hosting service, run `stet release --verify --target x86_64-linux-gnu` and then `stet deploy docker`, which adds a Dockerfile and out/backup. Ship everything in out/, and give it these settings. `stet doc DEPLOY BACKUPS` has the rest.
- HOST=0.0.0.0 serves other machines, and PORT is 8080 by default. HOSTS lists the names that people call it by, separated by commas, such as notes.example.com or a router's nas.lan or nas.fritz.box. The server refuses any other, apart from an address or a local name such as localhost.
- STET_BEHIND_PROXY=https says that a proxy in front of it handles TLS. With no proxy, as on a local network, set it to `none`. Passwords and cookies then travel unencrypted.
- DATA is the folder that it saves in, which has to be on a disk that lasts. After the first start, set DATA_THERE=1, so that it won't start empty if that disk is missing. Back it up with `out/backup --from FOLDER --to NEW_FOLDER`, and never with cp. That command hasn't been tried on this app's data, so try restoring a backup before you rely on one.
- ADMIN_EMAIL and ADMIN_PASSWORD add a director. Use an address that's yours, since its mail can reset the password. If no director can sign in, a new address adds another.
- SMTP is the mail relay's HOST:PORT, and SMTP_LOGIN is user:password@HOST if it needs a login. MAIL_FROM is the sender's address, and SITE_URL is where a mail's links lead.

Back up before you upgrade from a release that has no carry-over limits. Allowances are now saved in a new form, so going back takes that backup. If an earlier release disabled or demoted a director, look under People for invitations that they may have left, since an upgrade withdraws none.
