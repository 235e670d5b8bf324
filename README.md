# Pay Only If You Tip It

A web app in which a lab's research groups choose one shared instrument each term. The director gives every group an allowance of credits, and opens a round. Each leader seals a bid on every candidate, and the highest total wins. The app then reruns the choice without each group, charges those that tipped it, and shows everyone why. Anyone in the lab can practice on an example, or replay a past round with other bids.

[SPEC.md](SPEC.md) is the brief, and [NOTES.md](NOTES.md) has the rules and their limits.

## Starting it
It needs Stet, and Node 22.15 or later.

    ADMIN_EMAIL=you@example.com ADMIN_PASSWORD=a-long-password stet run --watch

Open http://127.0.0.1:8081 and sign in. That account is the director, and its first screen lists what to do. Everyone else joins by invitation, and `stet run` prints their links in place of mailing them. The server also starts with no settings, but then has no accounts.

    stet test     # runs the tests, and `--scripts` also opens the built app in Chromium
    stet prove    # proves the claims
    stet accept   # records the saved types, after they change

Start reading at share/tally.stet, which decides a round. src/state.stet has the data and lists its rules, src/rules.stet defines them, and src/access.stet says who may do what. The screens are in site/src/. Nothing calls src/closing_proof.stet or src/secrecy_proof.stet, which only hold proofs.

## What's proved and what's tested
**Proved of the tally, for any bids from up to four billion groups:**
- The highest total wins, and a tie goes to the candidate that's listed first.
- A group's charge is the others' highest total minus their total for the winner. It's never more than the group bid for the winner, and is 0 unless another candidate would have won without it.
- In a round, no other bid does better for a group than what each candidate is really worth to it. That says nothing about groups that collude, or a group whose credits are less than that worth.

**Proved of every change that the server saves:**
- Only one round is open at a time. A term has at most one decided round, as counted by an index of terms that's only tested. Nothing ties a round's term to the date.
- Only a group's leader places its bid, and only before the deadline. Each saved bid is for the open round and an active group, has an amount for each candidate, and stays within the group's credits. So a canceled round leaves no bid to count.
- A group that has bid keeps its leader until the round ends. Only the person who placed a bid changes it, and they bid for no other group in that round.
- Every change of leader during a round adds a line to that round's record. A line has the true group, leaders, director, names and time, and is never changed or removed. That the screen shows each change once, in order, is only tested.
- No round closes before its deadline while an active group hasn't bid.
- No credits are taken away and no group is retired while a round is open.
- An open round's candidates never change, its deadline never moves earlier, and a round that has ended never changes.
- Only a director changes a group or someone else's name, gives or takes back credits, or changes a round, except that one may close once its deadline has passed.
- A result has one line for each active group, with its name, bidder, sealed bid and credits at the close. Its winner and charges are the tally's. A round lapses if nobody bid more than 0, and only then. The time on a result is only tested.
- A group is only charged for a round in the change that decides it. Its credits fall by just its charge, so what's left is what the result says it had, less what it paid.
- A group's credits are the sum of its statement, whose lines are never changed or removed. A term's allowance is only given in one change, in which every active group gets the same amount, once.

**Proved of roles:** only one function changes a member's role, and it never makes a director of someone who has a sealed bid. That its callers give it the current data is only tested.

**Proved of the close:** on any data that the server can save, the deadline's job ends a round that's due. It doesn't fail, no rule refuses it, and neither it nor the rules panic. That trusts the store's checks on itself, such as that a new id isn't taken. The proof stops before the change is saved, so it says nothing of a full disk or memory. That the job starts on time, and that unsent mail can't hold it up, is only tested.

These proofs start from an empty server. Rows from a backup or another release are tested as a release starts, which it won't if they would stop a close. Changes of leader that were made before the app kept a record aren't on one.

**Sealed bids:**
- The compiler checks that only three places can read one: the rules, the close, and a function that's proved to return it only to the signed-in person who placed it. That doesn't stop new code from testing a guess at a bid, or from closing a copy of the round.
- It's proved that changing someone else's sealed amounts makes no difference to the reply or the refusal from any query about the groups, credits or rounds, or from bidding, adjusting credits, canceling a round, setting a role, or adding, editing or retiring a group. Nor do those copy the amounts into another table. No bid's amounts affect whether an early close is refused, or in what words. So a guess at a bid in any of these fails the proof, if it changes the answer. The proof doesn't cover a call that panics, or the mail that one sends. src/secrecy_proof.stet lists those calls, and a test fails until a new one is listed as proved or as tested.
- The other calls are only tested, by playing a round with two different bids and comparing all that the director, another leader, a new leader and a visitor are sent. One scene checks that an amount reaches no mail or log. Nothing checks how long a reply takes.
- Bids aren't encrypted, so whoever can read the server's disk or a backup can read them, even after their round is canceled.

**Only tested:** everything else. That includes that a valid call is accepted and saves what was sent, that a round can close early once every group has bid, accounts, mail, races, crashes, and all that the page shows. Generated rounds and changes of leader are compared with plain models. Races are tried with several timings, and crashes at a sample of the points around a deadline, but neither in every way.

The director is trusted to run the lab fairly. They can't read a sealed bid or replace one. They can give credits during a round, call it off, or change the leader of a group that hasn't bid, all of which everyone sees. They can also disable a leader's account, which isn't on the round's record.

## Parts of the page
It uses Stet's look, data_table, sortable, dialog, toasts, menus, tooltips, relative_time, avatar and icons. Stet has no charts, so the bars are plain CSS. It leaves out combobox, since a plain select suits a lab's few people, and tabs, since a result is read from top to bottom.

## Putting it online
For a hosting service, run `stet release --verify --target x86_64-linux-gnu` and then `stet deploy docker`, which adds a Dockerfile and out/backup. Ship everything in out/, and give it these settings. `stet doc DEPLOY BACKUPS` has the rest.
- HOST=0.0.0.0 serves other machines, and PORT is 8080 by default. HOSTS lists the names that people call it by, separated by commas, such as notes.example.com or a router's nas.lan or nas.fritz.box. The server refuses any other, apart from an address or a local name such as localhost.
- STET_BEHIND_PROXY=https says that a proxy in front of it handles TLS. With no proxy, as on a local network, set it to `none`. Passwords and cookies then travel unencrypted.
- DATA is the folder that it saves in, which has to be on a disk that lasts. After the first start, set DATA_THERE=1, so that it won't start empty if that disk is missing. Back it up with `out/backup --from FOLDER --to NEW_FOLDER`, and never with cp.
- ADMIN_EMAIL and ADMIN_PASSWORD add a director. Use an address that's yours, since its mail can reset the password. If no director can sign in, a new address adds another.
- SMTP is the mail relay's HOST:PORT, and SMTP_LOGIN is user:password@HOST if it needs a login. MAIL_FROM is the sender's address, and SITE_URL is where a mail's links lead.
