// Proves that what a person is sent doesn't depend on the amounts that someone else has sealed.
// Nothing calls this code.
import calls { Edit, Seen }
import server/backend { Now, Staff, Tx, User }
import server/private_rows { Private }
import ../share/credits { Amounts, Credits }
import ../share/decisions { Explanation }
import ./account
import ./bids
import ./closing
import ./groups { Details }
import ./ledger { Direction }
import ./people
import ./roles { Role }
import ./rounds
import ./schedule
import ./state { Bid, Period, State }
import ./steps

// Other amounts for a group's bid in a round.
pub data Swap { round_id: Text, group_id: Text, amounts: Amounts }

// Returns the same data but for that bid's amounts. It's left alone if this person placed it. A
// director has no bid of their own to see, so their calls pass none.
fn swapped(db: State, user_id: Text?, swap: Swap) -> State {
  var other = copy db
  if db.bids.get((swap.round_id, swap.group_id)) is some(bid) and bid.amounts.owner != user_id {
    amounts = Private(bid.amounts.owner, copy swap.amounts)
    other.bids.put((swap.round_id, swap.group_id), Bid { ..bid, amounts })
  }

  other
}

type Outcome<T, E> = replied(T) | refused(E)

inline fn outcome<T, E>(call: fn() -> T fails E) -> Outcome<T, E> {
  :replied(call() catch refusal { return :refused(refusal) })
}

// ## Queries

// Every query that takes the data. Add a case for each new one.
pub type Query =
  | profile
  | groups
  | group(id: Text)
  | statement(group_id: Text)
  | allowances
  | rounds
  | round(id: Text)
  | current
  | next_draft
  | free_terms

pub fn no_query_tells(db: State, swap: Swap, user: User, now: Now, query: Query) -> ProofOnly<Bool>
    fails nothing {
  claim result

  other = swapped(db, user.id, swap)
  match query {
    :profile => is_same(db, other, it => account.profile(user, it))
    :groups => is_same(db, other, it => groups.list(user, it))
    :group(id) => is_same(db, other, it => groups.one(user, it, id))
    :statement(id) => is_same(db, other, it => ledger.statement(user, it, id))
    :allowances => is_same(db, other, it => ledger.allowances(user, it))
    :rounds => is_same(db, other, it => rounds.list(user, it))
    :round(id) => is_same(db, other, it => rounds.one(user, it, id))
    :current => is_same(db, other, it => rounds.current(user, it))
    :next_draft => is_same(db, other, it => rounds.next_draft(user, it))
    :free_terms => is_same(db, other, it => rounds.free_terms(user, it, now))
  }
}

// Whether a query gets the same reply or the same refusal from both.
inline fn is_same<T, E>(one: State, other: State, ask: fn(State) -> T fails E) -> ProofOnly<Bool> {
  (first, second) = (outcome(() => ask(one)), outcome(() => ask(other)))
  proof_only(identical(first, second))
}

// ## Mutations
// These are the ones that have a reason to look at a bid. access.tests tries the rest.

pub fn bidding_doesnt_tell(
  db: State,
  tx: Tx,
  swap: Swap,
  user: User,
  round_id: Text,
  group_id: Text,
  change: Edit<Amounts>,
) -> ProofOnly<Bool> fails nothing {
  claim result

  acts_the_same(
    db,
    tx,
    user.id,
    swap,
    (it, its_tx) => bids.place(user, edit it, edit its_tx, round_id, group_id, change),
  )
}

pub fn adjusting_doesnt_tell(
  db: State,
  tx: Tx,
  swap: Swap,
  staff: Staff,
  group_id: Text,
  direction: Direction,
  amount: Credits,
  why: Explanation,
) -> ProofOnly<Bool> fails nothing {
  claim result by { cases direction }

  acts_the_same(
    db,
    tx,
    none,
    swap,
    (it, its_tx) => ledger.adjust(staff, edit it, edit its_tx, group_id, direction, amount, why),
  )
}

pub fn canceling_doesnt_tell(
  db: State,
  tx: Tx,
  swap: Swap,
  staff: Staff,
  id: Text,
  why: Explanation,
) -> ProofOnly<Bool> fails nothing {
  claim result

  acts_the_same(
    db,
    tx,
    none,
    swap,
    (it, its_tx) => schedule.cancel(staff, edit it, edit its_tx, id, why),
  )
}

pub fn adding_a_group_doesnt_tell(
  db: State,
  tx: Tx,
  swap: Swap,
  staff: Staff,
  details: Details,
) -> ProofOnly<Bool> fails nothing {
  claim result

  acts_the_same(
    db,
    tx,
    none,
    swap,
    (it, its_tx) => groups.add(staff, edit it, edit its_tx, details),
  )
}

pub fn editing_a_group_doesnt_tell(
  db: State,
  tx: Tx,
  swap: Swap,
  staff: Staff,
  id: Text,
  change: Edit<Details>,
) -> ProofOnly<Bool> fails nothing {
  claim result

  acts_the_same(
    db,
    tx,
    none,
    swap,
    (it, its_tx) => groups.update(staff, edit it, edit its_tx, id, change),
  )
}

pub fn retiring_doesnt_tell(
  db: State,
  tx: Tx,
  swap: Swap,
  staff: Staff,
  id: Text,
  is_retired: Bool,
) -> ProofOnly<Bool> fails nothing {
  claim result

  acts_the_same(db, tx, none, swap, (it, _) => groups.set_retired(staff, edit it, id, is_retired))
}

pub fn setting_a_role_doesnt_tell(
  db: State,
  tx: Tx,
  swap: Swap,
  staff: Staff,
  id: Text,
  role: Role,
) -> ProofOnly<Bool> fails nothing {
  claim result by { cases role }

  acts_the_same(
    db,
    tx,
    none,
    swap,
    (it, its_tx) => people.set_role(staff, edit it, edit its_tx, id, role),
  )
}

// Bids are only sealed while a round is open. No strike works then, so access.tests can't try one.
pub fn striking_doesnt_tell(
  db: State,
  tx: Tx,
  swap: Swap,
  staff: Staff,
  id: Text,
  steps_seen: Size,
  why: Explanation,
) -> ProofOnly<Bool> fails nothing {
  claim result

  if not db.has_open_round() { return proof_only(true) }
  acts_the_same(
    db,
    tx,
    none,
    swap,
    (it, its_tx) => steps.strike(staff, edit it, edit its_tx, id, steps_seen, why),
  )
}

// A close that goes through is meant to tell, so this leaves out what it saves.
pub fn refusing_a_close_doesnt_tell(
  db: State,
  tx: Tx,
  swap: Swap,
  staff: Staff,
  id: Text,
  seen: Seen<Period>,
) -> ProofOnly<Bool> fails nothing {
  claim result

  other = swapped(db, none, swap)
  same_turnout = is_same(db, other, it => bids.participants(it, id))
  prove same_turnout
  is_same(db, other, start => {
    dry_run(
      copy start,
      copy tx,
      (it, its_tx) => closing.close_early(staff, edit it, edit its_tx, id, seen),
    ).0
  })
}

// Whether a mutation gets the same reply or the same refusal after a swap. Nor may it copy the
// amounts to a table where a later call could find them.
inline fn acts_the_same<T: Owned, E>(
  db: State,
  tx: Tx,
  user_id: Text?,
  swap: Swap,
  mutate: fn(edit State, edit Tx) -> T fails E,
) -> ProofOnly<Bool> {
  other = swapped(db, user_id, swap)
  first = outcome(() => dry_run(copy db, copy tx, mutate))
  second = outcome(() => dry_run(copy other, copy tx, mutate))
  match (first, second) {
    (:replied((reply, saved)), :replied((other_reply, other_saved))) => proof_only(
      identical(reply, other_reply) and differ_only_in_secret(saved, other_saved, user_id, swap)
    )
    else => proof_only(identical(first, second))
  }
}

inline fn dry_run<T: Owned, E>(
  take db: State,
  take tx: Tx,
  mutate: fn(edit State, edit Tx) -> T fails E,
) -> (T, State) {
  // allow(lost-edit): nothing is meant to be saved.
  reply = mutate(edit db, edit tx)
  (reply, db)
}

spec fn differ_only_in_secret(one: State, other: State, user_id: Text?, swap: Swap) -> Bool {
  identical(State { ..one, bids: other.bids }, other) and every key: (Text, Text) {
    identical(one.bids.row(key), other.bids.row(key))
      or (key == (swap.round_id, swap.group_id)
        and one.bids.row(key) is some(bid)
        and other.bids.row(key) is some(twin)
        and bid.amounts.owner != user_id
        and twin.amounts.owner == bid.amounts.owner
        and identical(Bid { ..bid, amounts: twin.amounts }, twin))
  }
}
