// Proves that what a person is sent doesn't depend on the amounts that someone else has sealed.
// Nothing calls this code.
import server/backend { Now, User }
import server/private_rows { Private }
import ../share/credits { Amounts }
import ./account
import ./groups
import ./ledger
import ./rounds
import ./state { Bid, State }

// Other amounts for a group's bid in a round.
pub data Swap { round_id: Text, group_id: Text, amounts: Amounts }

// Returns the same data but for that bid's amounts. It's left alone if this person placed it.
fn swapped(db: State, user_id: Str, swap: Swap) -> State {
  var other = copy db
  if db.bids.get((swap.round_id, swap.group_id)) is some(bid) and bid.amounts.owner != user_id {
    amounts = Private(bid.amounts.owner, copy swap.amounts)
    other.bids.put((swap.round_id, swap.group_id), Bid { ..bid, amounts })
  }

  other
}

type Outcome<T, E> = replied(T) | refused(E)

fn outcome<T, E>(call: fn() -> T fails E) -> Outcome<T, E> {
  :replied(call() catch refusal { return :refused(refusal) })
}

// ## Queries

// Every query that takes the data. Add a case for each new one.
pub type Query =
  | profile
  | groups
  | group(id: Text)
  | statement(group_id: Text)
  | allowances
  | rounds
  | round(id: Text)
  | current
  | next_draft
  | free_terms

pub fn no_query_tells(db: State, swap: Swap, user: User, now: Now, query: Query) -> ProofOnly<Bool>
    fails nothing {
  claim result

  other = swapped(db, user.id, swap)
  match query {
    :profile => is_same(db, other, it => account.profile(user, it))
    :groups => is_same(db, other, it => groups.list(user, it))
    :group(id) => is_same(db, other, it => groups.one(user, it, id))
    :statement(id) => is_same(db, other, it => ledger.statement(user, it, id))
    :allowances => is_same(db, other, it => ledger.allowances(user, it))
    :rounds => is_same(db, other, it => rounds.list(user, it))
    :round(id) => is_same(db, other, it => rounds.one(user, it, id))
    :current => is_same(db, other, it => rounds.current(user, it))
    :next_draft => is_same(db, other, it => rounds.next_draft(user, it))
    :free_terms => is_same(db, other, it => rounds.free_terms(user, it, now))
  }
}

// Whether a query gets the same reply or the same refusal from both.
inline fn is_same<T, E>(one: State, other: State, ask: fn(State) -> T fails E) -> ProofOnly<Bool> {
  (first, second) = (outcome(() => ask(one)), outcome(() => ask(other)))
  proof_only(identical(first, second))
}
