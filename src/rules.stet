// What each rule in `State.rules` means. Each function compares the data before a change with the
// data after it, and says whether the change is allowed.
import server/private_rows
import server/saved_state { Tx }
import ./roles { Role }
import ./state { Round, State }

fn is_by_director(tx: Tx) -> Bool { tx.role >= Role.director.rank() }

// ## People and groups

pub fn names_are_own(before: State, after: State, tx: Tx) -> Bool {
  after.names.all_changes(before.names, (id, _, _) => id == tx.user_id or is_by_director(tx))
}

pub fn director_runs_groups(before: State, after: State, tx: Tx) -> Bool {
  after.groups.all_changes(before.groups, (_, _, group) => is_by_director(tx) and group is not none)
}

// ## Credits

pub fn director_runs_credits(before: State, after: State, tx: Tx) -> Bool {
  after.entries.all_changes(before.entries, (_, _, _) => is_by_director(tx))
}

pub fn statements_are_final(before: State, after: State) -> Bool {
  after.entries.all_old_rows(before.entries, _ => false)
}

pub fn statements_add_up(before: State, after: State) -> Bool {
  after.entries.totals_match(
    before.entries,
    key: entry => entry.group_id,
    amount: entry => entry.change,
    totals: after.balances,
    totals_before: before.balances,
    total: balance => balance,
  )
}

pub fn allowance_is_given_once(before: State, after: State) -> Bool {
  after.allowances.all_old_rows(before.allowances, _ => false)
    and after.entries.all_changes(before.entries, (_, _, new_entry) => {
      entry = new_entry else return true
      :allowance(term) = entry.reason else return true
      not before.allowances.has(term) and after.allowances.get(term) == entry.change
    })
}

// This keeps each sealed bid within its group's credits, without looking at the bid.
pub fn credits_stay_while_open(before: State, after: State) -> Bool {
  after.balances.all_changes(before.balances, (_, old_balance, new_balance) => {
    (new_balance else 0) >= (old_balance else 0) or after.rounds.count_by(it => it.open, 1) == 0
  })
}

// ## Rounds

pub fn director_runs_rounds(before: State, after: State, tx: Tx) -> Bool {
  after.rounds.all_changes(before.rounds, (_, _, _) => is_by_director(tx))
}

pub fn rounds_move_forward(before: State, after: State, tx: Tx) -> Bool {
  after.rounds.all_changes(before.rounds, (_, old_round, new_round) => {
    match (old_round, new_round) {
      (some(was), some(next)) => may_become(was, next, tx.now)
      (some(only), none) | (none, some(only)) => only.stage is :draft
      (none, none) => true
    }
  })
}

fn may_become(was: Round, next: Round, now: Moment) -> Bool {
  match (was.stage, next.stage) {
    (:draft, :draft) => true
    (:draft, :open(period)) => now < period.closes_at
    (:open(period), :open(extended)) =>
      next.plan == was.plan and now < period.closes_at <= extended.closes_at
    (:open(period), :canceled(_)) => next.plan == was.plan and now < period.closes_at
    else => false
  }
}

pub fn one_round_is_open(before: State, after: State) -> Bool {
  after.rounds.all_new_values(
    before.rounds,
    round => round.stage is :open(_),
    is_open => not is_open or after.rounds.count_by(it => it.open, 1) <= 1,
  )
}

pub fn one_instrument_each_term(before: State, after: State) -> Bool {
  after.rounds.all_new_values(
    before.rounds,
    round => (round.plan.term, round.stage is :open(_)),
    ((term, uses_term)) => not uses_term or after.rounds.count_by(it => it.term, term) <= 1,
  )
}

// ## Bids

// A bid is only removed once its round has ended.
pub fn leaders_bid_in_time(before: State, after: State, tx: Tx) -> Bool {
  after.bids.all_changes(before.bids, (key, _, new_bid) => {
    (round_id, group_id) = key
    stage = after.rounds.get(round_id)?.stage
    bid = new_bid else return stage is not some(:open(_))
    some(:open(period)) = stage else return false
    tx.now < period.closes_at
      and bid.amounts.owner == tx.user_id
      and before.groups.get(group_id)?.leader_id == tx.user_id
      and not is_by_director(tx)
  })
}

pub fn bids_are_affordable(before: State, after: State) -> Bool {
  after.bids.all_changes(before.bids, (key, _, new_bid) => {
    bid = new_bid else return true
    amounts = bid.amounts.read(private_rows.read_as(bid.amounts.owner)) else return false
    amounts.all(amount => amount <= after.credits_of(key.1))
  })
}
