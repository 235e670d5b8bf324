// What each rule in `State.rules` means. Each function compares the data before a change with the
// data after it, and says whether the change is allowed.
import server/saved_state { Tx }
import ./roles { Role }
import ./state { State }

fn is_by_director(tx: Tx) -> Bool { tx.role >= Role.director.rank() }

// ## People and groups

pub fn names_are_own(before: State, after: State, tx: Tx) -> Bool {
  after.names.all_changes(before.names, (id, _, _) => id == tx.user_id or is_by_director(tx))
}

pub fn director_runs_groups(before: State, after: State, tx: Tx) -> Bool {
  after.groups.all_changes(before.groups, (_, _, group) => is_by_director(tx) and group is not none)
}

// ## Credits

pub fn director_runs_credits(before: State, after: State, tx: Tx) -> Bool {
  after.entries.all_changes(before.entries, (_, _, _) => is_by_director(tx))
}

pub fn statements_are_final(before: State, after: State) -> Bool {
  after.entries.all_old_rows(before.entries, _ => false)
}

pub fn statements_add_up(before: State, after: State) -> Bool {
  after.entries.totals_match(
    before.entries,
    key: entry => entry.group_id,
    amount: entry => entry.change,
    totals: after.balances,
    totals_before: before.balances,
    total: balance => balance,
  )
}

pub fn allowance_is_given_once(before: State, after: State) -> Bool {
  after.allowances.all_old_rows(before.allowances, _ => false)
    and after.entries.all_changes(before.entries, (_, _, new_entry) => {
      entry = new_entry else return true
      :allowance(term) = entry.reason else return true
      not before.allowances.has(term) and after.allowances.get(term) == entry.change
    })
}

// ## Rounds

pub fn director_runs_rounds(before: State, after: State, tx: Tx) -> Bool {
  after.rounds.all_changes(before.rounds, (_, _, _) => is_by_director(tx))
}
