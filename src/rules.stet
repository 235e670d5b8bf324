// What each rule in `State.rules` means. Each function compares the data before a change with the
// data after it, and says whether the change is allowed.
import server/saved_state { Tx }
import ./roles { Role }
import ./state { State }

fn is_by_director(tx: Tx) -> Bool { tx.role >= Role.director.rank() }

// ## People and groups

pub fn names_are_own(before: State, after: State, tx: Tx) -> Bool {
  after.names.all_changes(before.names, (id, _, _) => id == tx.user_id or is_by_director(tx))
}

pub fn director_runs_groups(before: State, after: State, tx: Tx) -> Bool {
  after.groups.all_changes(before.groups, (_, _, group) => is_by_director(tx) and group is not none)
}
