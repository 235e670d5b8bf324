// The rules that every change to the saved data has to follow. Each is tested as a change is saved,
// and `proved require` has the prover show that no mutation or job can break it.
import server/saved_state { Tx }
import ./roles { Role }
import ./state { State }

fn is_by_director(tx: Tx) -> Bool { tx.role >= Role.director.rank() }

pub fn about_people(before: State, after: State, edit tx: Tx) {
  only_own_name = after.names.all_changes(before.names, (id, _, _) => id == tx.user_id)
  tx.guard_rule("only a director names someone else", only_own_name or is_by_director(tx))

  by_director = after.groups.all_changes(before.groups, (_, _, _) => is_by_director(tx))
  kept_by_director = tx.keeps_rule("only a director changes a group", by_director)
  proved require kept_by_director

  none_deleted = after.groups.all_changes(before.groups, (_, _, group) => group is not none)
  kept_none_deleted = tx.keeps_rule("no group is deleted", none_deleted)
  proved require kept_none_deleted
}
