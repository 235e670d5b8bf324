// A round's record of the leaders who were changed while it was open.
import fields
import server/backend { Tx }
import ./account
import ./notices
import ./state { Group, LeaderChange, Named, State }

// Records a change of leader during a round, and mails both people. Call it just before `group` is
// saved.
pub fn record_change(edit db: State, edit tx: Tx, group_id: Str, group: Group) {
  old_leader_id = db.groups.get(group_id)?.leader_id
  if group.leader_id == old_leader_id { return }
  round_id = db.open_round_id() else return
  change = LeaderChange {
    group_id,
    group_name: group.name,
    old_leader: old_leader_id.map(id => named(db, id)),
    new_leader: group.leader_id.map(id => named(db, id)),
    director: named(db, tx.user_id),
    at: tx.now,
  }

  change_id = tx.new_id()
  db.leader_changes.insert((round_id, change_id), change)
  if old_leader_id is some(id) { notices.tell_of_change(edit tx, round_id, change_id, id) }
  if group.leader_id is some(id) { notices.tell_of_change(edit tx, round_id, change_id, id) }
}

fn named(db: State, id: Str) -> Named { Named { id, name: account.name_of(db, id) } }

pub data ListedChange {
  key id: Text,
  group_name: Text,
  old_name: Text?,
  new_name: Text?,
  director_name: Text,
  at: Moment,
}

pub ListedChange is fields.Fields

// Returns the oldest first.
pub fn changes_in(db: State, round_id: Str) -> List<ListedChange> {
  db.leader_changes.all().under(round_id).map(row => listed(row.key().1, row.value()))
}

fn listed(id: Str, change: LeaderChange) -> ListedChange {
  ListedChange {
    id,
    group_name: change.group_name,
    old_name: change.old_leader?.name,
    new_name: change.new_leader?.name,
    director_name: change.director.name,
    at: change.at,
  }
}
