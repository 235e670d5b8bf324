// Who may see and do what. Everyone in the lab may read the groups and rounds, and an export that
// takes `Staff` is only for directors. Every other test of who the user is belongs here.
import calls
import server/backend { User }
import ../share/plans { Plan }
import ./roles
import ./state { Group, Round, State }

pub fn is_director(user: User) -> Bool { roles.with_rank(user.role) is :director }

pub fn group(db: State, id: Str) -> Group {
  db.groups.get(id) else fail calls.not_found("There's no such group.")
}

// Returns the group that a person leads, and its id.
pub fn group_led_by(db: State, user_id: Str) -> (Text, Group)? {
  db.groups.find(it => it.leader, user_id)
}

pub fn round(db: State, id: Str) -> Round {
  db.rounds.get(id)
    else fail calls.not_found("There's no such round. Its draft may have been deleted.")
}

// Returns the plan of a round that can still be edited.
pub fn draft(db: State, id: Str) -> Plan { round(db, id).plan }
