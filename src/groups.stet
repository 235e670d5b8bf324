// The lab's research groups, and who leads each.
import calls { Edit }
import fields
import unicode
import server/backend { Staff, Tx, User }
import ../share/refusals
import ./access
import ./account
import ./leaders
import ./roles
import ./state { Group, State }

pub type GroupName = state.GroupName

pub data Details { name: GroupName, leader_id: Text? }

pub data ListedGroup {
  key id: Text,
  details: Details,
  leader_name: Text?,
  is_retired: Bool,
  credits: Int,
}

pub Details is fields.Fields
pub ListedGroup is fields.Fields

// Returns the groups in the order that they were added.
export query list(_user: User, db: State) -> List<ListedGroup> {
  db.groups.all().map(row => listed(db, row.key(), row.value()))
}

export query one(_user: User, db: State, id: Text) -> ListedGroup {
  listed(db, id, access.group(db, id))
}

fn listed(db: State, id: Str, group: Group) -> ListedGroup {
  ListedGroup {
    id,
    details: details_of(group),
    leader_name: group.leader_id.map(leader_id => account.name_of(db, leader_id)),
    is_retired: group.is_retired,
    credits: db.credits_of(id),
  }
}

fn details_of(group: Group) -> Details { Details { name: group.name, leader_id: group.leader_id } }

export mutation add(_director: Staff, edit db: State, edit tx: Tx, details: Details) -> Text {
  id = tx.new_id()
  check_details(db, tx, id, details)
  group = Group { name: details.name, leader_id: details.leader_id }
  leaders.record_change(edit db, edit tx, id, group)
  db.groups.insert(id, group)
  id
}

export mutation update(
  _director: Staff,
  edit db: State,
  edit tx: Tx,
  id: Text,
  change: Edit<Details>,
) -> Details {
  group = access.group(db, id)
  details = change.over(details_of(group))
  if group.is_retired and details.leader_id is not none {
    fail calls.invalid("Bring this group back before you give it a leader.")
  }

  if details.leader_id != group.leader_id and db.has_bid(id) {
    fail calls.invalid(refusals.leader_is_kept(group.name))
  }

  check_details(db, tx, id, details)
  edited = Group { ..group, name: details.name, leader_id: details.leader_id }
  leaders.record_change(edit db, edit tx, id, edited)
  db.groups.put(id, edited)
  details
}

// A retired group keeps its statement, and its leader is free to lead another.
export mutation set_retired(_director: Staff, edit db: State, id: Text, is_retired: Bool) {
  group = access.group(db, id)
  if group.is_retired == is_retired { return }
  if is_retired and db.has_open_round() {
    fail calls.invalid("A group can't be retired while a round is open.")
  }

  db.groups.put(id, Group { name: group.name, leader_id: none, is_retired })
}

fn check_details(db: State, tx: Tx, id: Str, details: Details) {
  if db.groups.find(it => it.name, unicode.name_key(details.name)) is some((other_id, _))
      and other_id != id {
    fail calls.invalid("There's already a group with that name.")
  }

  if details.leader_id is some(leader_id) { check_leader(db, tx, id, leader_id) }
}

fn check_leader(db: State, tx: Tx, group_id: Str, leader_id: Str) {
  member = tx.members.get(leader_id) else fail calls.invalid("That person is no longer in the lab.")
  if roles.with_rank(member.role) is :director {
    fail calls.invalid("A director can't lead a group.")
  }

  name = account.name_of(db, leader_id)
  match access.group_led_by(db, leader_id) {
    some((led_id, led)) if led_id != group_id =>
      fail calls.invalid("{name} already leads {led.name}.")
    none if member.disabled => fail calls.invalid("The account of {name} is disabled.")
    else => {}
  }
}
