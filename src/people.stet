// What directors do to other people's accounts. They can demote or disable each other. Nobody can
// change their own, so a director is always left.
//
// Nothing here sets a password or an address, since whoever can do that can sign in as anyone, and
// read what's private to them. People choose their own passwords, by a link that's mailed to them.
import calls
import fields
import server/backend { After, Staff, Tx }
import server/members
import server/password_reset
import server/store
import ./access
import ./account
import ./account { UserName }
import ./account_mail
import ./roles
import ./roles { Role }
import ./state { database, State }

// If the role went to whoever joined first, a stranger could take over a new server. If no director
// can sign in, a new ADMIN_EMAIL adds another, who can then disable the old ones.
pub fn add_first_director() {
  members.add_admin_from_env_with(
    "ADMIN_EMAIL",
    "ADMIN_PASSWORD",
    database,
    Role.director.rank(),
    (draft, _) => { draft.state.names.insert(draft.tx.user_id, "Director") },
  )
}

pub data Person {
  key id: Text,
  name: Text,
  email: Text,
  role: Role,
  is_invited: Bool,
  is_disabled: Bool,
  may_change: Bool,
}

pub Person is fields.Fields

export query list(staff: Staff) -> List<Person> {
  database.members().list().items.map(member => Person {
    id: member.id,
    name: account.name_of(database.state(), member.id),
    email: member.name,
    role: roles.with_rank(member.role),
    is_invited: member.invited,
    is_disabled: member.disabled,
    may_change: member.id != staff.id,
  })
}

// Adds a member, and mails them a link. Until they've used it, inviting them again sends a new one.
// Checking the mail settings needs a port, which a transaction can't use. So this returns `After`,
// and Invitation's `save` is the transaction.
export mutation invite(_: Staff, name: UserName, email: Text, role: Role) -> After<Invitation, ()> {
  account_mail.check_can_send()
  After(Invitation { name, email, role })
}

data Invitation { name: UserName, email: Text, role: Role }

Invitation is backend.Change {
  fn save(self, staff: Staff, edit db: State, edit tx: Tx) {
    // This refuses an address that has joined, so the role never demotes a director who has.
    member = password_reset.invite(edit tx, @email, members.as_staff(staff), database)
    give_role(staff, db, edit tx, member.id, @role)
    db.names.put(member.id, @name)
  }
}

// Takes back one invitation.
export mutation withdraw(staff: Staff, edit db: State, edit tx: Tx, id: Text) {
  check_leads_no_group(db, id)
  delete_invited_account(staff, edit db.names, edit tx, id)
}

type Names = store.Table<Text, UserName>

// This ends their link and frees their address. It fails if they've accepted.
fn delete_invited_account(staff: Staff, edit names: Names, edit tx: Tx, id: Str) {
  members.withdraw_invitation(edit tx, id, members.as_staff(staff), database)
  names.remove(id)
}

export mutation set_role(
  staff: Staff,
  edit db: State,
  edit tx: Tx,
  id: Text,
  role: Role,
) -> Withdrawn {
  if role is :director {
    give_role(staff, db, edit tx, id, role)
    return []
  }

  restrict_and_withdraw_invitations(staff, edit db, edit tx, id, :demote(role))
}

// This is only public so that main.stet can name it as the place where a role is given.
pub fn give_role(staff: Staff, db: State, edit tx: Tx, id: Str, role: Role) {
  claim before members.set_role(_, member_id, rank, _, _) {
    rank < Role.director.rank() or not db.is_bidder(member_id)
  }

  if role is :director {
    if db.is_bidder(id) {
      name = account.name_of(db, id)
      fail calls.invalid("{name} has bid, so can't be made a director until the round ends.")
    }

    check_leads_no_group(db, id)
  }

  members.set_role(edit tx, id, role.rank(), members.as_staff(staff), database)
}

fn check_leads_no_group(db: State, user_id: Str) {
  if access.group_led_by(db, user_id) is some((_, group)) {
    name = account.name_of(db, user_id)
    fail calls.invalid("{name} leads {group.name}. Give that group another leader first.")
  }
}

// For someone who has left. They're signed out and can't sign in, and their rows stay.
export mutation set_disabled(
  staff: Staff,
  edit db: State,
  edit tx: Tx,
  id: Text,
  is_disabled: Bool,
) -> Withdrawn {
  if not is_disabled {
    members.enable(edit tx, id, members.as_staff(staff), database)
    return []
  }

  restrict_and_withdraw_invitations(staff, edit db, edit tx, id, :disable)
}

// ## Removing a director

pub type Restriction = demote(to: Role) | disable

pub data Invitee { name: Text, email: Text }

// The people whose invitations went as a director was disabled or demoted.
pub type Withdrawn = List<Invitee>

// Demotes or disables someone. If they had joined as a director, every invitation for a director
// goes too, since any of them may have been sent to another address of theirs.
// This is only public so that main.stet can name it as the place where an account is disabled.
pub fn restrict_and_withdraw_invitations(
  staff: Staff,
  edit db: State,
  edit tx: Tx,
  id: Str,
  restriction: Restriction,
) -> Withdrawn {
  was_director = tx.members.get(id) is some(member) and is_director(member) and not member.invited
  match restriction {
    :demote(role) => give_role(staff, db, edit tx, id, role)
    :disable => members.disable(edit tx, id, members.as_staff(staff), database)
  }

  if was_director { delete_every_invited_director(staff, edit db.names, edit tx) } else { [] }
}

// This isn't given the whole State, so that secrecy_proof.stet can tell that it reads no bid.
fn delete_every_invited_director(staff: Staff, edit names: Names, edit tx: Tx) -> Withdrawn {
  waiting = tx.members.list().items.filter(it => it.invited and is_director(it))
  withdrawn = waiting.map(it => Invitee { name: names.get(it.id) else "", email: it.name })
  for member in waiting {
    delete_invited_account(staff, edit names, edit tx, member.id)
  }

  withdrawn
}

fn is_director(member: members.Member) -> Bool { roles.with_rank(member.role) is :director }
