// Who may see and do what. Everyone in the lab may read the groups and rounds, and an export that
// takes `Staff` is only for directors. Every other test of who the user is belongs here.
import calls
import server/backend { Tx, User }
import server/private_rows
import ../share/credits { Amounts }
import ../share/decisions { Decision }
import ../share/plans { Plan }
import ./roles
import ./state { Group, Period, Round, State }

pub fn is_director(user: User) -> Bool { roles.with_rank(user.role) is :director }

pub fn group(db: State, id: Str) -> Group {
  db.groups.get(id) else fail calls.not_found("There's no such group.")
}

// Returns the group that a person leads, and its id.
pub fn group_led_by(db: State, user_id: Str) -> (Text, Group)? {
  db.groups.find(it => it.leader, user_id)
}

pub fn round(db: State, id: Str) -> Round {
  db.rounds.get(id)
    else fail calls.not_found("There's no such round. Its draft may have been deleted.")
}

// Returns the plan of a round that can still be edited.
pub fn draft(db: State, id: Str) -> Plan {
  saved = round(db, id)
  if saved.stage is not :draft { fail calls.invalid("This round has already been opened.") }
  saved.plan
}

// Returns a round that's taking bids. The job that closes one may run late, so this goes by the
// clock.
pub fn open_round(db: State, id: Str, now: Moment) -> (Plan, Period) {
  saved = round(db, id)
  match saved.stage {
    :open(period) if now < period.closes_at => (saved.plan, period)
    :draft => fail calls.invalid("This round hasn't opened yet.")
    :canceled(_) => fail calls.invalid("This round has been canceled.")
    else => fail calls.invalid("This round has closed.")
  }
}

// Returns a round that can take a step.
pub fn round_awaiting_purchase(db: State, id: Str) -> (Plan, Decision) {
  saved = round(db, id)
  :decided(decision) =
    saved.stage else fail calls.invalid("This round hasn't chosen an instrument.")
  match decision.status() {
    :awaiting_purchase => (saved.plan, decision)
    :bought(_) => fail calls.invalid("This round's purchase has been recorded, which is final.")
    :set_aside => fail calls.invalid("This round has been set aside, which is final.")
  }
}

pub fn check_leads(db: State, tx: Tx, group_id: Str) {
  saved = group(db, group_id)
  if saved.leader_id != tx.user_id or roles.with_rank(tx.role) is :director {
    fail calls.forbidden("Only the leader of {saved.name} can bid for it.")
  }
}

// A group that has bid keeps its leader, but an earlier release may have left a round open in which
// one didn't.
pub fn check_owns_bid(db: State, tx: Tx, round_id: Str, group_id: Str) {
  if db.bids.get((round_id, group_id)) is some(bid) and bid.amounts.owner != tx.user_id {
    fail calls.forbidden("Only the person who placed this bid can change it.")
  }

  if db.is_bidder(tx.user_id, except_for: group_id) {
    fail calls.forbidden("You've already bid for another group in this round.")
  }
}

// Returns a group's sealed amounts, if this person placed them. It takes a User, which only signing
// in makes, since anyone could pass the id of a bid's owner.
pub fn own_amounts(db: State, user: User, round_id: Str, group_id: Str) -> Amounts? {
  claim (result is not none) == (db.bids.row((round_id, group_id))?.amounts.owner == user.id)

  bid = try db.bids.get((round_id, group_id))
  copy (try bid.amounts.read(private_rows.read_as(user.id)))
}
