// Placing a sealed bid, and what can be known about the bids while a round is open.
import calls { Edit }
import server/backend { Tx, User }
import server/private_rows { Private }
import ../share/credits { Amounts, Credits }
import ../share/plans { Plan }
import ./access
import ./account
import ./state { Bid, State }

pub data Placement { by_name: Text, at: Moment }

// Everyone may know that a group has bid, but not how much.
pub data Participant { key group_id: Text, name: Text, credits: Int, placement: Placement? }

// What a leader bids with. `amounts` are zeros unless the group's bid `is_mine`.
pub data Ballot { group: Participant, amounts: Amounts, is_mine: Bool }

pub fn participants(db: State, round_id: Str) -> List<Participant> {
  db.active_group_ids().map(group_id => participant(db, round_id, group_id))
}

fn participant(db: State, round_id: Str, group_id: Str) -> Participant {
  Participant {
    group_id,
    name: access.group(db, group_id).name,
    credits: db.credits_of(group_id),
    placement: db.bids.get((round_id, group_id))
      .map(bid => Placement { by_name: account.name_of(db, bid.amounts.owner), at: bid.placed_at }),
  }
}

// Returns none for someone who doesn't lead a group.
pub fn ballot(db: State, user: User, round_id: Str, plan: Plan) -> Ballot? {
  (group_id, _) = try access.group_led_by(db, user.id)
  mine = access.own_amounts(db, user, round_id, group_id)
  Ballot {
    group: participant(db, round_id, group_id),
    is_mine: mine is not none,
    amounts: mine else zeros(plan),
  }
}

pub fn zeros(plan: Plan) -> Amounts { List.filled(plan.candidates.size, Credits(0)) }

// The page names the round and the group, so that a screen that's out of date can't bid in another.
export mutation place(
  user: User,
  edit db: State,
  edit tx: Tx,
  round_id: Text,
  group_id: Text,
  change: Edit<Amounts>,
) -> Amounts {
  access.check_leads(db, tx, group_id)
  (plan, _) = access.open_round(db, round_id, tx.now)
  access.check_owns_bid(db, tx, round_id, group_id)
  amounts = change.over(access.own_amounts(db, user, round_id, group_id) else zeros(plan))
  check_amounts(amounts, plan.candidates.size, db.credits_of(group_id))
  db.bids.put((round_id, group_id), Bid {
    placed_at: tx.now,
    amounts: Private(tx.user_id, copy amounts),
  })

  amounts
}

fn check_amounts(amounts: Amounts, candidate_count: Int, credits: Credits) {
  // The rules would all hold if every bid were refused, so this says exactly which are accepted.
  claim succeeds
    == (amounts.size == candidate_count and every amount in amounts { amount <= credits })

  if amounts.size != candidate_count { fail calls.invalid("Enter one bid for each candidate.") }
  if amounts.any(amount => amount > credits) {
    fail calls.invalid(
      "No bid can be more than your group's credits, which are {credits.with_commas()}."
    )
  }
}

// Removes the bids of a round that is ending.
pub fn discard(edit db: State, round_id: Str) { _ = db.bids.remove_range(:under(round_id)) }
