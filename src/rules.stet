// What each rule in `State.rules` and `State.invariants` means, under the same headings. A rule
// compares the data before a change with the data after it, and says whether the change is allowed.
// Its helpers follow it. guarantees.stet says what the rules add up to.
import server/private_rows
import server/saved_state { Tx }
import ../share/credits { Amounts }
import ../share/decisions { Decision, Line, Result }
import ../share/plans { Plan }
import ../share/strikes
import ../share/tally
import ../share/terms { Term }
import ./roles { Role }
import ./state { Allowance, Bid, Charge, Entry, Named, Reason, Round, State }

fn is_by_director(tx: Tx) -> Bool { tx.role >= Role.director.rank() }

// ## People and groups

pub fn names_are_own(before: State, after: State, tx: Tx) -> Bool {
  after.names.all_changes(before.names, (id, _, _) => id == tx.user_id or is_by_director(tx))
}

pub fn director_runs_groups(before: State, after: State, tx: Tx) -> Bool {
  after.groups.all_changes(before.groups, (_, _, group) => is_by_director(tx) and group is not none)
}

// A retired group is left out of the tally, so retiring one would throw away its bid.
pub fn groups_stay_while_open(before: State, after: State) -> Bool {
  after.groups.all_new_values(
    before.groups,
    group => group.is_retired,
    is_retired => not is_retired or before.rounds.count_by(it => it.open, 1) == 0,
  )
}

// ## Credits

pub fn director_runs_credits(before: State, after: State, tx: Tx) -> Bool {
  after.entries.all_changes(before.entries, (_, _, entry) => {
    is_by_director(tx) or entry?.reason is some(:charge(_))
  })
}

pub fn statements_are_final(before: State, after: State) -> Bool {
  after.entries.all_old_rows(before.entries, _ => false)
}

pub fn allowance_is_given_once(before: State, after: State) -> Bool {
  after.allowances.all_old_rows(before.allowances, _ => false)
    and after.entries.all_changes(before.entries, (_, _, new_entry) => {
      entry = new_entry else return true
      :allowance(term) = entry.reason else return true
      not before.allowances.has(term) and after.allowances.get(term)?.amount == entry.change
    })
}

// Each new line is for the whole amount or the whole excess, and a statement adds up to the
// credits. Those two can cancel out, so the lines are counted too. To count each group's would be
// slow, so `each_group_gets_one_share` is proved instead.
pub fn allowance_reaches_each_group_once(before: State, after: State) -> Bool {
  after.allowances.all_changes(before.allowances, (term, _, new_allowance) => {
    allowance = new_allowance else return true
    group_ids = after.active_group_ids()
    allowance.amount > 0
      and group_ids.all(id => has_its_share(id, allowance, before, after))
      and allowance_line_count(term, before, after) == group_ids.size
      and after.entries.all_changes(before.entries, (_, _, new_entry) => {
        entry = new_entry else return false
        is_for_term =
          entry.reason == :allowance(term) or (entry.reason is :expiry(it) and it.term == term)
        is_for_term and group_ids.has(entry.group_id)
      })
  })
}

fn has_its_share(group_id: Str, allowance: Allowance, before: State, after: State) -> Bool {
  held = before.credits_of(group_id)
  after.credits_of(group_id) == min(held, allowance.carry_limit else held) + allowance.amount
}

// How many lines a change has added for a term's allowance.
pub fn allowance_line_count(term: Term, before: State, after: State) -> i128 {
  reason: Reason = :allowance(term)
  after.entries.total_change(before.entries, entry => if entry.reason == reason { 1 } else { 0 })
}

pub fn expiries_come_with_a_limit(before: State, after: State) -> Bool {
  after.entries.all_changes(before.entries, (_, _, new_entry) => {
    entry = new_entry else return true
    :expiry(expiry) = entry.reason else return true
    not before.allowances.has(expiry.term)
      and after.allowances.get(expiry.term)?.carry_limit == expiry.carry_limit
      and entry.change == expiry.carry_limit - before.credits_of(entry.group_id)
      and entry.change < 0
  })
}

// This keeps each sealed bid within its group's credits, without looking at the bid. An expiry
// takes credits away even if the allowance makes up for it.
pub fn credits_stay_while_open(before: State, after: State) -> Bool {
  is_between_rounds = after.rounds.count_by(it => it.open, 1) == 0
  after.balances.all_changes(before.balances, (_, old_balance, new_balance) => {
    (new_balance else 0) >= (old_balance else 0) or is_between_rounds
  })
    and after.entries.all_changes(before.entries, (_, _, entry) => {
      entry?.reason is not some(:expiry(_)) or is_between_rounds
    })
}

// ## Rounds

pub fn director_runs_rounds(before: State, after: State, tx: Tx) -> Bool {
  after.rounds.all_changes(before.rounds, (_, old_round, new_round) => {
    is_due = old_round?.stage is some(:open(period)) and period.closes_at <= tx.now
    is_by_director(tx) or (is_due and new_round?.stage is some(:decided(_) | :lapsed(_)))
  })
}

pub fn rounds_move_forward(before: State, after: State, tx: Tx) -> Bool {
  after.rounds.all_changes(before.rounds, (_, old_round, new_round) => {
    match (old_round, new_round) {
      (some(was), some(next)) => may_become(was, next, tx.now)
      (some(only), none) | (none, some(only)) => only.stage is :draft
      (none, none) => true
    }
  })
}

fn may_become(was: Round, next: Round, now: Moment) -> Bool {
  match (was.stage, next.stage) {
    (:draft, :draft) => true
    (:draft, :open(period)) => now < period.closes_at
    (:open(period), :open(extended)) =>
      next.plan == was.plan and now < period.closes_at <= extended.closes_at
    (:open(period), :canceled(_)) => next.plan == was.plan and now < period.closes_at
    (:open(_), :decided(decision)) => next.plan == was.plan and decision.steps.is_empty()
    (:open(_), :lapsed(_)) => next.plan == was.plan
    (:decided(decision), :decided(later)) => next.plan == was.plan and gains_a_step(decision, later)
    else => false
  }
}

// No step follows a purchase or a setting aside.
fn gains_a_step(was: Decision, next: Decision) -> Bool {
  if was.steps.last() is some(last) and (last.action is :purchase(_) or last.standing is none) {
    return false
  }

  not next.steps.is_empty() and was == Decision { ..next, steps: next.steps[..next.steps.size - 1] }
}

pub fn early_close_has_every_bid(before: State, after: State, tx: Tx) -> Bool {
  after.rounds.all_changes(before.rounds, (id, old_round, new_round) => {
    some(:open(period)) = old_round?.stage else return true
    new_round?.stage is not some(:decided(_) | :lapsed(_))
      or period.closes_at <= tx.now
      or before.active_group_ids().all(group_id => before.bids.has((id, group_id)))
  })
}

// ## Bids

// A bid is only removed once its round has ended.
pub fn leaders_bid_in_time(before: State, after: State, tx: Tx) -> Bool {
  after.bids.all_changes(before.bids, (key, _, new_bid) => {
    (round_id, group_id) = key
    stage = after.rounds.get(round_id)?.stage
    bid = new_bid else return stage is not some(:open(_))
    some(:open(period)) = stage else return false
    tx.now < period.closes_at
      and bid.amounts.owner == tx.user_id
      and before.groups.get(group_id)?.leader_id == tx.user_id
      and not is_by_director(tx)
  })
}

pub fn leaders_stay_once_they_bid(before: State, after: State) -> Bool {
  after.groups.all_changes(before.groups, (id, old_group, new_group) => {
    was = old_group else return true
    was.leader_id == new_group?.leader_id or not (before.has_open_round() and before.has_bid(id))
  })
}

// This doesn't go by who leads the group, so it holds however they came to.
pub fn bids_keep_their_bidders(before: State, after: State) -> Bool {
  after.bids.all_changes(before.bids, (key, old_bid, new_bid) => {
    bidder_id = new_bid?.amounts.owner else return true
    (old_bid is none or old_bid?.amounts.owner == bidder_id)
      and not after.is_bidder(bidder_id, except_for: key.1)
  })
}

pub fn bids_are_affordable(before: State, after: State) -> Bool {
  after.bids.all_changes(before.bids, (key, _, new_bid) => {
    bid = new_bid else return true
    amounts_in(bid).all(amount => amount <= after.credits_of(key.1))
  })
}

pub fn amounts_in(bid: Bid) -> Amounts {
  bid.amounts.read(private_rows.read_as(bid.amounts.owner))
    else panic("the reader is for its owner")
}

// ## A round's record

// The next rule sees to what the new line says.
pub fn leader_changes_are_recorded(before: State, after: State) -> Bool {
  after.groups.all_changes(before.groups, (id, old_group, new_group) => {
    old_group?.leader_id == new_group?.leader_id
      or not before.has_open_round()
      or not after.leader_changes.all_changes(
        before.leader_changes,
        (_, _, it) => it?.group_id != id,
      )
  })
}

pub fn records_are_true_and_final(before: State, after: State, tx: Tx) -> Bool {
  after.leader_changes.all_changes(before.leader_changes, (key, old_change, new_change) => {
    (none, some(change)) = (old_change, new_change) else return false
    group = after.groups.get(change.group_id) else return false
    old_leader_id = before.groups.get(change.group_id)?.leader_id
    before.rounds.get(key.0)?.stage is some(:open(_))
      and old_leader_id != group.leader_id
      and change.group_name == group.name
      and is_named(change.old_leader, old_leader_id, before)
      and is_named(change.new_leader, group.leader_id, before)
      and is_named(change.director, tx.user_id, before)
      and change.at == tx.now
  })
}

fn is_named(person: Named?, user_id: Text?, db: State) -> Bool {
  named = person else return user_id is none
  named.id == user_id and named.name == (db.names.get(named.id) else "")
}

// ## Results

pub fn charges_come_with_a_decision(before: State, after: State) -> Bool {
  after.entries.all_changes(before.entries, (_, _, entry) => {
    some(:charge(charge) | :refund(charge)) = entry?.reason else return true
    some(:decided(decision)) = after.rounds.get(charge.round_id)?.stage else return false
    match before.rounds.get(charge.round_id)?.stage {
      some(:open(_)) => true
      some(:decided(was)) => was.steps.size < decision.steps.size
      else => false
    }
  })
}

// The tally is proved, so this is about what goes into it and what's done with its answer.
pub fn results_follow_from_bids(before: State, after: State) -> Bool {
  after.rounds.all_changes(before.rounds, (id, old_round, new_round) => {
    round = new_round else return true
    if old_round?.stage is some(:decided(_)) { return true }  // That's a step, which is below.
    match round.stage {
      :decided(decision) => is_right(decision, before, id, round.plan.candidates.size)
        and is_paid_exactly(decision.lines, before, after)
        and is_on_the_statements(
          decision.lines,
          Charge { round_id: id, instrument: round.plan.candidates[decision.winner].name },
          before,
          after,
        )
      :lapsed(_) => has_only_zero_bids(before, id)
      else => true
    }
  })
}

// Whether `decision` is what the bids in `db` come to.
pub fn is_right(decision: Decision, db: State, round_id: Str, candidate_count: Size) -> Bool {
  decision.lines.map(line => line.group_id) == db.active_group_ids()
    and has_a_line_for_each_bid(decision.lines, db, round_id)
    and decision.lines.all(line => is_true_line(line, db, round_id))
    and agrees_with_tally(decision.winner, decision.lines, candidate_count)
}

pub fn has_line(lines: [Line], group_id: Str) -> Bool {
  lines.any(line => line.group_id == group_id)
}

fn has_a_line_for_each_bid(lines: [Line], db: State, round_id: Str) -> Bool {
  claim result == every group_id: Text {
    db.bids.row((round_id, group_id)) is none or has_line(lines, group_id)
  }

  db.bids.all().under(round_id).keys().all(key => has_line(lines, key.1))
}

// Whether a line has its group's name, credits and bid, as they were just before the close.
pub fn is_true_line(line: Line, db: State, round_id: Str) -> Bool {
  db.groups.get(line.group_id)?.name == line.group_name
    and line.credits_before == db.credits_of(line.group_id)
    and match db.bids.get((round_id, line.group_id)) {
      some(bid) =>
        line.amounts == amounts_in(bid) and line.bidder == (db.names.get(bid.amounts.owner) else "")
      none => line.amounts.all(amount => amount == 0) and line.bidder is none
    }
}

// Nothing is chosen unless someone bid more than 0.
pub fn agrees_with_tally(winner: Size, lines: [Line], candidate_count: Size) -> Bool {
  claim never panics

  bids = decisions.bids_in(lines)
  tally.is_complete(bids, candidate_count)
    and bids.any(amounts => amounts.any(amount => amount > 0))
    and winner == tally.choose(bids, candidate_count).winner
    and lines.map(line => line.charge)
      == List.filled_by(bids.size, group => tally.rerun(bids, candidate_count, group).charge)
}

// The page and the mail both show `credits_before - charge` as what a group has left.
fn is_paid_exactly(lines: [Line], before: State, after: State) -> Bool {
  lines.all(line => after.credits_of(line.group_id) == line.credits_before - line.charge)
    and after.balances.all_changes(before.balances, (group_id, _, _) => has_line(lines, group_id))
}

// A statement adds up to the credits, so this leaves a payer just one new line, and others none.
fn is_on_the_statements(lines: [Line], charge: Charge, before: State, after: State) -> Bool {
  after.entries.all_changes(before.entries, (_, _, new_entry) => {
    entry = new_entry else return false
    entry.reason == :charge(charge)
      and entry.change < 0
      and lines.any(line => line.group_id == entry.group_id and entry.change == -line.charge)
  })
}

pub fn has_only_zero_bids(db: State, round_id: Str) -> Bool {
  claim result == every group_id: Text { bids_nothing(db, round_id, group_id) }

  db.bids.all().under(round_id).keys().all(key => bids_nothing(db, round_id, key.1))
}

fn bids_nothing(db: State, round_id: Str, group_id: Str) -> Bool {
  bid = db.bids.get((round_id, group_id)) else return true
  amounts_in(bid).all(amount => amount == 0)
}

// ## Steps

// `rounds_move_forward` sees to it that there's just one new step.
pub fn steps_follow_from_results(before: State, after: State, tx: Tx) -> Bool {
  after.rounds.all_changes(before.rounds, (id, old_round, new_round) => {
    round = old_round else return true
    (:decided(was), some(:decided(next))) = (round.stage, new_round?.stage) else return true
    step = next.steps.last() else return false
    standing = was.standing() else return false
    step.at == tx.now
      and step.director_name == (before.names.get(tx.user_id) else "")
      and match step.action {
        :purchase(_) => step.standing == standing
          and after.entries.all_changes(before.entries, (_, _, _) => false)
        :strike(_) => not before.has_open_round()
          and is_decided_again(step.standing, standing, round.plan.candidates.size)
          and is_settled_again(step.standing, standing, id, round.plan, before, after)
        :set_aside(_) =>
          step.standing is none and is_settled_again(none, standing, id, round.plan, before, after)
      }
  })
}

// Whether `next` is what the same bids come to, with one more candidate left off the list.
pub fn is_decided_again(next: Result?, was: Result, candidate_count: Size) -> Bool {
  if not tally.is_complete(decisions.bids_in(was.lines), candidate_count) { return false }
  struck = was.struck + [was.winner]
  left = strikes.candidates_left(candidate_count, struck)
  bids = strikes.bids_on(was.lines, left)
  if not bids.any(amounts => amounts.any(amount => amount > 0)) { return next is none }
  chosen = next else return false
  chosen.struck == struck
    and chosen.winner == left[tally.choose(bids, left.size).winner]
    and chosen.lines.size == was.lines.size
    and chosen.lines == List.filled_by(bids.size, group => Line {
      ..was.lines[group],
      credits_before: chosen.lines[group].credits_before,
      charge: tally.rerun(bids, left.size, group).charge,
    })
}

// Whether each group got back its charge in `was` and paid its charge in `next`. Each new line is
// for a whole charge, so a payer has just one for each, and others none.
pub fn is_settled_again(
  next: Result?,
  was: Result,
  round_id: Str,
  plan: Plan,
  before: State,
  after: State,
) -> Bool {
  refund: Reason = :refund(charge_for(round_id, plan, was) else return false)
  if not was.lines.all(line => posted(line.group_id, refund, before, after) == line.charge) {
    return false
  }

  chosen = next else return after.entries.all_changes(before.entries, (_, _, entry) => {
    is_for_a_whole_charge(entry, refund, 1, was.lines)
  })

  charge: Reason = :charge(charge_for(round_id, plan, chosen) else return false)
  chosen.lines.all(line => {
    posted(line.group_id, charge, before, after) == -line.charge
      and after.credits_of(line.group_id) == line.credits_before - line.charge
  })
    and after.entries.all_changes(before.entries, (_, _, entry) => {
      is_for_a_whole_charge(entry, refund, 1, was.lines)
        or is_for_a_whole_charge(entry, charge, -1, chosen.lines)
    })
}

fn charge_for(round_id: Str, plan: Plan, chosen: Result) -> Charge? {
  Charge { round_id, instrument: (try plan.candidates.get(chosen.winner)).name }
}

fn is_for_a_whole_charge(new_entry: Entry?, reason: Reason, sign: i8, lines: [Line]) -> Bool {
  entry = new_entry else return false
  entry.reason == reason
    and entry.change != 0
    and lines.any(line => line.group_id == entry.group_id and entry.change == sign * line.charge)
}

// What a change has added to a group's statement for one reason.
pub fn posted(group_id: Str, reason: Reason, before: State, after: State) -> i128 {
  after.entries.total_change(before.entries, entry => amount_for(entry, group_id, reason))
}

fn amount_for(entry: Entry, group_id: Str, reason: Reason) -> Int {
  if entry.group_id == group_id and entry.reason == reason { entry.change } else { 0 }
}

// ## Invariants
// A new release also tests these on all the saved rows, with an empty `before`.

pub fn statements_add_up(before: State, after: State) -> Bool {
  after.entries.totals_match(
    before.entries,
    key: entry => entry.group_id,
    amount: entry => entry.change,
    totals: after.balances,
    totals_before: before.balances,
    total: balance => balance,
  )
}

pub fn one_round_is_open(before: State, after: State) -> Bool {
  after.rounds.all_new_values(
    before.rounds,
    round => round.stage is :open(_),
    is_now_open => not is_now_open or after.rounds.count_by(it => it.open, 1) <= 1,
  )
}

pub fn one_instrument_each_term(before: State, after: State) -> Bool {
  after.rounds.all_new_values(
    before.rounds,
    round => (round.plan.term, round.uses_term()),
    ((term, uses_term)) => not uses_term or after.rounds.count_by(it => it.term, term) <= 1,
  )
}
