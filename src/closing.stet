// Closing a round. One change unseals the bids, picks the winner and charges the groups.
import calls { Seen }
import server/backend { Staff, Tx }
import server/private_rows
import ../share/decisions { Decision, Line }
import ../share/plans { Plan }
import ../share/refusals
import ../share/tally
import ./access
import ./account
import ./bids
import ./closable
import ./ledger
import ./notices
import ./rules
import ./state { Charge, Period, Round, Stage, State }

// `seen` stops a director from closing a round that another has just extended.
export mutation close_early(
  _director: Staff,
  edit db: State,
  edit tx: Tx,
  id: Text,
  seen: Seen<Period>,
) {
  (_, period) = access.open_round(db, id, tx.now)
  seen.check_unchanged(period)
  waiting = bids.participants(db, id).filter(it => it.placement is none).map(it => it.name)
  if refusals.close_is_held_up(waiting) is some(why) { fail calls.invalid(why) }
  close(edit db, edit tx, id)
}

// This runs by itself at a round's deadline, or as soon after it as the server is up.
pub fn close_if_due(edit db: State, edit tx: Tx, id: Str) {
  if db.rounds.get(id)?.stage is some(:open(period)) and period.closes_at <= tx.now {
    close(edit db, edit tx, id)
  }
}

// This is only public so that main.stet can name it as the place where bids are unsealed.
pub fn close(edit db: State, edit tx: Tx, id: Str) {
  // closing_proof.stet shows that this holds at every deadline.
  require closable.open_round_can_close(db) and db.rounds.get(id)?.stage is some(:open(_))

  prove db.rounds.count_by(it => it.open, 1) <= 1
  Round { plan, stage } = db.rounds.get(id) else panic("a round that's closing is there")
  :open(period) = stage else panic("only an open round is closed")
  ending = outcome(db, id, plan, period, tx.now)
  bids.discard(edit db, id)
  notices.tell_of_round(db, edit tx, id)
  db.rounds.put(id, Round { plan, stage: ending })

  // Credits may only be taken once no round is open.
  prove db.rounds.count_by(it => it.open, 1) == 0
  :decided(decision) = ending else return
  charge = Charge { round_id: id, instrument: plan.candidates[decision.winner].name }
  ledger.collect(edit db, edit tx, decision.lines, charge)
}

// Returns how an open round ends.
fn outcome(db: State, id: Str, plan: Plan, period: Period, now: Moment) -> Stage {
  proved require closable.is_valid(db) and db.rounds.row(id)?.plan == plan

  claim result is :decided(_) | :lapsed(_)
  claim if result is :lapsed(_) { rules.has_only_zero_bids(db, id) }
  claim if result is :decided(decision) { rules.is_right(decision, db, id, plan.candidates.size) }
  claim if result is :decided(decision) {
    decision.winner < plan.candidates.size and ledger.can_pay(db, decision.lines)
  }

  at = min(now, period.closes_at)
  group_ids = db.active_group_ids()
  unsealed = group_ids.map(group_id => unseal(db, id, plan, group_id))
  prove unsealed.size == group_ids.size
  prove every i, line in unsealed {
    line.group_id == group_ids[i] and rules.is_true_line(line, db, id)
  }

  prove every group_id: Text {
    db.bids.row((id, group_id)) is none or group_ids.has(group_id)
  }

  if unsealed.all(line => line.amounts.all(amount => amount == 0)) { return :lapsed(at) }

  (winner, lines) = settle(unsealed, plan.candidates.size)
  prove every i, line in lines {
    line.group_id == group_ids[i] and rules.is_true_line(line, db, id)
  }

  prove lines.map(line => line.group_id) == group_ids
  prove lines.all_distinct(line => line.group_id)
  prove every group_id in group_ids { rules.has_line(lines, group_id) }
  prove rules.agrees_with_tally(winner, lines, plan.candidates.size)
  :decided(Decision { at, was_early: at < period.closes_at, winner, lines })
}

// Returns a group's line, with no charge yet.
fn unseal(db: State, round_id: Str, plan: Plan, group_id: Str) -> Line {
  proved require closable.is_valid(db) and db.rounds.row(round_id)?.plan == plan
  proved require db.groups.row(group_id) is not none

  claim never panics
  claim result.group_id == group_id and rules.is_true_line(result, db, round_id)
  claim result.amounts.size == plan.candidates.size
  claim every amount in result.amounts { amount <= result.credits_before }

  var line = Line {
    group_id,
    group_name: db.groups.get(group_id)?.name else panic("an active group is there"),
    bidder: none,
    amounts: bids.zeros(plan),
    credits_before: db.credits_of(group_id),
    charge: 0,
  }

  if db.bids.get((round_id, group_id)) is some(bid) {
    reader = private_rows.read_as(bid.amounts.owner)
    line.amounts = bid.amounts.read(reader) else panic("the reader is for its owner")
    line.bidder = account.name_of(db, bid.amounts.owner)
  }

  line
}

// Returns the winner, and the lines with their charges.
fn settle(lines: [Line], candidate_count: Size) -> (Size, List<Line>) {
  proved require 0 < candidate_count <= plans.max_candidates and lines.size <= tally.max_groups
  proved require every line in lines { line.amounts.size == candidate_count }

  claim never panics
  spec winner = result.0
  spec settled = result.1
  claim settled.size == lines.size and winner < candidate_count
  claim every i, line in settled { identical(line, Line { ..lines[i], charge: line.charge }) }
  claim every line in settled { line.charge <= line.amounts[winner] }
  claim if any line in lines {
    any amount in line.amounts { amount > 0 }
  } {
    rules.agrees_with_tally(winner, settled, candidate_count)
  }

  all_bids = decisions.bids_in(lines)
  charged = List.filled_by(lines.size, group => Line {
    ..lines[group],
    charge: tally.rerun(all_bids, candidate_count, group).charge,
  })

  prove identical(decisions.bids_in(charged), all_bids)
  (tally.choose(all_bids, candidate_count).winner, charged)
}
