// Closing a round. One change unseals the bids, picks the winner and charges the groups.
import calls { Seen }
import server/backend { Staff, Tx }
import server/private_rows
import ../share/credits { Amounts }
import ../share/decisions { Decision, Line }
import ../share/plans { Plan }
import ../share/tally
import ./access
import ./account
import ./bids
import ./ledger
import ./notices
import ./state { Charge, Period, Round, State }

// `seen` stops a director from closing a round that another has just extended.
export mutation close_early(
  _director: Staff,
  edit db: State,
  edit tx: Tx,
  id: Text,
  seen: Seen<Period>,
) {
  (_, period) = access.open_round(db, id, tx.now)
  seen.check_unchanged(period)
  close(edit db, edit tx, id)
}

// This runs by itself at a round's deadline, or as soon after it as the server is up.
pub fn close_if_due(edit db: State, edit tx: Tx, id: Str) {
  if db.rounds.get(id)?.stage is some(:open(period)) and period.closes_at <= tx.now {
    close(edit db, edit tx, id)
  }
}

// This is only public so that main.stet can name it as the place where bids are unsealed.
pub fn close(edit db: State, edit tx: Tx, id: Str) {
  Round { plan, stage } = db.rounds.get(id) else panic("a round that's closing is there")
  :open(period) = stage else panic("only an open round is closed")
  at = min(tx.now, period.closes_at)
  unsealed = db.active_group_ids().map(group_id => unseal(db, id, plan, group_id))
  bids.discard(edit db, id)
  notices.tell_leaders(db, edit tx, id)
  if unsealed.all(line => line.amounts.all(amount => amount == 0)) {
    db.rounds.put(id, Round { plan, stage: :lapsed(at) })
    return
  }

  (winner, lines) = settle(unsealed, plan.candidates.size)
  decision = Decision { at, was_early: at < period.closes_at, winner, lines }
  db.rounds.put(id, Round { plan, stage: :decided(decision) })
  if db.has_open_round() { panic("only one round is open at a time") }
  charge = Charge { round_id: id, instrument: plan.candidates[winner].name }
  ledger.collect(edit db, edit tx, lines, charge)
}

// Returns a group's line, with no charge yet.
fn unseal(db: State, round_id: Str, plan: Plan, group_id: Str) -> Line {
  var line = Line {
    group_id,
    group_name: db.groups.get(group_id)?.name else panic("an active group is there"),
    bidder: none,
    amounts: bids.zeros(plan),
    credits_before: db.credits_of(group_id),
    charge: 0,
  }

  if db.bids.get((round_id, group_id)) is some(bid) {
    reader = private_rows.read_as(bid.amounts.owner)
    line.amounts = bid.amounts.read(reader) else panic("the reader is for its owner")
    line.bidder = account.name_of(db, bid.amounts.owner)
  }

  line
}

// Returns the winner, and the lines with their charges.
fn settle(lines: [Line], candidate_count: Size) -> (Size, List<Line>) {
  all_bids: List<Amounts> = lines.map(line => line.amounts)
  charged = List.filled_by(lines.size, group => Line {
    ..lines[group],
    charge: tally.rerun(all_bids, candidate_count, group).charge,
  })

  (tally.choose(all_bids, candidate_count).winner, charged)
}
