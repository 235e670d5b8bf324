// What's true partway through the two loops in ledger.stet, which say the rule that each of these
// serves. `start` is the data as the loop's function began. None of this ever runs.
import ../share/credits { Credits }
import ../share/decisions { Line }
import ../share/terms { Term }
import ./guarantees
import ./ledger { change_for }
import ./rules
import ./state { Allowance, Reason, State }

// ## Posting an allowance
// `served` are the groups that have had it so far.

// What a group should lose. This doesn't call `credits.losses_under`, since it checks that.
pub spec fn excess(db: State, group_id: Str, carry_limit: Credits?) -> Int {
  limit = carry_limit else return 0
  max(0, (db.balances.row(group_id) else 0) - limit)
}

pub spec fn shares_are_credited(start: State, db: State, served: [Text], given: Allowance) -> Bool {
  every id: Text {
    (db.balances.row(id) else 0)
      == (start.balances.row(id) else 0)
        + if served.has(id) { given.amount - excess(start, id, given.carry_limit) } else { 0 }
  }
}

pub spec fn new_lines_are_shares_or_expiries(
  start: State,
  db: State,
  group_ids: [Text],
  term: Term,
  given: Allowance,
) -> Bool {
  every key: Text {
    db.entries.row(key) == start.entries.row(key)
      or (db.entries.row(key) is some(entry)
        and group_ids.has(entry.group_id)
        and match entry.reason {
          :allowance(for_term) => for_term == term and entry.change == given.amount
          :expiry(expiry) => expiry.term == term
            and expiry.carry_limit == given.carry_limit
            and entry.change == -excess(start, entry.group_id, given.carry_limit)
            and entry.change < 0
            and not db.has_open_round()
          else => false
        })
  }
}

pub spec fn shares_are_posted(
  start: State,
  db: State,
  served: [Text],
  term: Term,
  given: Allowance,
) -> Bool {
  every id: Text {
    rules.posted(id, :allowance(term), start, db) == if served.has(id) { given.amount } else { 0 }
  }
}

pub spec fn has_no_excess(start: State, served: [Text], given: Allowance) -> Bool {
  every id in served { excess(start, id, given.carry_limit) == 0 }
}

// ## Posting charges or refunds
// `settled` are the lines that have been dealt with so far.

pub spec fn new_lines_are_whole_charges(
  start: State,
  db: State,
  lines: [Line],
  reason: Reason,
) -> Bool {
  every key: Text {
    db.entries.row(key) == start.entries.row(key)
      or (start.entries.row(key) is none
        and db.entries.row(key) is some(entry)
        and entry.reason == reason
        and entry.change != 0
        and any paid in lines {
          paid.group_id == entry.group_id and entry.change == change_for(paid, reason)
        })
  }
}

pub spec fn others_are_untouched(start: State, db: State, settled: [Line]) -> Bool {
  every id: Text {
    db.balances.row(id) == start.balances.row(id) or any line in settled { line.group_id == id }
  }
}

pub spec fn charges_are_paid(start: State, db: State, settled: [Line], reason: Reason) -> Bool {
  every line in settled {
    db.credits_of(line.group_id) == start.credits_of(line.group_id) + change_for(line, reason)
  }
}

pub spec fn credits_move_for_one_reason(start: State, db: State, reason: Reason) -> Bool {
  every id: Text {
    every why: Reason {
      rules.posted(id, why, start, db)
        == if why == reason { db.credits_of(id) - start.credits_of(id) } else { 0 }
    }
  }
}

pub spec fn new_lines_add_up(start: State, db: State) -> Bool {
  every id: Text {
    db.entries.sum_change(start.entries, entry => if entry.group_id == id {
      entry.change
    } else {
      0
    }) == db.credits_of(id) - start.credits_of(id)
  }
}

pub spec fn payments_follow_charges(
  start: State,
  db: State,
  settled: [Line],
  reason: Reason,
) -> Bool {
  every round_id: Text {
    every id: Text {
      db.entries.sum_change(start.entries, entry => guarantees.paid_by(entry, round_id, id))
        == match reason {
          :charge(charge) if charge.round_id == round_id => guarantees.charge_in(settled, id)
          :refund(charge) if charge.round_id == round_id => -guarantees.charge_in(settled, id)
          else => 0
        }
    }
  }
}
