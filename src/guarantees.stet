// What the rules add up to. `State.rules` ends by having each of these proved. They're about all
// the rows, and don't go by the rules or by an index. They never run.
import ../share/decisions { Line }
import ../share/terms { Term }
import ./rules
import ./state { Entry, State }

// A group's charges for a round, less its refunds, are its charge in the standing result, or 0.
pub spec fn payments_match_results(db: State) -> Bool {
  every round_id: Text {
    every group_id: Text {
      db.entries.sum(entry => paid_by(entry, round_id, group_id))
        == standing_charge(db, round_id, group_id)
    }
  }
}

pub spec fn paid_by(entry: Entry, round_id: Str, group_id: Str) -> Int {
  :charge(charge) | :refund(charge) = entry.reason else return 0
  if charge.round_id == round_id and entry.group_id == group_id { -entry.change } else { 0 }
}

spec fn standing_charge(db: State, round_id: Str, group_id: Str) -> Int {
  some(:decided(decision)) = db.rounds.row(round_id)?.stage else return 0
  standing = decision.standing() else return 0
  charge_in(standing.lines, group_id)
}

pub spec fn charge_in(lines: [Line], group_id: Str) -> Int {
  lines.sum(line => if line.group_id == group_id { Int(line.charge) } else { 0 })
}

// As an allowance is given, each active group's lines for it come to its amount, and any other's
// to 0.
pub spec fn each_group_gets_one_share(before: State, after: State) -> Bool {
  every term: Term {
    if before.allowances.row(term) is none and after.allowances.row(term) is some(allowance) {
      every id: Text {
        rules.posted(id, :allowance(term), before, after)
          == if after.groups.row(id)?.is_retired == false { allowance.amount } else { 0 }
      }
    }
  }
}

pub spec fn no_term_has_two_rounds(db: State) -> Bool {
  every one: Text {
    every other: Text {
      if term_held_by(db, one) is some(term) and term_held_by(db, other) == term { one == other }
    }
  }
}

// Returns a round's term, if it's open, awaiting purchase or bought.
pub spec fn term_held_by(db: State, round_id: Str) -> Term? {
  round = try db.rounds.row(round_id)
  is_held = round.stage is :open(_)
    or (round.stage is :decided(decision) and decision.status() is :awaiting_purchase | :bought(_))

  if is_held { round.plan.term } else { none }
}

pub proof fn new_state_keeps_them() {
  claim payments_match_results(State {}) and no_term_has_two_rounds(State {})
}
