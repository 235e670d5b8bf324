// The groups' credits. They only change by `post`, which also adds a line to the group's statement.
import calls
import fields
import server/backend { Staff, Tx, User }
import ../share/credits { Credits, Losses, max_credits }
import ../share/decisions { Explanation, Line }
import ../share/refusals
import ../share/terms { Term }
import ./access
import ./ledger_invariants as invariants
import ./ledger_invariants { excess }
import ./rules
import ./state { Allowance, Charge, Entry, Expiry, State }

pub type Reason = state.Reason

fn post(edit db: State, edit tx: Tx, group_id: Str, change: Int, take reason: Reason) {
  balance = Credits.of(db.credits_of(group_id) + change) else panic("callers check the balance")
  db.balances.put(group_id, balance)
  db.entries.insert(tx.new_id(), Entry { group_id, change, reason, at: tx.now })
}

fn give(edit db: State, edit tx: Tx, group_id: Str, amount: Credits, take reason: Reason) {
  if db.credits_of(group_id) + amount > max_credits {
    fail calls.invalid("A group can't hold more than a billion credits.")
  }

  post(edit db, edit tx, group_id, amount, reason)
}

// ## Charges and refunds

pub spec fn can_pay(db: State, lines: [Line]) -> Bool {
  lines.all_distinct(line => line.group_id)
    and every line in lines { line.charge <= db.credits_of(line.group_id) }
}

// Charges the groups that tipped a round.
pub fn collect(edit db: State, edit tx: Tx, lines: [Line], charge: Charge) {
  proved require can_pay(db, lines)

  claim every line in lines {
    db.credits_of(line.group_id) == (old db).credits_of(line.group_id) - line.charge
  }

  post_charges(edit db, edit tx, lines, :charge(charge))
}

pub spec fn can_hold_refunds(db: State, lines: [Line]) -> Bool {
  lines.all_distinct(line => line.group_id)
    and every line in lines { db.credits_of(line.group_id) + line.charge <= max_credits }
}

// Gives back what `collect` took for a winner that no longer stands.
pub fn refund(edit db: State, edit tx: Tx, lines: [Line], charge: Charge) {
  proved require can_hold_refunds(db, lines)

  claim every line in lines {
    db.credits_of(line.group_id) == (old db).credits_of(line.group_id) + line.charge
  }

  post_charges(edit db, edit tx, lines, :refund(charge))
}

pub fn change_for(line: Line, reason: Reason) -> Int {
  if reason is :refund(_) { line.charge } else { -line.charge }
}

// Takes each group's charge, or gives it back. There's no line for 0.
fn post_charges(edit db: State, edit tx: Tx, lines: [Line], reason: Reason) {
  proved require lines.all_distinct(line => line.group_id)
  proved require every line in lines {
    0 <= db.credits_of(line.group_id) + change_for(line, reason) <= max_credits
  }

  for done, line in lines {
    // For `rules.results_follow_from_bids` and `rules.steps_follow_from_results`:
    invariant invariants.new_lines_are_whole_charges(old db, db, lines, reason)
    invariant invariants.charges_are_paid(old db, db, lines[..done], reason)
    invariant invariants.others_are_untouched(old db, db, lines[..done])
    invariant invariants.credits_move_for_one_reason(old db, db, reason)

    // For `rules.statements_add_up`:
    invariant invariants.new_lines_add_up(old db, db)

    // For `guarantees.payments_match_results`:
    invariant invariants.payments_follow_charges(old db, db, lines[..done], reason)

    prove db.credits_of(line.group_id) == (old db).credits_of(line.group_id)
    prove 0 <= db.credits_of(line.group_id) + change_for(line, reason) <= max_credits
    if line.charge > 0 {
      post(edit db, edit tx, line.group_id, change_for(line, reason), reason)
    }
  }
}

// ## Statements

pub data StatementLine { key id: Text, at: Moment, reason: Reason, change: Int, balance: Int }

pub StatementLine is fields.Fields

// Returns the newest lines first.
export query statement(_user: User, db: State, group_id: Text) -> List<StatementLine> {
  var lines = List<StatementLine>(), balance = 0
  for row in db.entries.all_with_key(it => it.group, group_id) {
    Entry { at, reason, change, .. } = row.value()
    balance += change
    lines.push(StatementLine { id: row.key(), at, reason, change, balance })
  }

  lines.reversed()
}

// ## Allowances

pub data ListedAllowance { key term: Term, amount: Credits, carry_limit: Credits? }

// Returns the allowances that have been given, with the latest term first.
export query allowances(_user: User, db: State) -> List<ListedAllowance> {
  db.allowances.all().reversed().map(row => {
    Allowance { amount, carry_limit } = row.value()
    ListedAllowance { term: row.key(), amount, carry_limit }
  })
}

// `shown` is what the director's form said as they confirmed.
export mutation give_allowance(
  _director: Staff,
  edit db: State,
  edit tx: Tx,
  term: Term,
  amount: Credits,
  carry_limit: Credits? = none,
  shown: Losses = Map(),
) {
  // Each group loses just what the director was shown.
  claim if succeeds {
    every id: Text {
      db.credits_of(id) + (shown.get(id) else 0)
        == (old db).credits_of(id) + if db.groups.row(id)?.is_retired == false { amount } else { 0 }
    }
  }

  group_ids = db.active_group_ids()
  check_allowance(db, group_ids, term, amount)
  losses = losses_due(db, group_ids, carry_limit)
  if shown != losses {
    fail calls.invalid(
      "Nothing was given, because what the groups would lose has changed. Check it, and confirm again."
    )
  }

  post_allowance(edit db, edit tx, group_ids, term, Allowance { amount, carry_limit }, losses)
}

fn check_allowance(db: State, group_ids: [Text], term: Term, amount: Credits) {
  if amount == 0 {
    fail calls.invalid("Give at least 1 credit.", field: "amount")
  }

  if db.allowances.has(term) {
    fail calls.invalid("The allowance for {terms.name(term)} has already been given.")
  }

  if group_ids.is_empty() { fail calls.invalid("Add the groups first.") }
}

fn losses_due(db: State, group_ids: [Text], carry_limit: Credits?) -> Losses {
  claim every id: Text {
    (result.get(id) else 0) == if group_ids.has(id) { excess(db, id, carry_limit) } else { 0 }
  }

  limit = carry_limit else return Map()
  credits.losses_under(limit, Map.of(group_ids, id => (copy id, db.credits_of(id))))
}

// Each group loses what it's due to, and then gets the whole amount.
fn post_allowance(
  edit db: State,
  edit tx: Tx,
  group_ids: [Text],
  term: Term,
  given: Allowance,
  losses: Losses,
) {
  proved require group_ids.all_distinct(id => id) and group_ids.size < 1 << 32
  proved require every id in group_ids {
    (losses.get(id) else 0) == excess(db, id, given.carry_limit)
  }

  db.allowances.insert(term, given)
  for done, id in group_ids {
    // For `rules.allowance_reaches_each_group_once`, and the claim of `give_allowance`:
    invariant invariants.shares_are_credited(old db, db, group_ids[..done], given)
    invariant rules.allowance_line_count(term, old db, db) == done

    // For `rules.allowance_is_given_once` and `rules.expiries_come_with_a_limit`:
    invariant invariants.new_lines_are_shares_or_expiries(old db, db, group_ids, term, given)

    // For `guarantees.each_group_gets_one_share`:
    invariant invariants.shares_are_posted(old db, db, group_ids[..done], term, given)

    // For `rules.credits_stay_while_open`:
    invariant if db.has_open_round() { invariants.has_no_excess(old db, group_ids[..done], given) }

    if given.carry_limit is some(carry_limit) {
      expire(edit db, edit tx, id, losses.get(id) else 0, Expiry { term, carry_limit })
    }

    give(edit db, edit tx, id, given.amount, :allowance(term))
  }
}

// There's no line for 0.
fn expire(edit db: State, edit tx: Tx, group_id: Str, lost: Credits, expiry: Expiry) {
  if lost == 0 { return }

  // Refusing only what would undercut the group's bid would give that bid away.
  if db.has_open_round() { fail calls.invalid(refusals.expiry_must_wait) }
  post(edit db, edit tx, group_id, -lost, :expiry(expiry))
}

// ## Adjustments

pub type Direction = give | take_back

// For a group that joined after the allowance, or to correct a mistake.
export mutation adjust(
  _director: Staff,
  edit db: State,
  edit tx: Tx,
  group_id: Text,
  direction: Direction,
  amount: Credits,
  explanation: Explanation,
) {
  group = access.group(db, group_id)
  if amount == 0 {
    fail calls.invalid("Enter at least 1 credit.", field: "amount")
  }

  if direction is :give {
    return give(edit db, edit tx, group_id, amount, :adjustment(explanation))
  }

  // Refusing only what would undercut the group's bid would give that bid away.
  if db.has_open_round() {
    fail calls.invalid("Credits can't be taken back while a round is open.")
  }

  left = db.credits_of(group_id)
  if amount > left {
    fail calls.invalid("{group.name} has only {left.with_commas()}.", field: "amount")
  }

  post(edit db, edit tx, group_id, -amount, :adjustment(explanation))
}
