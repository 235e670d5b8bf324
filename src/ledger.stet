// The groups' credits. They only change by `post`, which also adds a line to the group's statement.
import calls
import fields
import server/backend { Staff, Tx, User }
import ../share/credits { Credits, Losses, max_credits }
import ../share/decisions { Explanation, Line }
import ../share/refusals
import ../share/terms { Term }
import ./access
import ./rules
import ./state { Allowance, Charge, Entry, Expiry, State }

pub type Reason = state.Reason

fn post(edit db: State, edit tx: Tx, group_id: Str, change: Int, take reason: Reason) {
  balance = Credits.of(db.credits_of(group_id) + change) else panic("callers check the balance")
  db.balances.put(group_id, balance)
  db.entries.insert(tx.new_id(), Entry { group_id, change, reason, at: tx.now })
}

fn give(edit db: State, edit tx: Tx, group_id: Str, amount: Credits, take reason: Reason) {
  if db.credits_of(group_id) + amount > max_credits {
    fail calls.invalid("A group can't hold more than a billion credits.")
  }

  post(edit db, edit tx, group_id, amount, reason)
}

// There's no line for 0.
fn expire(edit db: State, edit tx: Tx, group_id: Str, lost: Credits, expiry: Expiry) {
  if lost == 0 { return }

  // Refusing only what would undercut the group's bid would give that bid away.
  if db.has_open_round() { fail calls.invalid(refusals.expiry_must_wait) }
  post(edit db, edit tx, group_id, -lost, :expiry(expiry))
}

pub spec fn can_pay(db: State, lines: [Line]) -> Bool {
  lines.all_distinct(line => line.group_id)
    and every line in lines { line.charge <= db.credits_of(line.group_id) }
}

// Charges the groups that tipped a round.
pub fn collect(edit db: State, edit tx: Tx, lines: [Line], charge: Charge) {
  proved require can_pay(db, lines)

  claim every line in lines {
    db.credits_of(line.group_id) == (old db).credits_of(line.group_id) - line.charge
  }

  post_charges(edit db, edit tx, lines, :charge(charge))
}

pub spec fn can_hold_refunds(db: State, lines: [Line]) -> Bool {
  lines.all_distinct(line => line.group_id)
    and every line in lines { db.credits_of(line.group_id) + line.charge <= max_credits }
}

// Gives back what `collect` took for a winner that no longer stands.
pub fn refund(edit db: State, edit tx: Tx, lines: [Line], charge: Charge) {
  proved require can_hold_refunds(db, lines)

  claim every line in lines {
    db.credits_of(line.group_id) == (old db).credits_of(line.group_id) + line.charge
  }

  post_charges(edit db, edit tx, lines, :refund(charge))
}

fn change_for(line: Line, reason: Reason) -> Int {
  if reason is :refund(_) { line.charge } else { -line.charge }
}

// Takes each group's charge, or gives it back. There's no line for 0.
fn post_charges(edit db: State, edit tx: Tx, lines: [Line], reason: Reason) {
  proved require lines.all_distinct(line => line.group_id)
  proved require every line in lines {
    0 <= db.credits_of(line.group_id) + change_for(line, reason) <= max_credits
  }

  for done, line in lines {
    invariant every key: Text {
      db.entries.row(key) == (old db).entries.row(key)
        or ((old db).entries.row(key) is none
          and db.entries.row(key) is some(entry)
          and entry.reason == reason
          and entry.change != 0
          and any paid in lines {
            paid.group_id == entry.group_id and entry.change == change_for(paid, reason)
          })
    }

    invariant every id: Text {
      db.balances.row(id) == (old db).balances.row(id)
        or any i in 0..done { lines[i].group_id == id }
    }

    invariant every i in 0..done {
      db.credits_of(lines[i].group_id)
        == (old db).credits_of(lines[i].group_id) + change_for(lines[i], reason)
    }

    invariant every id: Text {
      every why: Reason {
        rules.posted(id, why, old db, db)
          == if why == reason { db.credits_of(id) - (old db).credits_of(id) } else { 0 }
      }
    }

    invariant every id: Text {
      db.entries.sum_change((old db).entries, entry => if entry.group_id == id {
        entry.change
      } else {
        0
      }) == db.credits_of(id) - (old db).credits_of(id)
    }

    invariant every round_id: Text {
      every id: Text {
        db.entries.sum_change((old db).entries, entry => rules.paid_by(entry, round_id, id))
          == match reason {
            :charge(charge) if charge.round_id == round_id => rules.charge_in(lines[..done], id)
            :refund(charge) if charge.round_id == round_id => -rules.charge_in(lines[..done], id)
            else => 0
          }
      }
    }

    prove db.credits_of(line.group_id) == (old db).credits_of(line.group_id)
    prove 0 <= db.credits_of(line.group_id) + change_for(line, reason) <= max_credits
    if line.charge > 0 {
      post(edit db, edit tx, line.group_id, change_for(line, reason), reason)
    }
  }
}

pub data StatementLine { key id: Text, at: Moment, reason: Reason, change: Int, balance: Int }

pub StatementLine is fields.Fields

// Returns the newest lines first.
export query statement(_user: User, db: State, group_id: Text) -> List<StatementLine> {
  var lines = List<StatementLine>(), balance = 0
  for row in db.entries.all_with_key(it => it.group, group_id) {
    Entry { at, reason, change, .. } = row.value()
    balance += change
    lines.push(StatementLine { id: row.key(), at, reason, change, balance })
  }

  lines.reversed()
}

pub data ListedAllowance { key term: Term, amount: Credits, carry_limit: Credits? }

// Returns the allowances that have been given, with the latest term first.
export query allowances(_user: User, db: State) -> List<ListedAllowance> {
  db.allowances.all().reversed().map(row => {
    Allowance { amount, carry_limit } = row.value()
    ListedAllowance { term: row.key(), amount, carry_limit }
  })
}

fn losses_due(db: State, group_ids: [Text], carry_limit: Credits?) -> Losses {
  claim every id: Text {
    (result.get(id) else 0) == if group_ids.has(id) { excess(db, id, carry_limit) } else { 0 }
  }

  credits.losses_under(carry_limit, Map.of(group_ids, id => (copy id, db.credits_of(id))))
}

// `shown` is what the director's form said as they confirmed.
export mutation give_allowance(
  _director: Staff,
  edit db: State,
  edit tx: Tx,
  term: Term,
  amount: Credits,
  carry_limit: Credits? = none,
  shown: Losses = Map(),
) {
  // Each group loses just what the director was shown.
  claim if succeeds {
    every id: Text {
      db.credits_of(id) + (shown.get(id) else 0)
        == (old db).credits_of(id) + if db.groups.row(id)?.is_retired == false { amount } else { 0 }
    }
  }

  if amount == 0 {
    fail calls.invalid("Give at least 1 credit.", field: "amount")
  }

  if db.allowances.has(term) {
    fail calls.invalid("The allowance for {terms.name(term)} has already been given.")
  }

  group_ids = db.active_group_ids()
  if group_ids.is_empty() { fail calls.invalid("Add the groups first.") }
  losses = losses_due(db, group_ids, carry_limit)
  if shown != losses {
    fail calls.invalid(
      "Nothing was given, because what the groups would lose has changed. Check it, and confirm again."
    )
  }

  db.allowances.insert(term, Allowance { amount, carry_limit })
  for done, id in group_ids {
    invariant every key: Text {
      (db.balances.row(key) else 0)
        == ((old db).balances.row(key) else 0)
          + if group_ids[..done].has(key) { amount - excess(old db, key, carry_limit) } else { 0 }
    }

    invariant every key: Text {
      db.entries.row(key) == (old db).entries.row(key)
        or (db.entries.row(key) is some(entry)
          and group_ids.has(entry.group_id)
          and match entry.reason {
            :allowance(given) => given == term and entry.change == amount
            :expiry(expiry) => expiry.term == term
              and expiry.carry_limit == carry_limit
              and entry.change == -excess(old db, entry.group_id, carry_limit)
              and entry.change < 0
              and not db.has_open_round()
            else => false
          })
    }

    invariant every key: Text {
      rules.posted(key, :allowance(term), old db, db)
        == if group_ids[..done].has(key) { amount } else { 0 }
    }

    invariant rules.allowance_line_count(term, old db, db) == done

    invariant if db.has_open_round() {
      every key in group_ids[..done] { excess(old db, key, carry_limit) == 0 }
    }

    if carry_limit is some(limit) {
      expire(edit db, edit tx, id, losses.get(id) else 0, Expiry { term, carry_limit: limit })
    }

    give(edit db, edit tx, id, amount, :allowance(term))
  }
}

spec fn excess(db: State, group_id: Str, carry_limit: Credits?) -> Int {
  limit = carry_limit else return 0
  max(0, (db.balances.row(group_id) else 0) - limit)
}

pub type Direction = give | take_back

// For a group that joined after the allowance, or to correct a mistake.
export mutation adjust(
  _director: Staff,
  edit db: State,
  edit tx: Tx,
  group_id: Text,
  direction: Direction,
  amount: Credits,
  explanation: Explanation,
) {
  group = access.group(db, group_id)
  if amount == 0 {
    fail calls.invalid("Enter at least 1 credit.", field: "amount")
  }

  if direction is :give {
    return give(edit db, edit tx, group_id, amount, :adjustment(explanation))
  }

  // Refusing only what would undercut the group's bid would give that bid away.
  if db.has_open_round() {
    fail calls.invalid("Credits can't be taken back while a round is open.")
  }

  left = db.credits_of(group_id)
  if amount > left {
    fail calls.invalid("{group.name} has only {left.with_commas()}.", field: "amount")
  }

  post(edit db, edit tx, group_id, -amount, :adjustment(explanation))
}
