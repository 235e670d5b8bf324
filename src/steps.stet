// What a director can do about a round that awaits purchase. In each, `steps_seen` is how many
// steps the round had when they opened their form.
import calls
import server/backend { Staff, Tx }
import ../share/credits { max_credits }
import ../share/decisions { Action, Decision, Explanation, Line, Result, Step }
import ../share/plans { Plan, Won }
import ../share/refusals
import ../share/strikes
import ./access
import ./account
import ./closable
import ./ledger
import ./notices
import ./rules
import ./state { Charge, Round, State }

export mutation record_purchase(
  _director: Staff,
  edit db: State,
  edit tx: Tx,
  id: Text,
  steps_seen: Size,
  price: Won,
) {
  (plan, decision, standing) = as_seen(db, id, steps_seen)
  add_step(edit db, edit tx, id, plan, decision, :purchase(price), standing)
}

export mutation strike(
  _director: Staff,
  edit db: State,
  edit tx: Tx,
  id: Text,
  steps_seen: Size,
  explanation: Explanation,
) {
  (plan, decision, standing) = as_seen(db, id, steps_seen)
  if db.has_open_round() { fail calls.invalid(refusals.strike_must_wait) }
  prove every round_id: Text { not closable.is_open(db, round_id) }
  redecided = strikes.decide_again(standing, plan.candidates.size)
  check_credits(db, standing, redecided)
  next = redecided.map(chosen => with_credits(db, chosen, standing))
  prove rules.is_decided_again(next, standing, plan.candidates.size)
  settle_again(edit db, edit tx, id, plan, standing, next)
  add_step(edit db, edit tx, id, plan, decision, :strike(explanation), next)
}

export mutation set_aside(
  _director: Staff,
  edit db: State,
  edit tx: Tx,
  id: Text,
  steps_seen: Size,
  explanation: Explanation,
) {
  (plan, decision, standing) = as_seen(db, id, steps_seen)
  check_credits(db, standing, none)
  settle_again(edit db, edit tx, id, plan, standing, none)
  add_step(edit db, edit tx, id, plan, decision, :set_aside(explanation), none)
}

// Returns a round that awaits purchase, and its standing result.
fn as_seen(db: State, id: Str, steps_seen: Size) -> (Plan, Decision, Result) {
  (plan, decision) = access.round_awaiting_purchase(db, id)
  if decision.steps.size != steps_seen {
    fail calls.invalid("Another step was taken since you opened this form. Close it to see.")
  }

  standing = decision.standing() else panic("a round that awaits purchase has a result")
  if has_a_group_twice(standing.lines) { panic("a result has one line for each group") }
  (plan, decision, standing)
}

fn has_a_group_twice(lines: [Line]) -> Bool {
  claim result != lines.all_distinct(line => line.group_id)

  var seen = Set<Text>()
  for done, line in lines {
    invariant every id: Text {
      seen.has(id) == any i in 0..done { lines[i].group_id == id }
    }

    invariant lines[..done].all_distinct(it => it.group_id)

    if seen.has(line.group_id) { return true }
    seen.add(line.group_id)
  }

  false
}

// A refusal has the groups' names as they are now, since the director has to find them.
fn check_credits(db: State, was: Result, next: Result?) {
  require next is none or next?.lines.size == was.lines.size

  // The rules would all hold if every step were refused, so this says when credits allow one.
  claim succeeds == every i, line in was.lines {
    db.groups.row(line.group_id) is not none
      and (next?.lines[i].charge else 0)
        <= db.credits_of(line.group_id) + line.charge
        <= max_credits
  }

  var too_rich = List<Text>(), too_poor = List<Text>()
  for i, line in was.lines {
    name = access.group(db, line.group_id).name
    refunded = db.credits_of(line.group_id) + line.charge
    if refunded > max_credits { too_rich.push(name) }
    if next is some(chosen) and chosen.lines[i].charge > refunded { too_poor.push(name) }
  }

  if refusals.credits_dont_allow(too_rich, too_poor) is some(why) { fail calls.invalid(why) }
}

// Fills in what each group will have once it gets back its charge in `was`.
fn with_credits(db: State, chosen: Result, was: Result) -> Result {
  lines = List.filled_by(chosen.lines.size, i => Line {
    ..chosen.lines[i],
    credits_before: db.credits_of(was.lines[i].group_id) + was.lines[i].charge,
  })

  Result { ..chosen, lines }
}

// Each group gets back its charge in `was`, and then pays its charge in `next`.
fn settle_again(
  edit db: State,
  edit tx: Tx,
  round_id: Str,
  plan: Plan,
  was: Result,
  next: Result?,
) {
  proved require ledger.can_hold_refunds(db, was.lines)
  proved require if next is some(chosen) {
    chosen.lines.size == was.lines.size and every i, line in chosen.lines {
      line.group_id == was.lines[i].group_id
        and line.charge <= line.credits_before
        and line.credits_before == db.credits_of(line.group_id) + was.lines[i].charge
    }
  }

  claim rules.is_settled_again(next, was, round_id, plan, old db, db)

  refunded = charge_for(round_id, plan, was)
  ledger.refund(edit db, edit tx, was.lines, refunded)
  prove every line in was.lines {
    rules.posted(line.group_id, :refund(refunded), old db, db) == line.charge
  }

  chosen = next else return
  charged = charge_for(round_id, plan, chosen)
  ledger.collect(edit db, edit tx, chosen.lines, charged)
  prove every line in was.lines {
    rules.posted(line.group_id, :refund(refunded), old db, db) == line.charge
  }

  prove every line in chosen.lines {
    rules.posted(line.group_id, :charge(charged), old db, db) == -line.charge
  }

  prove every line in chosen.lines {
    db.credits_of(line.group_id) == line.credits_before - line.charge
  }
}

fn charge_for(round_id: Str, plan: Plan, chosen: Result) -> Charge {
  Charge { round_id, instrument: plan.candidates[chosen.winner].name }
}

fn add_step(
  edit db: State,
  edit tx: Tx,
  id: Str,
  plan: Plan,
  take decision: Decision,
  action: Action,
  standing: Result?,
) {
  director_name = account.name_of(db, tx.user_id)
  notices.tell_of_step(db, edit tx, id, decision.steps.size)
  decision.steps.push(Step { action, at: tx.now, director_name, standing })
  db.rounds.put(id, Round { plan, stage: :decided(decision) })
}
