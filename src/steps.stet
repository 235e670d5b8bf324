// What a director can do about a round that awaits purchase. In each, `steps_seen` is how many
// steps the round had when they opened their form.
import calls
import server/backend { Staff, Tx }
import ../share/credits { max_credits }
import ../share/decisions { Action, Decision, Explanation, Line, Result, Step }
import ../share/plans { Plan, Won }
import ../share/refusals
import ../share/strikes
import ./access
import ./account
import ./ledger
import ./notices
import ./state { Charge, Round, State }

export mutation record_purchase(
  _director: Staff,
  edit db: State,
  edit tx: Tx,
  id: Text,
  steps_seen: Size,
  price: Won,
) {
  (plan, decision, standing) = as_seen(db, id, steps_seen)
  add_step(edit db, edit tx, id, plan, decision, :purchase(price), standing)
}

export mutation strike(
  _director: Staff,
  edit db: State,
  edit tx: Tx,
  id: Text,
  steps_seen: Size,
  explanation: Explanation,
) {
  (plan, decision, standing) = as_seen(db, id, steps_seen)
  if db.has_open_round() { fail calls.invalid(refusals.strike_must_wait) }
  var next = strikes.decide_again(standing, plan.candidates.size)
  check_credits(db, standing, next)
  ledger.refund(edit db, edit tx, standing.lines, charge_for(id, plan, standing))
  if edit next is some(chosen) {
    chosen.lines =
      chosen.lines.map(line => Line { ..line, credits_before: db.credits_of(line.group_id) })
    ledger.collect(edit db, edit tx, chosen.lines, charge_for(id, plan, chosen))
  }

  add_step(edit db, edit tx, id, plan, decision, :strike(explanation), next)
}

export mutation set_aside(
  _director: Staff,
  edit db: State,
  edit tx: Tx,
  id: Text,
  steps_seen: Size,
  explanation: Explanation,
) {
  (plan, decision, standing) = as_seen(db, id, steps_seen)
  check_credits(db, standing, none)
  ledger.refund(edit db, edit tx, standing.lines, charge_for(id, plan, standing))
  add_step(edit db, edit tx, id, plan, decision, :set_aside(explanation), none)
}

// Returns a round that awaits purchase, and its standing result.
fn as_seen(db: State, id: Str, steps_seen: Size) -> (Plan, Decision, Result) {
  (plan, decision) = access.round_awaiting_purchase(db, id)
  if decision.steps.size != steps_seen {
    fail calls.invalid("Another step was taken since you opened this form. Close it to see.")
  }

  standing = decision.standing() else panic("a round that awaits purchase has a result")
  (plan, decision, standing)
}

// A refusal has the groups' names as they are now, since the director has to find them.
fn check_credits(db: State, was: Result, next: Result?) {
  var too_rich = List<Text>(), too_poor = List<Text>()
  for i, line in was.lines {
    name = access.group(db, line.group_id).name
    refunded = db.credits_of(line.group_id) + line.charge
    if refunded > max_credits { too_rich.push(name) }
    if next is some(chosen) and chosen.lines[i].charge > refunded { too_poor.push(name) }
  }

  if refusals.credits_dont_allow(too_rich, too_poor) is some(why) { fail calls.invalid(why) }
}

fn charge_for(round_id: Str, plan: Plan, chosen: Result) -> Charge {
  Charge { round_id, instrument: plan.candidates[chosen.winner].name }
}

fn add_step(
  edit db: State,
  edit tx: Tx,
  id: Str,
  plan: Plan,
  take decision: Decision,
  action: Action,
  standing: Result?,
) {
  director_name = account.name_of(db, tx.user_id)
  notices.tell_of_step(db, edit tx, id, decision.steps.size)
  decision.steps.push(Step { action, at: tx.now, director_name, standing })
  db.rounds.put(id, Round { plan, stage: :decided(decision) })
}
