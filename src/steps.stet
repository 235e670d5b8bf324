// What a director can do about a round that awaits purchase. In each, `steps_seen` is how many
// steps the round had when they opened their form.
import calls
import server/backend { Staff, Tx }
import ../share/credits { max_credits }
import ../share/decisions { Action, Decision, Explanation, Result, Step }
import ../share/plans { Plan, Won }
import ../share/refusals
import ./access
import ./account
import ./ledger
import ./state { Charge, Round, State }

export mutation record_purchase(
  _director: Staff,
  edit db: State,
  edit tx: Tx,
  id: Text,
  steps_seen: Size,
  price: Won,
) {
  (plan, decision, standing) = as_seen(db, id, steps_seen)
  add_step(edit db, edit tx, id, plan, decision, :purchase(price), standing)
}

export mutation set_aside(
  _director: Staff,
  edit db: State,
  edit tx: Tx,
  id: Text,
  steps_seen: Size,
  explanation: Explanation,
) {
  (plan, decision, standing) = as_seen(db, id, steps_seen)
  check_credits(db, standing)
  ledger.refund(edit db, edit tx, standing.lines, charge_for(id, plan, standing))
  add_step(edit db, edit tx, id, plan, decision, :set_aside(explanation), none)
}

// Returns a round that awaits purchase, and its standing result.
fn as_seen(db: State, id: Str, steps_seen: Size) -> (Plan, Decision, Result) {
  (plan, decision) = access.round_awaiting_purchase(db, id)
  if decision.steps.size != steps_seen {
    fail calls.invalid("Another step was taken since you opened this form. Close it to see.")
  }

  standing = decision.standing() else panic("a round that awaits purchase has a result")
  (plan, decision, standing)
}

// A refusal has the groups' names as they are now, since the director has to find them.
fn check_credits(db: State, was: Result) {
  too_rich = was.lines
    .filter(line => db.credits_of(line.group_id) + line.charge > max_credits)
    .map(line => Text(access.group(db, line.group_id).name))

  if refusals.listed(too_rich) is some(names) {
    fail calls.invalid("A refund would take {names} above a billion credits.")
  }
}

fn charge_for(round_id: Str, plan: Plan, chosen: Result) -> Charge {
  Charge { round_id, instrument: plan.candidates[chosen.winner].name }
}

fn add_step(
  edit db: State,
  edit tx: Tx,
  id: Str,
  plan: Plan,
  take decision: Decision,
  action: Action,
  standing: Result?,
) {
  director_name = account.name_of(db, tx.user_id)
  decision.steps.push(Step { action, at: tx.now, director_name, standing })
  db.rounds.put(id, Round { plan, stage: :decided(decision) })
}
