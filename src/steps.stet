// What a director can do about a round that awaits purchase. In each, `steps_seen` is how many
// steps the round had when they opened their form.
import calls
import server/backend { Staff, Tx }
import ../share/decisions { Action, Decision, Result, Step }
import ../share/plans { Plan, Won }
import ./access
import ./account
import ./state { Round, State }

export mutation record_purchase(
  _director: Staff,
  edit db: State,
  edit tx: Tx,
  id: Text,
  steps_seen: Size,
  price: Won,
) {
  (plan, decision, standing) = as_seen(db, id, steps_seen)
  add_step(edit db, edit tx, id, plan, decision, :purchase(price), standing)
}

// Returns a round that awaits purchase, and its standing result.
fn as_seen(db: State, id: Str, steps_seen: Size) -> (Plan, Decision, Result) {
  (plan, decision) = access.round_awaiting_purchase(db, id)
  if decision.steps.size != steps_seen {
    fail calls.invalid("Another step was taken since you opened this form. Close it to see.")
  }

  standing = decision.standing() else panic("a round that awaits purchase has a result")
  (plan, decision, standing)
}

fn add_step(
  edit db: State,
  edit tx: Tx,
  id: Str,
  plan: Plan,
  take decision: Decision,
  action: Action,
  standing: Result?,
) {
  director_name = account.name_of(db, tx.user_id)
  decision.steps.push(Step { action, at: tx.now, director_name, standing })
  db.rounds.put(id, Round { plan, stage: :decided(decision) })
}
