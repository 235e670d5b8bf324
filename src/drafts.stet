// A round that the director is still preparing.
import calls { Edit, Seen }
import unicode
import server/backend { Staff, Tx }
import ../share/plans { Plan }
import ./access
import ./state { Round, State }

export mutation add(_director: Staff, edit db: State, edit tx: Tx, plan: Plan) -> Text {
  check_plan(plan)
  id = tx.new_id()
  db.rounds.insert(id, Round { plan, stage: :draft })
  id
}

export mutation update(_director: Staff, edit db: State, id: Text, change: Edit<Plan>) -> Plan {
  plan = change.over(access.draft(db, id))
  check_plan(plan)
  db.rounds.put(id, Round { plan, stage: :draft })
  plan
}

export mutation delete(_director: Staff, edit db: State, id: Text, seen: Seen<Plan>) {
  seen.check_unchanged(access.draft(db, id))
  db.rounds.remove(id)
}

fn check_plan(plan: Plan) {
  candidates = plan.candidates
  if Set.of(candidates.map(candidate => unicode.name_key(candidate.name))).size < candidates.size {
    fail calls.invalid("Give each candidate a different name.")
  }

  if Set.of(candidates.map(candidate => candidate.id)).size < candidates.size {
    fail calls.invalid("A candidate is listed twice.")
  }
}
