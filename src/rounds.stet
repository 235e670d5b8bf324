// The rounds, as everyone in the lab sees them.
import server/backend { User }
import ../share/plans { Plan }
import ./access
import ./state { State }

pub type Stage = state.Stage

pub data Round { key id: Text, plan: Plan, stage: Stage }

// Returns the newest first. A lab holds about two a year, so there are no pages.
export query list(_user: User, db: State) -> List<Round> {
  db.rounds.all().reversed().map(row => shown(row.key(), row.value()))
}

export query one(_user: User, db: State, id: Text) -> Round { shown(id, access.round(db, id)) }

fn shown(id: Str, saved: state.Round) -> Round {
  Round { id, plan: saved.plan, stage: saved.stage }
}
