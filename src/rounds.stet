// The rounds, as everyone in the lab sees them.
import server/backend { User }
import ../share/plans { Plan }
import ./access
import ./state { State }

pub type Stage = state.Stage
pub type Period = state.Period

pub data Round { key id: Text, plan: Plan, stage: Stage }

// Returns the newest first. A lab holds about two a year, so there are no pages.
export query list(_user: User, db: State) -> List<Round> {
  db.rounds.all().reversed().map(row => shown(row.key(), row.value()))
}

export query one(_user: User, db: State, id: Text) -> Round { shown(id, access.round(db, id)) }

// Returns the round that's open, or else the last one to end.
export query current(_user: User, db: State) -> Round? {
  held = db.rounds.all()
    .map(row => shown(row.key(), row.value()))
    .filter(round => end_of(round.stage) is not none)
  held.max_by(round => (round.stage is :open(_), end_of(round.stage) else Moment.epoch()))
}

fn end_of(stage: Stage) -> Moment? {
  match stage {
    :draft => none
    :open(period) => period.closes_at
    :canceled(cancellation) => cancellation.at
  }
}

fn shown(id: Str, saved: state.Round) -> Round {
  Round { id, plan: saved.plan, stage: saved.stage }
}
