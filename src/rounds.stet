// The rounds, as everyone in the lab sees them.
import server/backend { Now, User }
import ../share/plans { Plan }
import ../share/terms { Term }
import ./access
import ./bids { Ballot, Participant }
import ./leaders { ListedChange }
import ./state { State }

pub type Stage = state.Stage
pub type Period = state.Period

pub data Round { key id: Text, plan: Plan, stage: Stage }

// Only an open round has `participants`, and only a leader has a `ballot`.
pub data RoundDetail {
  round: Round,
  participants: List<Participant>,
  ballot: Ballot?,
  leader_changes: List<ListedChange>,
}

// Returns the newest first. A lab holds about two a year, so there are no pages.
export query list(_user: User, db: State) -> List<Round> { newest_first(db) }

export query one(user: User, db: State, id: Text) -> RoundDetail {
  detail(db, user, shown(id, access.round(db, id)))
}

// Returns the round that's open, or else the last one to end.
export query current(user: User, db: State) -> RoundDetail? {
  held = newest_first(db).filter(round => round.stage is not :draft)
  latest = try held.max_by(round => (round.stage is :open(_), end_of(round.stage)))
  detail(db, user, latest)
}

// Returns the draft for the earliest term that hasn't had its round.
export query next_draft(_user: User, db: State) -> Round? {
  drafts =
    newest_first(db).filter(round => round.stage is :draft and not db.is_used(round.plan.term))
  copy (try drafts.min_by(round => round.plan.term))
}

// Returns the terms that a new round could be for. A term may be over before its rounds have got it
// an instrument, so such terms follow the coming ones.
export query free_terms(_user: User, db: State, now: Now) -> List<Term> {
  var offered = terms.from(now)
  for round in newest_first(db) {
    if round.stage is not :draft and not offered.has(round.plan.term) {
      offered.push(round.plan.term)
    }
  }

  offered.filter(term => not db.is_used(term))
}

fn newest_first(db: State) -> List<Round> {
  db.rounds.all().reversed().map(row => shown(row.key(), row.value()))
}

fn detail(db: State, user: User, round: Round) -> RoundDetail {
  leader_changes = leaders.changes_in(db, round.id)
  if round.stage is not :open(_) {
    return RoundDetail { round, participants: [], ballot: none, leader_changes }
  }

  RoundDetail {
    round,
    participants: bids.participants(db, round.id),
    ballot: bids.ballot(db, user, round.id, round.plan),
    leader_changes,
  }
}

fn end_of(stage: Stage) -> Moment {
  match stage {
    :draft => Moment.epoch()
    :open(period) => period.closes_at
    :decided(decision) => decision.at
    :lapsed(at) => at
    :canceled(cancellation) => cancellation.at
  }
}

fn shown(id: Str, saved: state.Round) -> Round {
  Round { id, plan: saved.plan, stage: saved.stage }
}
