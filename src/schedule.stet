// Opening a round, moving its deadline, and calling it off.
import calls { Seen }
import time
import server/backend { Staff, Tx }
import ../share/decisions { Explanation }
import ../share/korean_time
import ../share/plans { Plan }
import ../share/terms
import ./access
import ./bids
import ./notices
import ./state { Cancellation, Period, Round, State }

// A deadline can't be brought forward, so this catches a mistyped year.
const longest_wait = 365 * 24h

// The deadline is in Korean time, wherever the director is.
export mutation open(
  _director: Staff,
  edit db: State,
  edit tx: Tx,
  id: Text,
  seen: Seen<Plan>,
  day: time.Date,
  hour: time.TimeOfDay,
) {
  plan = access.draft(db, id)
  seen.check_unchanged(plan)
  if db.has_open_round() {
    fail calls.invalid("Another round is open. Only one can be open at a time.")
  }

  if db.is_used(plan.term) {
    fail calls.invalid("The lab has already chosen its instrument for {terms.name(plan.term)}.")
  }

  period = Period { opened_at: tx.now, closes_at: deadline(tx.now, day, hour) }
  db.rounds.put(id, Round { plan, stage: :open(period) })
  notices.tell_of_round(db, edit tx, id)
}

export mutation extend(
  _director: Staff,
  edit db: State,
  edit tx: Tx,
  id: Text,
  day: time.Date,
  hour: time.TimeOfDay,
) {
  (plan, period) = access.open_round(db, id, tx.now)
  closes_at = deadline(tx.now, day, hour)
  if closes_at <= period.closes_at {
    fail calls.invalid("Choose a time after {korean_time.text(period.closes_at)}.")
  }

  db.rounds.put(id, Round { plan, stage: :open(Period { ..period, closes_at }) })
  notices.tell_of_round(db, edit tx, id)
}

export mutation cancel(
  _director: Staff,
  edit db: State,
  edit tx: Tx,
  id: Text,
  explanation: Explanation,
) {
  (plan, _) = access.open_round(db, id, tx.now)
  db.rounds.put(id, Round { plan, stage: :canceled(Cancellation { at: tx.now, explanation }) })
  bids.discard(edit db, id)
  notices.tell_of_round(db, edit tx, id)
}

fn deadline(now: Moment, day: time.Date, hour: time.TimeOfDay) -> Moment {
  closes_at = korean_time.moment(day, hour)
  if closes_at <= now { fail calls.invalid("That time has already passed in Korea.") }
  if closes_at > now + longest_wait { fail calls.invalid("Choose a time within a year.") }
  closes_at
}
