// Proves that an open round can always close. Nothing calls this code. state.stet has the other
// half: every saved state is valid, and no rule can refuse a close or panic on it.
import server/backend { Tx }
import server/store
import ./closable
import ./closing
import ./state { State }

pub fn round_closes_when_due(edit db: State, edit tx: Tx, id: Str) {
  proved require closable.is_valid(db)

  // The exceptions are the store's checks on itself, such as that a new id isn't taken.
  claim never panics except [
    store.panic_key_is_taken,
    store.panic_index_is_not_built,
    store.RawIndexes.check_has_all_entries,
    store.panic_too_many_rows,
    store.panic_key_has_wrong_type,
    store.panic_missing_row,
    store.stop_on_bad_row,
    store.panic_no_open_store,
    snap.check_all_applied,
    snap.Leaf.check_counts,
    bytes.slipped,
  ]

  claim succeeds
  claim if (old db).rounds.row(id)?.stage is some(:open(period))
      and period.closes_at <= (old tx).now {
    db.rounds.row(id)?.stage is some(:decided(_) | :lapsed(_))
  }

  closing.close_if_due(edit db, edit tx, id)
}
