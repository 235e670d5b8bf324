// What a close relies on. `is_valid` says it for the prover, and `open_round_can_close` tests it.
// closing_proof.stet shows that it's enough.
import ./rules { amounts_in }
import ./state { State }

// A round that couldn't close would stay open for good, and no other could open. Only the open
// round has bids, so there are few to look through.
pub fn open_round_can_close(db: State) -> Bool {
  claim result == is_valid(db)

  proof index_has_open_rounds(db)
  db.rounds.count_by(it => it.open, 1) <= 1
    and db.bids.all().keys().all(key => can_be_counted(db, key.0, key.1))
}

fn can_be_counted(db: State, round_id: Str, group_id: Str) -> Bool {
  bid = db.bids.get((round_id, group_id)) else return true
  round = db.rounds.get(round_id) else return false
  round.stage is :open(_)
    and db.groups.get(group_id)?.is_retired == false
    and amounts_in(bid).size == round.plan.candidates.size
    and amounts_in(bid).all(amount => amount <= db.credits_of(group_id))
}

// A new server starts out like this, every change keeps it so, and a release tests the saved rows.
pub spec fn is_valid(db: State) -> Bool {
  has_one_open_round_at_most(db) and has_countable_bids(db)
}

spec fn has_countable_bids(db: State) -> Bool {
  every key: (Text, Text) { can_be_counted(db, key.0, key.1) }
}

pub proof fn new_state_is_valid() { claim is_valid(State {}) }

pub spec fn is_open(db: State, round_id: Str) -> Bool {
  db.rounds.row(round_id)?.stage is some(:open(_))
}

spec fn has_one_open_round_at_most(db: State) -> Bool {
  every one: Text {
    every other: Text {
      if is_open(db, one) and is_open(db, other) { one == other }
    }
  }
}

// The code and the rules both count by an index, so only this would notice a round that it missed.
proof fn index_has_open_rounds(db: State) {
  spec listed = db.rounds.rows_with(it => it.open, 1)
  claim (listed.size() <= 1) == has_one_open_round_at_most(db)

  if listed.size() > 1 {
    spec ids = listed.keys()
    prove ids.size == listed.size()
    prove listed.has(ids[0]) and listed.has(ids[1])
    prove ids[0] != ids[1]
    prove is_open(db, ids[0]) and is_open(db, ids[1])
  }

  prove every one: Text {
    every other: Text {
      if is_open(db, one) and is_open(db, other) and one != other {
        db.rounds.rows_with(it => it.open, 1).size() >= 2
      }
    }
  } by {
    counts_both(db, one, other)
  }
}

proof fn counts_both(db: State, one: Text, other: Text) {
  require is_open(db, one) and is_open(db, other) and one != other

  spec open = db.rounds.rows_with(it => it.open, 1)
  claim open.size() >= 2

  prove open.has(one) and open.has(other)
  prove open.without(one).has(other)
  prove open.without(one).size() >= 1
}
