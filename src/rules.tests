// These tests break each rule on purpose. The mutations never do, so nothing else would notice if a
// rule were weakened or removed.
import server/private_rows { Private }
import server/saved_state
import ../share/credits { Amounts, Credits }
import ../share/decisions { Action, Decision, Line, Result, Step }
import ../share/terms { Term }
import ./closable { open_round_can_close }
import ./lab { fall, plan_for, spring }
import ./state {
  Allowance, Bid, Cancellation, Charge, Entry, Expiry, Group, LeaderChange, Named, Period, Reason,
  Round, Stage,
}

const now = Moment.epoch() + 24h

// Ann leads Etch, and Bo leads Optics. Each has the spring's allowance of 100.
fn sample_lab() -> State {
  var db = State {}
  db.groups.insert("etch", Group { name: "Etch", leader_id: "ann" })
  db.groups.insert("optics", Group { name: "Optics", leader_id: "bo" })
  db.allowances.insert(spring, Allowance { amount: 100 })
  for id in ["etch", "optics"] { post(edit db, id, 100, :allowance(spring)) }
  db
}

fn post(edit db: State, group_id: Str, change: Int, reason: Reason) {
  db.entries.insert("{db.entries.size()}", Entry { group_id, change, reason, at: now })
  db.balances.put(group_id, Credits.of(db.credits_of(group_id) + change) else panic("overdrawn"))
}

// Returns the name of the first rule that the edit breaks, or "" if it breaks none.
fn broken_by(user_id: Str, before: State, make_edit: fn(edit State)) -> Text {
  role: Role = if user_id == "director" { :director } else { :member }
  var after = copy before, tx = saved_state.fake_tx(user_id, now, role.rank())
  make_edit(edit after)
  saved_state.run_rules(before, after, edit tx)
  if tx.broken_rule is some(rule) { "{rule.text()}" } else { "" }
}

test "only a director names someone else" {
  expect broken_by(each("ann", "director"), sample_lab(), db => db.names.put("ann", "Ann")) == ""
  expect broken_by("bo", sample_lab(), db => db.names.put("ann", "Ann"))
    == "only a director names someone else"
}

test "only a director changes a group, and nobody deletes one" {
  rule = "only a director changes a group, and nobody deletes one"
  taken = Group { name: "Etch", leader_id: "cy" }
  expect broken_by("director", sample_lab(), db => db.groups.put("etch", taken)) == ""
  expect broken_by(each("ann", "cy", ""), sample_lab(), db => db.groups.put("etch", taken)) == rule
  expect broken_by("director", sample_lab(), db => db.groups.remove("etch")) == rule
}

test "only a director gives credits or takes them back" {
  change = each(5, -5)
  expect broken_by("director", sample_lab(), db => post(edit db, "etch", change, :adjustment("x")))
    == ""
  expect broken_by(
    each("ann", ""),
    sample_lab(),
    db => post(edit db, "etch", change, :adjustment("x")),
  ) == "only a director gives credits or takes them back"
}

test "a statement is final, and adds up to the group's credits" {
  expect broken_by("director", sample_lab(), db => db.balances.put("etch", 101))
    == "a group's credits are the sum of its statement"
  expect broken_by("director", sample_lab(), db => {
    db.entries.remove("0")
    db.balances.put("etch", 0)
  }) == "no line of a statement is changed or removed"
}

test "a term's allowance is given once, at one amount" {
  rule = "a term's allowance is given once, at one amount"
  expect broken_by("director", sample_lab(), db => db.allowances.remove(spring)) == rule
  expect broken_by("director", sample_lab(), db => post(edit db, "etch", 100, :allowance(spring)))
    == rule
  expect broken_by("director", sample_lab(), db => {
    db.allowances.insert(fall, Allowance { amount: 100 })
    post(edit db, "etch", 200, :allowance(fall))
  }) == rule
}

test "every active group gets an allowance, just once" {
  var before = sample_lab()
  before.groups.insert("wet", Group { name: "Wet", leader_id: none, is_retired: true })
  rule = "every active group gets an allowance, just once"
  cases: List<(List<Text>, Credits, Text)> = [
    (["etch", "optics"], 5, ""),
    (["optics", "etch"], 5, ""),
    ([], 5, rule),
    (["etch"], 5, rule),
    (["etch", "etch"], 5, rule),
    (["etch", "optics", "etch"], 5, rule),
    (["etch", "optics", "wet"], 5, rule),
    (["etch", "optics", "ghost"], 5, rule),
    (["etch", "etch"], 0, rule),
  ]

  for (group_ids, amount, broken) in cases {
    expect broken_by("director", before, db => {
      db.allowances.insert(fall, Allowance { amount })
      for id in group_ids { post(edit db, id, amount, :allowance(fall)) }
    }) == broken
  }

  // Nor can another line stand in for it.
  stand_in: Reason = each(Reason.adjustment("x"), Reason.allowance(fall + 1))
  expect broken_by("director", before, db => {
    db.allowances.insert(fall, Allowance { amount: 5 })
    if stand_in is :allowance(term) { db.allowances.insert(term, Allowance { amount: 5 }) }
    post(edit db, "etch", 5, :allowance(fall))
    post(edit db, "optics", 5, stand_in)
  }) == rule
}

fn expiry(carry_limit: Credits, term: Term = fall) -> Reason {
  :expiry(Expiry { term, carry_limit })
}

// Gives the fall's allowance of 30, after these lines.
fn give_after(edit db: State, carry_limit: Credits?, lines: [(Text, Int, Reason)]) {
  db.allowances.insert(fall, Allowance { amount: 30, carry_limit })
  for (id, change, reason) in lines { post(edit db, id, change, reason) }
  for id in ["etch", "optics"] { post(edit db, id, 30, :allowance(fall)) }
}

// Etch has 100 credits, Optics 70, and Wet, which is retired, 100.
fn uneven_lab() -> State {
  var db = sample_lab()
  post(edit db, "optics", -30, :adjustment("x"))
  db.groups.insert("wet", Group { name: "Wet", leader_id: none, is_retired: true })
  post(edit db, "wet", 100, :adjustment("x"))
  db
}

test "credits only expire as an allowance is given, by what's held above its limit" {
  rule = "credits only expire as an allowance is given, by what's held above its limit"
  share_rule = "every active group gets an allowance, just once"
  due: (Text, Int, Reason) = ("etch", -30, expiry(70))
  cases: List<(Credits?, List<(Text, Int, Reason)>, Text)> = [
    (70, [due], ""),
    (100, [], ""),
    (70, [], share_rule),
    (none, [due], share_rule),
    (70, [("etch", -29, expiry(70))], share_rule),
    (70, [due, due, ("etch", 30, :allowance(fall))], share_rule),
    (70, [("etch", -30, :adjustment("x"))], share_rule),
    (70, [("etch", -30, expiry(70, term: spring))], share_rule),
    (70, [due, ("wet", -30, expiry(70))], share_rule),
    (70, [("etch", -15, expiry(70)), ("etch", -15, expiry(70))], rule),
    (70, [("etch", -30, expiry(60))], rule),
    (70, [due, ("optics", 0, expiry(70))], rule),
  ]

  for (carry_limit, lines, broken) in cases {
    expect broken_by("director", uneven_lab(), db => give_after(edit db, carry_limit, lines))
      == broken
  }

  // Etch's two lines would cancel out, but it can't go without them.
  expect broken_by("director", uneven_lab(), db => {
    db.allowances.insert(fall, Allowance { amount: 30, carry_limit: 70 })
    post(edit db, "optics", 30, :allowance(fall))
  }) == share_rule

  // Nothing expires before its allowance is given, or again afterward.
  var given = uneven_lab()
  give_after(edit given, 70, [due])
  for before in [uneven_lab(), given] {
    expect broken_by("director", before, db => post(edit db, "etch", -30, expiry(70))) == rule
  }
}

test "only a director runs a round" {
  draft = Round { plan: plan_for(spring), stage: :draft }
  expect broken_by("director", sample_lab(), db => db.rounds.put("1", draft)) == ""
  expect broken_by(each("ann", ""), sample_lab(), db => db.rounds.put("1", draft))
    == "only a director runs a round, though it closes by itself"
}

fn open_until(term: Term, closes_in: Duration) -> Round {
  Round {
    plan: plan_for(term),
    stage: :open(Period { opened_at: now - 1h, closes_at: now + closes_in }),
  }
}

// Round "1" is the spring's, and closes in an hour.
fn bidding_lab(closes_in: Duration = 1h) -> State {
  var db = sample_lab()
  db.rounds.insert("1", open_until(spring, closes_in))
  db
}

test "only one round is open at a time" {
  var before = bidding_lab()
  before.rounds.insert("2", Round { plan: plan_for(fall), stage: :draft })
  expect broken_by("director", before, db => db.rounds.put("2", open_until(fall, 1h)))
    == "only one round is open at a time"
}

test "an open round keeps its candidates, and one that has ended only gains a step" {
  rule = "an open round keeps its candidates, and one that has ended only gains a step"
  canceled = Round {
    plan: plan_for(spring),
    stage: :canceled(Cancellation { at: now, explanation: "x" }),
  }

  for allowed in [open_until(spring, 2h), copy canceled] {
    expect broken_by("director", bidding_lab(), db => db.rounds.put("1", allowed)) == ""
    expect broken_by("director", bidding_lab(closes_in: 0s), db => db.rounds.put("1", allowed))
      == rule
  }

  for refused in [
    open_until(spring, 30m),
    open_until(fall, 1h),
    Round { ..canceled, stage: :draft },
  ] {
    expect broken_by("director", bidding_lab(), db => db.rounds.put("1", refused)) == rule
  }

  var ended = sample_lab()
  ended.rounds.insert("1", canceled)
  expect broken_by("director", ended, db => db.rounds.put("1", open_until(spring, 1h))) == rule
  expect broken_by("director", ended, db => db.rounds.remove("1")) == rule
}

test "no group is retired while a round is open" {
  retired = Group { name: "Etch", leader_id: none, is_retired: true }
  expect broken_by("director", sample_lab(), db => db.groups.put("etch", retired)) == ""
  expect broken_by("director", bidding_lab(), db => db.groups.put("etch", retired))
    == "no group is retired while a round is open"
}

test "no credits are taken away while a round is open" {
  expect broken_by("director", bidding_lab(), db => post(edit db, "etch", 1, :adjustment("x")))
    == ""
  expect broken_by("director", bidding_lab(), db => post(edit db, "etch", -1, :adjustment("x")))
    == "no credits are taken away while a round is open"

  // Not even if the allowance makes up for them.
  expect broken_by("director", bidding_lab(), db => give_after(edit db, 100, [])) == ""
  expect broken_by("director", bidding_lab(), db => {
    give_after(edit db, 99, [("etch", -1, expiry(99)), ("optics", -1, expiry(99))])
  }) == "no credits are taken away while a round is open"
}

fn bid(edit db: State, by_id: Str, group_id: Str, amounts: Amounts) {
  db.bids.put(("1", group_id), Bid { placed_at: now, amounts: Private(by_id, copy amounts) })
}

test "only a group's leader bids for it, and only before the deadline" {
  rule = "only a group's leader bids for it, and only before the deadline"
  expect broken_by("ann", bidding_lab(), db => bid(edit db, "ann", "etch", [1, 2, 3])) == ""
  expect broken_by("ann", bidding_lab(), db => bid(edit db, "bo", "etch", [1, 2, 3])) == rule
  for other in ["bo", "director", ""] {
    expect broken_by(other, bidding_lab(), db => bid(edit db, other, "etch", [1, 2, 3])) == rule
  }

  for before in [sample_lab(), bidding_lab(closes_in: 0s)] {
    expect broken_by("ann", before, db => bid(edit db, "ann", "etch", [1, 2, 3])) == rule
  }

  var with_bid = bidding_lab()
  bid(edit with_bid, "ann", "etch", [1, 2, 3])
  expect broken_by("director", with_bid, db => db.bids.remove(("1", "etch"))) == rule
}

test "a group that has bid keeps its leader" {
  var before = bidding_lab()
  bid(edit before, "ann", "etch", [each(0, 1), 0, 0])
  leader_id: Text? = each(some(Text("cy")), none)
  expect broken_by("director", before, db => db.groups.put("etch", Group {
    name: "Etch",
    leader_id,
  })) == "a group that has bid keeps its leader"

  renamed = Group { name: "Dry etch", leader_id: "ann" }
  expect broken_by("director", before, db => db.groups.put("etch", renamed)) == ""
}

// Cy bid for Etch before Ann led it, and now leads Plasma. Only an earlier release could save that.
fn handed_over_lab() -> State {
  var db = bidding_lab()
  bid(edit db, "cy", "etch", [1, 2, 3])
  db.groups.insert("plasma", Group { name: "Plasma", leader_id: "cy" })
  db
}

test "only whoever placed a bid changes it, and they bid for no other group" {
  rule = "only whoever placed a bid changes it, and they bid for no other group"
  expect broken_by("ann", handed_over_lab(), db => bid(edit db, "ann", "etch", [0, 0, 0])) == rule
  expect broken_by("cy", handed_over_lab(), db => bid(edit db, "cy", "plasma", [0, 0, 0])) == rule

  var before = handed_over_lab()
  bid(edit before, "bo", "optics", [1, 2, 3])
  expect broken_by("bo", before, db => bid(edit db, "bo", "optics", [0, 0, 0])) == ""
}

const handover = LeaderChange {
  group_id: "optics",
  group_name: "Optics",
  old_leader: Named { id: "bo", name: "Bo" },
  new_leader: Named { id: "cy", name: "Cy" },
  director: Named { id: "director", name: "Han" },
  at: now,
}

fn named_lab() -> State {
  var db = bidding_lab()
  db.names.insert("bo", "Bo")
  db.names.insert("cy", "Cy")
  db.names.insert("director", "Han")
  db
}

fn hand_over(edit db: State, change: LeaderChange, round_id: Str = "1") {
  db.groups.put("optics", Group { name: "Optics", leader_id: "cy" })
  db.leader_changes.put((round_id, "a"), change)
}

test "every change of leader during a round is on its record" {
  expect broken_by("director", named_lab(), db => hand_over(edit db, handover)) == ""
  expect broken_by("director", named_lab(), db => {
    if each(false, true) { hand_over(edit db, handover) }  // Another group's line won't do.
    match each(0..3) {
      0 => db.groups.put("etch", Group { name: "Etch", leader_id: "di" })
      1 => db.groups.put("etch", Group { name: "Etch", leader_id: none })
      else => db.groups.put("plasma", Group { name: "Plasma", leader_id: "di" })
    }
  }) == "every change of leader during a round is on its record"
}

test "a round's record has only what happened in it, and is never altered" {
  rule = "a round's record has only what happened in it, and is never altered"
  for mistake in [
    LeaderChange { ..handover, group_name: "Etch" },
    LeaderChange { ..handover, old_leader: none },
    LeaderChange { ..handover, old_leader: Named { id: "bo", name: "Cy" } },
    LeaderChange { ..handover, new_leader: handover.old_leader },
    LeaderChange { ..handover, director: Named { id: "bo", name: "Bo" } },
    LeaderChange { ..handover, at: now - 1s },
  ] {
    expect broken_by("director", named_lab(), db => hand_over(edit db, mistake)) == rule
  }

  expect broken_by("director", named_lab(), db => hand_over(edit db, handover, round_id: "2"))
    == rule
  no_change = LeaderChange { ..handover, new_leader: handover.old_leader }
  expect broken_by("director", named_lab(), db => db.leader_changes.put(("1", "a"), no_change))
    == rule

  var recorded = named_lab()
  recorded.leader_changes.put(("1", "a"), LeaderChange { ..handover, at: now - 1h })
  expect broken_by("director", recorded, db => db.leader_changes.remove(("1", "a"))) == rule
  expect broken_by("director", recorded, db => hand_over(edit db, handover)) == rule
}

test "no bid is more than its group's credits" {
  expect broken_by("ann", bidding_lab(), db => bid(edit db, "ann", "etch", [100, 100, 100])) == ""
  expect broken_by("ann", bidding_lab(), db => bid(edit db, "ann", "etch", [0, 0, 101]))
    == "no bid is more than its group's credits"
}

test "an open round can always close" {
  rule = "an open round can always close"
  misfits: List<Amounts> = [[], [1, 2], [1, 2, 3, 4]]
  for amounts in misfits {
    expect broken_by("ann", bidding_lab(), db => bid(edit db, "ann", "etch", amounts)) == rule
  }

  // A bid doesn't outlast its round.
  stage: Stage = :canceled(Cancellation { at: now, explanation: "x" })
  canceled = Round { plan: plan_for(spring), stage }
  expect broken_by("director", closing_lab(closes_in: 1h), db => db.rounds.put("1", canceled))
    == rule
}

// No single change gets this far, since another rule refuses it first. But a backup or another
// release could leave such rows.
test "saved rows that would stop a close are noticed" {
  expect open_round_can_close(closing_lab())
  var db = closing_lab()
  match each(0..5) {
    0 => db.balances.put("etch", 79)
    1 => db.groups.put("etch", Group { name: "Etch", leader_id: none, is_retired: true })
    2 => db.groups.remove("etch")
    3 => db.rounds.remove("1")
    else => db.rounds.put("2", open_until(fall, 1h))
  }

  expect not open_round_can_close(db)
}

// Ann has bid 80 on the first candidate and Bo 30 on the second, so Etch owes 30. Plasma hasn't
// bid, and Wet has been retired.
fn closing_lab(closes_in: Duration = 0s) -> State {
  var db = bidding_lab(closes_in: closes_in)
  db.groups.insert("plasma", Group { name: "Plasma", leader_id: none })
  db.groups.insert("wet", Group { name: "Wet", leader_id: none, is_retired: true })
  db.names.insert("ann", "Ann")
  db.names.insert("bo", "Bo")
  bid(edit db, "ann", "etch", [80, 0, 0])
  bid(edit db, "bo", "optics", [0, 30, 0])
  db
}

const etch = Line {
  group_id: "etch",
  group_name: "Etch",
  bidder: "Ann",
  amounts: [80, 0, 0],
  credits_before: 100,
  charge: 30,
}

const optics = Line {
  ..etch,
  group_id: "optics",
  group_name: "Optics",
  bidder: "Bo",
  amounts: [0, 30, 0],
  charge: 0,
}

const plasma = Line {
  group_id: "plasma",
  group_name: "Plasma",
  bidder: none,
  amounts: [0, 0, 0],
  credits_before: 0,
  charge: 0,
}

const for_the_ald: Reason = :charge(Charge { round_id: "1", instrument: "ALD" })
const for_the_sem: Reason = :charge(Charge { round_id: "1", instrument: "SEM" })
const back_for_the_ald: Reason = :refund(Charge { round_id: "1", instrument: "ALD" })
const term_rule = "a term has at most one round that's open, awaiting purchase or bought"

fn end_round(edit db: State, stage: Stage) {
  db.rounds.put("1", Round { plan: plan_for(spring), stage })
  _ = db.bids.remove_range(:under("1"))
}

fn decide(edit db: State, winner: Size, lines: List<Line>, etch_pays: Int) {
  end_round(edit db, :decided(Decision { at: now, was_early: false, winner, lines }))
  if etch_pays > 0 { post(edit db, "etch", -etch_pays, for_the_ald) }
}

fn decide_rightly(edit db: State) { decide(edit db, 0, [etch, optics, plasma], 30) }

// It's an hour before the deadline, and Plasma has now bid zeros.
fn full_lab() -> State {
  var db = closing_lab(closes_in: 1h)
  db.names.insert("cy", "Cy")
  bid(edit db, "cy", "plasma", [0, 0, 0])
  db
}

fn decide_early(edit db: State) {
  decide(edit db, 0, [etch, optics, Line { ..plasma, bidder: "Cy" }], 30)
}

test "only a director closes a round before its deadline" {
  expect broken_by("", closing_lab(), db => decide_rightly(edit db)) == ""
  expect broken_by("director", full_lab(), db => decide_early(edit db)) == ""
  expect broken_by(each("", "ann"), full_lab(), db => decide_early(edit db))
    == "only a director runs a round, though it closes by itself"
}

test "no round closes early while an active group hasn't bid" {
  rule = "no round closes early while an active group hasn't bid"
  closes_in = each(1ms, 1h)
  expect broken_by("director", closing_lab(closes_in: closes_in), db => decide_rightly(edit db))
    == rule
  expect broken_by(
    "director",
    bidding_lab(closes_in: closes_in),
    db => end_round(edit db, :lapsed(now)),
  ) == rule
}

const results_rule = "a round's result and charges follow from its sealed bids"

test "a result has the sealed bids, and the tally's winner and charges" {
  altered = Line { ..optics, amounts: [0, 40, 0] }
  mistakes: List<(Size, List<Line>, Int)> = [
    (1, [etch, optics, plasma], 30),                                 // the wrong winner
    (3, [etch, optics, plasma], 30),                                 // no such candidate
    (0, [etch, optics, plasma], 60),                                 // charged double
    (0, [etch, optics, plasma], 0),                                  // not charged
    (0, [Line { ..etch, charge: 80 }, optics, plasma], 80),          // charged its whole bid
    (0, [Line { ..etch, charge: 0 }, plasma], 0),                    // a bid left out
    (0, [Line { ..etch, charge: 60 }, optics, optics, plasma], 60),  // a bid counted twice
    (0, [Line { ..etch, charge: 40 }, altered, plasma], 40),         // a bid altered
    (0, [etch, optics, Line { ..plasma, amounts: [0, 0, 5] }], 30),  // a bid made up
  ]

  for (winner, lines, paid) in mistakes {
    expect broken_by("", closing_lab(), db => decide(edit db, winner, lines, paid)) == results_rule
  }
}

test "a result has one line for each active group, with its name, bidder and credits" {
  mistakes: List<List<Line>> = [
    [etch, optics],
    [etch, optics, plasma, plasma],
    [etch, optics, plasma, Line { ..plasma, group_id: "wet", group_name: "Wet" }],
    [etch, optics, plasma, Line { ..plasma, group_id: "ghost" }],
    [etch, optics, Line { ..plasma, amounts: [0, 0] }],
    [etch, optics, Line { ..plasma, bidder: "Cy" }],
    [etch, Line { ..optics, bidder: "Ann" }, plasma],
    [etch, Line { ..optics, group_name: "Etch" }, plasma],
    [etch, Line { ..optics, credits_before: 99 }, plasma],
    [Line { ..etch, credits_before: 70 }, optics, plasma],
  ]

  for lines in mistakes {
    expect broken_by("", closing_lab(), db => decide(edit db, 0, lines, 30)) == results_rule
  }
}

test "a payer's statement gets one line that names the winner, and no other changes" {
  mistakes: List<List<(Text, Int, Reason)>> = [
    [("etch", -30, for_the_sem)],
    [("etch", -30, :adjustment("x"))],
    [("etch", -15, for_the_ald), ("etch", -15, for_the_ald)],
    [("etch", -30, for_the_ald), ("etch", -30, for_the_ald), ("etch", 30, :adjustment("x"))],
    [("etch", -30, for_the_ald), ("optics", 0, for_the_ald)],
    [("etch", -30, for_the_ald), ("wet", 30, for_the_ald)],
  ]

  for posts in mistakes {
    expect broken_by("director", closing_lab(), db => {
      decide(edit db, 0, [etch, optics, plasma], 0)
      for (group_id, change, reason) in posts { post(edit db, group_id, change, reason) }
    }) == results_rule
  }
}

test "a round lapses if nobody bid more than 0, and only then" {
  var zeros = closing_lab()
  bid(edit zeros, "ann", "etch", [0, 0, 0])
  bid(edit zeros, "bo", "optics", [0, 0, 0])
  lines = [etch, optics, plasma].map(line => Line { ..line, amounts: [0, 0, 0], charge: 0 })
  expect broken_by("", zeros, db => end_round(edit db, :lapsed(now))) == ""
  expect broken_by("", zeros, db => decide(edit db, 0, lines, 0)) == results_rule
  expect broken_by("", closing_lab(), db => end_round(edit db, :lapsed(now))) == results_rule
}

test "a decided round isn't charged for again, and uses up its term" {
  var decided = closing_lab()
  decide_rightly(edit decided)
  decided.rounds.insert("2", Round { plan: plan_for(spring), stage: :draft })
  expect broken_by(each("", "director"), decided, db => post(edit db, "etch", -30, for_the_ald))
    == "a group is only charged or refunded as a round is decided or takes a step"
  expect broken_by("director", decided, db => post(edit db, "etch", 30, back_for_the_ald))
    == "a group is only charged or refunded as a round is decided or takes a step"
  expect broken_by("director", decided, db => db.rounds.put("2", open_until(spring, 1h)))
    == term_rule
}

const steps_rule = "a step's result, refunds and charges follow from the result before it"
const first_result = Result { winner: 0, lines: [etch, optics, plasma] }

// The ALD has won, and Etch has paid 30 of its 100.
fn decided_lab() -> State {
  var db = closing_lab()
  db.names.insert("director", "Han")
  decide_rightly(edit db)
  db
}

fn step(action: Action, standing: Result?) -> Step {
  Step { action, at: now, director_name: "Han", standing }
}

const purchase = step(:purchase(5), first_result)
const setting_aside = step(:set_aside("x"), none)

fn edit_decision(edit db: State, make_edit: fn(edit Decision)) {
  some(:decided(saved)) = db.rounds.get("1")?.stage else panic("it isn't decided")
  var decision = saved
  make_edit(edit decision)
  db.rounds.put("1", Round { plan: plan_for(spring), stage: :decided(decision) })
}

fn add_step(edit db: State, added: Step) { edit_decision(edit db, it => it.steps.push(added)) }

test "only a director adds a step" {
  expect broken_by("director", decided_lab(), db => add_step(edit db, purchase)) == ""
  expect broken_by(each("ann", ""), decided_lab(), db => add_step(edit db, purchase))
    == "only a director runs a round, though it closes by itself"
}

test "a decided round's results and steps aren't altered, and no step follows the last" {
  rule = "an open round keeps its candidates, and one that has ended only gains a step"
  expect broken_by("director", decided_lab(), db => edit_decision(edit db, it => {
    it.steps.push(purchase)
    match each(0..4) {
      0 => it.winner = 1
      1 => it.lines[0].amounts[1] = 1
      2 => it.at = now - 1h
      else => it.steps.push(purchase)
    }
  })) == rule

  var ended = decided_lab()
  add_step(edit ended, each(purchase, setting_aside))
  expect broken_by("director", ended, db => edit_decision(edit db, it => match each(0..3) {
    0 => it.steps.clear()
    1 => it.steps[0].director_name = "Eve"
    else => it.steps.push(purchase)
  })) == rule

  // Nor does a round close with a step already taken.
  expect broken_by("", closing_lab(), db => {
    decide_rightly(edit db)
    add_step(edit db, purchase)
  }) == rule
}

test "a purchase has its true time and director, keeps the result, and moves no credits" {
  for mistake in [
    Step { ..purchase, at: now - 1s },
    Step { ..purchase, director_name: "Ann" },
    Step { ..purchase, standing: none },
    Step { ..purchase, standing: Result { ..first_result, winner: 1 } },
  ] {
    expect broken_by("director", decided_lab(), db => add_step(edit db, mistake)) == steps_rule
  }

  expect broken_by("director", decided_lab(), db => {
    add_step(edit db, purchase)
    post(edit db, "etch", 30, :adjustment("x"))
  }) == steps_rule
}

test "a round that's bought keeps its term, and one that's set aside doesn't" {
  for (last_step, broken) in [(purchase, term_rule), (setting_aside, "")] {
    var before = decided_lab()
    add_step(edit before, last_step)
    before.rounds.insert("2", Round { plan: plan_for(spring), stage: :draft })
    expect broken_by("director", before, db => db.rounds.put("2", open_until(spring, 1h))) == broken
  }
}

type Posts = List<(Text, Int, Reason)>

fn broken_by_step(added: Step, posts: Posts, before: State = decided_lab()) -> Text {
  broken_by("director", before, db => {
    add_step(edit db, added)
    for (group_id, change, reason) in posts { post(edit db, group_id, change, reason) }
  })
}

test "setting aside leaves no result, and gives each payer one refund that names the winner" {
  refund: Posts = [("etch", 30, back_for_the_ald)]
  expect broken_by_step(setting_aside, refund) == ""
  expect broken_by_step(Step { ..setting_aside, standing: first_result }, refund) == steps_rule
  mistakes: List<Posts> = [
    [],
    [("etch", 30, :adjustment("x"))],
    [("etch", 30, :refund(Charge { round_id: "1", instrument: "SEM" }))],
    [("etch", 15, back_for_the_ald), ("etch", 15, back_for_the_ald)],
    refund + refund,
    refund + [("optics", 0, back_for_the_ald)],
    refund + [("wet", 30, back_for_the_ald)],
  ]

  for posts in mistakes { expect broken_by_step(setting_aside, posts) == steps_rule }
}

// With the ALD struck, the SEM wins by 30 to 20 for the prober, so Optics owes 20.
const etch_on_two = Line { ..etch, amounts: [80, 0, 20] }
const settled_again: Posts = [("etch", 30, back_for_the_ald), ("optics", -20, for_the_sem)]

const second_result = Result {
  winner: 1,
  lines: [Line { ..etch_on_two, charge: 0 }, Line { ..optics, charge: 20 }, plasma],
  struck: [0],
}

fn contested_lab() -> State {
  var db = decided_lab()
  edit_decision(edit db, it => it.lines[0] = etch_on_two)
  db
}

fn broken_by_strike(standing: Result?, posts: Posts, before: State = contested_lab()) -> Text {
  broken_by_step(step(:strike("x"), standing), posts, before: before)
}

test "a strike's result is what the same bids give without the winner" {
  expect broken_by_strike(second_result, settled_again) == ""
  var mistake = second_result
  match each(0..7) {
    0 => mistake.struck = []
    1 => mistake.struck = [0, 2]
    2 => mistake.lines[0].amounts[0] = 0
    3 => mistake.lines[0].group_name = "Dry etch"
    4 => mistake.lines[0].credits_before = 70
    5 => _ = mistake.lines.pop()
    else => mistake.lines.push(Line { ..plasma, group_id: "wet", group_name: "Wet" })
  }

  expect broken_by_strike(mistake, settled_again) == steps_rule
}

test "a strike has the tally's winner and charges, however well the statements match" {
  refund: Posts = [("etch", 30, back_for_the_ald)]
  var overcharged = second_result
  overcharged.lines[1].charge = 30
  expect broken_by_strike(overcharged, refund + [("optics", -30, for_the_sem)]) == steps_rule
  expect broken_by_strike(
    Result { ..second_result, winner: 0 },
    refund + [("optics", -20, for_the_ald)],
  ) == steps_rule
  expect broken_by_strike(none, refund) == steps_rule
}

test "a strike gives each payer one line for its refund, and one for its new charge" {
  mistakes: List<Posts> = [
    [("etch", 30, back_for_the_ald)],
    [("optics", -20, for_the_sem)],
    [("etch", 30, back_for_the_ald), ("optics", -20, for_the_ald)],
    [("etch", 30, back_for_the_ald), ("optics", -10, for_the_sem), ("optics", -10, for_the_sem)],
    settled_again + [("plasma", 0, for_the_sem)],
    settled_again + [("wet", 5, :adjustment("x"))],
  ]

  for posts in mistakes { expect broken_by_strike(second_result, posts) == steps_rule }
}

test "no winner is struck while a round is open" {
  var before = decided_lab()
  lines = [Line { ..etch, charge: 0 }, optics, plasma]
  (free, refund): (Result, Posts) =
    (Result { ..second_result, lines }, [("etch", 30, back_for_the_ald)])
  expect broken_by_strike(free, refund, before: before) == ""
  before.rounds.insert("2", open_until(fall, 1h))
  expect broken_by_strike(free, refund, before: before) == steps_rule
}
