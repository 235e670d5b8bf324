// The lab that most scenes begin with.
import calls { Edit, ExportCall, Seen }
import time
import server/scenarios { TestClient }
import ../share/credits { Amounts, Credits, Losses }
import ../share/decisions { Decision, Explanation, Result }
import ../share/plans { Candidate, Plan }
import ../share/terms { Term }
import ./account { signed_in }
import ./bids
import ./closing
import ./drafts
import ./groups { Details, GroupName }
import ./ledger
import ./people { invited }
import ./rounds { Period }
import ./schedule
import ./steps

pub const spring: Term = 2 * 2027  // Scenes start on its first day.
pub const fall: Term = spring + 1

pub const six_pm = time.TimeOfDay { hour: 18, minute: 0, second: 0, ms: 0 }

pub fn march(day: time.Day) -> time.Date { time.Date { year: 2027, month: 3, day } }

pub data Leader { client: TestClient, user_id: Text, group_id: Text }

// Ann leads Etch, Bo leads Optics, and Cy leads Memory.
pub data Lab { director: TestClient, ann: Leader, bo: Leader, cy: Leader }

pub fn new_leader(name: Str, group: GroupName) -> Leader {
  (client, user_id) = invited(name)
  details = Details { name: group, leader_id: user_id }
  Leader { client, user_id, group_id: signed_in("director").send(Server.groups.add(details)) }
}

// Each group has the spring's allowance of 1,000 credits.
pub fn new_lab() -> Lab {
  (ann, bo, cy) =
    (new_leader("ann", "Etch"), new_leader("bo", "Optics"), new_leader("cy", "Memory"))
  director = signed_in("director")
  director.send(Server.ledger.give_allowance(spring, 1_000))
  Lab { director, ann, bo, cy }
}

pub fn Lab.balances(self) -> List<Int> {
  @director.send(Server.groups.list()).map(group => group.credits)
}

// Returns the call that the allowance's form would send if it were up to date, and doesn't send it.
pub fn allowance_call(
  director: TestClient,
  term: Term,
  amount: Credits,
  limit: Credits?,
) -> ExportCall<()> {
  var shown: Losses = Map()
  for group in director.send(Server.groups.list()) {
    if limit is some(most) and group.credits > most and not group.is_retired {
      shown[group.id] = Credits(group.credits - most)
    }
  }

  Server.ledger.give_allowance(term, amount, limit, shown)
}

pub fn Lab.give_allowance(self, term: Term, amount: Credits, limit: Credits?) {
  @director.send(allowance_call(@director, term, amount, limit))
}

pub fn give_credits(
  director: TestClient,
  leader: Leader,
  amount: Credits,
  why: Explanation = "By hand",
) {
  director.send(Server.ledger.adjust(leader.group_id, :give, amount, why))
}

pub fn take_credits(director: TestClient, leader: Leader, amount: Credits) {
  director.send(Server.ledger.adjust(leader.group_id, :take_back, amount, "By hand"))
}

pub fn plan_for(term: Term) -> Plan {
  Plan {
    term,
    candidates: [
      Candidate { id: 1, name: "ALD" },
      Candidate { id: 2, name: "SEM" },
      Candidate { id: 3, name: "Prober" },
    ],
  }
}

// Opens a round on the first `candidates` of `plan_for`, and returns its id. By default it closes a
// week after the scene began.
pub fn start_round(
  director: TestClient,
  term: Term = spring,
  candidates: Size = 3,
  last_day: time.Date = march(8),
) -> Text {
  plan = Plan { term, candidates: plan_for(term).candidates[..candidates] }
  id = director.send(Server.drafts.add(plan))
  director.send(Server.schedule.open(id, Seen.of(plan), last_day, six_pm))
  id
}

pub fn Lab.details_of(self, group_id: Str) -> Details {
  @director.send(Server.groups.one(group_id)).details
}

pub fn Lab.set_leader(self, group_id: Str, leader_id: Text?) {
  was = @details_of(group_id)
  _ = @director.send(Server.groups.update(group_id, Edit.of(was, Details { ..was, leader_id })))
}

pub fn Lab.rename(self, group_id: Str, name: GroupName) {
  was = @details_of(group_id)
  _ = @director.send(Server.groups.update(group_id, Edit.of(was, Details { ..was, name })))
}

// Returns what the leader's form shows.
pub fn Leader.sealed(self) -> Amounts {
  @client.send(Server.rounds.current())?.ballot?.amounts else [0, 0, 0]
}

pub fn Leader.bid(self, round_id: Str, amounts: Amounts) {
  _ = @client.send(Server.bids.place(round_id, @group_id, Edit.of(@sealed(), amounts)))
}

// Opens and closes a round, with the bids of Etch, Optics and Memory.
pub fn Lab.decide(self, bids: [Amounts], term: Term = spring) -> Text {
  id = start_round(@director, term: term)
  for i, leader in [copy @ann, copy @bo, copy @cy] { leader.bid(id, bids[i]) }
  @close(id)
  id
}

// Opens a round in which the totals are 700, 850 and 450, so the SEM wins.
// - Without Etch, they're 100, 850 and 400, so it pays nothing.
// - Without Optics, they're 650, 300 and 250, so it pays 650 - 300 = 350.
// - Without Memory, they're 650, 550 and 250, so it pays 650 - 550 = 100.
pub fn Lab.hold_bidding(self) -> Text {
  id = start_round(@director)
  @ann.bid(id, [600, 0, 50])
  @bo.bid(id, [50, 550, 200])
  @cy.bid(id, [50, 300, 200])
  id
}

pub fn Lab.period_of(self, id: Str) -> Period {
  :open(period) = @director.send(Server.rounds.one(id)).round.stage else panic("it isn't open")
  period
}

pub fn Lab.close(self, id: Str) {
  @director.send(Server.closing.close_early(id, Seen.of(@period_of(id))))
}

// Returns a lab that has closed the round of `hold_bidding`, and that round's id.
pub fn lab_with_result() -> (Lab, Text) {
  lab = new_lab()
  id = lab.hold_bidding()
  lab.close(id)
  (lab, id)
}

pub fn Lab.decision_of(self, id: Str) -> Decision {
  :decided(decision) =
    @director.send(Server.rounds.one(id)).round.stage else panic("it isn't decided")
  decision
}

pub fn Lab.standing(self, id: Str) -> Result {
  @decision_of(id).standing() else panic("it has been set aside")
}

pub fn Lab.strike(self, id: Str, why: Explanation = "The vendor withdrew") {
  @director.send(Server.steps.strike(id, @decision_of(id).steps.size, why))
}
