// Plays generated histories on the real server and on a plain model of SPEC.md. The proofs say what
// can't be saved. This checks that whatever should be accepted is, and does what was asked.
import calls { Edit }
import time
import server/scenarios { kill, start, wait }
import ../share/credits { Amounts, Credits }
import ../share/terms { Term }
import ./bids
import ./lab {
  Lab, allowance_call, give_credits, march, new_lab, spring, start_round, take_credits,
}
import ./main { play }
import ./rounds
import ./schedule

type Who = Int where 0 <= it <= 2

// In steps of 250, so that ties are common, and 1,250 is more than a group starts with.
type Quarters = Int where 0 <= it <= 5

type Action =
  | bid(Who, Quarters, Quarters, Quarters)
  | give(Who)
  | take_back(Who)
  | give_allowance(carry_limit: Quarters?)
  | restart

// To `close`, the director has the groups that are waiting bid zeros.
type Ending = close | reach_deadline | cancel
data Session { actions: List<Action>, ending: Ending } where actions.size <= 8
type History = List<Session> where it.size <= 3

type Model {
  credits: List<Int> = [1_000, 1_000, 1_000],
  bids: List<Amounts> = [[0, 0, 0], [0, 0, 0], [0, 0, 0]],
  have_bid: Set<Who> = Set(),
  term: Term = spring,
  last_allowance: Term = spring,
}

fn Model.totals(self, without: Int = -1) -> List<Int> {
  [0, 1, 2].map(candidate => [0, 1, 2].filter(g => g != without).sum(g => @bids[g][candidate]))
}

// Returns the winner, or none if nobody bid anything.
fn Model.close(edit self) -> Size? {
  highest = @totals().max() else 0
  if highest == 0 { return none }
  winner = try @totals().find(highest)
  for group in 0..3 {
    others = @totals(without: group)
    @credits[group] -= (others.max() else 0) - others[winner]
  }

  @term += 1
  winner
}

fn act(lab: Lab, edit model: Model, id: Str, action: Action) {
  leaders = [copy lab.ann, copy lab.bo, copy lab.cy]
  match action {
    :bid(who, a, b, c) => {
      amounts: Amounts = [a * 250, b * 250, c * 250]
      placing = Server.bids.place(id, leaders[who].group_id, Edit.of(model.bids[who], amounts))
      is_affordable = amounts.all(amount => amount <= model.credits[who])
      expect leaders[who].client.post_call(placing).status()
        == if is_affordable { 200 } else { 400 }
      if is_affordable {
        model.bids[who] = amounts
        model.have_bid.add(who)
      }

      expect leaders[who].sealed() == model.bids[who]
    }
    :give(who) => {
      give_credits(lab.director, leaders[who], 250)
      model.credits[who] += 250
    }
    :take_back(who) => expect take_credits(lab.director, leaders[who], 1) fails e
      and e.message.contains("while a round is open")
    :give_allowance(quarters) => {
      limit = quarters.map(it => Credits(it * 250))
      giving = allowance_call(lab.director, model.last_allowance + 1, 500, limit)
      if limit is some(most) and model.credits.any(held => held > most) {
        expect lab.director.post_call(giving).contains("while a round is open")
        return
      }

      model.last_allowance += 1
      lab.director.send(giving)
      for edit credits in model.credits { credits += 500 }
    }
    :restart => {
      kill()
      start([])
    }
  }
}

test "the server agrees with a plain model of the spec" (history: History) with scenarios {
  set_time_limit(5m)
  play(() => {
    lab = new_lab()
    var model = Model {}, deadlines_passed = 0
    for session in history {
      id = start_round(
        lab.director,
        term: model.term,
        last_day: march(time.Day(2 + deadlines_passed)),
      )
      (model.bids, model.have_bid) = (Model {}.bids, Set())
      for action in session.actions { act(lab, edit model, id, action) }
      had = copy model.credits
      if session.ending is :cancel {
        lab.director.send(Server.schedule.cancel(id, "No budget"))
      } else {
        waiting = [Who(0), 1, 2].filter(who => not model.have_bid.has(who))
        if not waiting.is_empty() {
          expect lab.close(id) fails e and e.message.contains("waiting")
        }

        if session.ending is :close {
          for who in waiting { act(lab, edit model, id, :bid(who, 0, 0, 0)) }
          lab.close(id)
        } else {
          wait(24h + 1m)
          deadlines_passed += 1
        }

        stage = lab.director.send(Server.rounds.one(id)).round.stage
        match model.close() {
          none => expect stage is :lapsed(_)
          some(winner) => expect stage is :decided(decision)
            and decision.winner == winner
            and decision.lines.map(line => line.amounts) == model.bids
            and decision.lines.map(line => Int(line.credits_before)) == had
        }
      }

      expect lab.balances() == model.credits
    }
  })
}
