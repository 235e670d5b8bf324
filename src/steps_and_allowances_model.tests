// Plays generated steps, allowances and adjustments after a decided round, on the real server and
// on a plain model. The model decides a new round among whichever candidates are left, and works
// out each expiry for itself. This checks that whatever should be accepted is.
import server/scenarios { kill, start }
import ../share/credits { Amounts, Credits, max_credits }
import ../share/terms { Term }
import ./lab {
  Lab, Leader, allowance_call, fall, give_credits, new_lab, spring, start_round, take_credits,
}
import ./ledger
import ./main { play }
import ./rounds
import ./schedule
import ./steps

type Who = Int where 0 <= it <= 2

// In steps of 250, so that ties are common.
type Quarters = Int where 0 <= it <= 4
type Bid = (Quarters, Quarters, Quarters)

// `empty` and `fill` adjust a group's credits to that far from 0 or from a billion. An allowance is
// of 500, and its limit is that far from one of them too. Its form misses the `empty` that's
// `unseen`.
type Move =
  | strike
  | purchase
  | set_aside
  | empty(Who, Quarters)
  | fill(Who, Quarters)
  | allowance(carry_limit: Quarters?, is_near_a_billion: Bool, unseen: (Who, Quarters)?)
  | open_or_cancel_fall
  | restart

type Moves = List<Move> where it.size <= 10

type Model {
  bids: List<Amounts>,
  listed: List<Int> = [0, 1, 2],  // This is emptied as the round is set aside.
  credits: List<Int> = [1_000, 1_000, 1_000],
  step_count: Size = 0,
  is_bought: Bool = false,
  fall_id: Text? = none,
  next_allowance: Term = fall,
}

fn Model.total(self, candidate: Int, without: Int = -1) -> Int {
  [0, 1, 2].filter(group => group != without).sum(group => @bids[group][candidate])
}

fn Model.winner(self) -> Int? {
  highest = @listed.map(candidate => @total(candidate)).max() else 0
  if highest == 0 { return none }
  copy (try @listed.first_where(candidate => @total(candidate) == highest))
}

fn Model.charge(self, group: Int) -> Int {
  winner = @winner() else return 0
  highest = @listed.map(candidate => @total(candidate, without: group)).max() else 0
  highest - @total(winner, without: group)
}

fn Model.losses(self, limit: Credits?) -> List<Int> {
  @credits.map(held => if limit is some(most) and held > most { held - most } else { 0 })
}

// Returns what a step leaves, or none if it should be refused.
fn Model.after(self, move: Move) -> Model? {
  winner = try @winner()
  if @is_bought or (move is :strike and @fall_id is not none) { return none }
  var next = Model { ..self, step_count: @step_count + 1 }
  if move is :purchase { return Model { ..next, is_bought: true } }
  next.listed.retain(candidate => move is :strike and candidate != winner)
  for group in 0..3 {
    refunded = @credits[group] + @charge(group)
    if refunded > 1_000_000_000 or refunded < next.charge(group) { return none }
    next.credits[group] = refunded - next.charge(group)
  }

  next
}

fn take_step(lab: Lab, edit model: Model, id: Str, move: Move) {
  reply = match move {
    :strike => lab.director.post_call(Server.steps.strike(id, model.step_count, "Withdrawn"))
    :purchase => lab.director.post_call(Server.steps.record_purchase(id, model.step_count, 5))
    else => lab.director.post_call(Server.steps.set_aside(id, model.step_count, "No budget"))
  }

  next = model.after(move)
  expect reply.status() == if next is none { 400 } else { 200 }
  if next is some(accepted) { model = accepted }
}

fn adjust_to(lab: Lab, edit model: Model, who: Who, credits: Int) {
  change = credits - model.credits[who]
  if change == 0 or (change < 0 and model.fall_id is not none) { return }
  if change > 0 {
    give_credits(lab.director, leader_of(lab, who), Credits(change))
  } else {
    take_credits(lab.director, leader_of(lab, who), Credits(-change))
  }

  model.credits[who] = credits
}

fn give_allowance(lab: Lab, edit model: Model, limit: Credits?, unseen: (Who, Quarters)?) {
  giving = allowance_call(lab.director, model.next_allowance, 500, limit)
  shown = model.losses(limit)
  if unseen is some((who, quarters)) { adjust_to(lab, edit model, who, quarters * 250) }
  carried = model.credits.map(held => if limit is some(most) and held > most { most } else { held })
  is_allowed = model.losses(limit) == shown
    and carried.all(held => held + 500 <= 1_000_000_000)
    and (model.fall_id is none or carried == model.credits)
  reply = lab.director.post_call(giving)
  expect reply.status() == if is_allowed { 200 } else { 400 }
  if is_allowed {
    model.credits = carried.map(held => held + 500)
    model.next_allowance += 1
  }
}

fn leader_of(lab: Lab, who: Int) -> Leader { [copy lab.ann, copy lab.bo, copy lab.cy][who] }

fn charges_less_refunds(lab: Lab, who: Int) -> Int {
  lab.director.send(Server.ledger.statement(leader_of(lab, who).group_id))
    .filter(line => line.reason is :charge(_) | :refund(_))
    .sum(line => -line.change)
}

test "steps and allowances agree with a plain model" (bids: (Bid, Bid, Bid), moves: Moves)
    with scenarios {
  set_time_limit(5m)
  amounts: List<Amounts> = [bids.0, bids.1, bids.2].map(((a, b, c)) => [a * 250, b * 250, c * 250])
  play(() => {
    lab = new_lab()
    id = lab.decide(amounts)
    var model = Model { bids: amounts }
    for group in 0..3 { model.credits[group] -= model.charge(group) }

    // The strikes at the end reach the last candidate, unless something has ended the round.
    for move in moves + [:strike, :strike, :strike] {
      match move {
        :strike | :purchase | :set_aside => take_step(lab, edit model, id, move)
        :empty(who, quarters) => adjust_to(lab, edit model, who, quarters * 250)
        :fill(who, quarters) => adjust_to(lab, edit model, who, max_credits - quarters * 250)
        :allowance(quarters, is_near_a_billion, unseen) => {
          limit = quarters.map(it => {
            Credits(if is_near_a_billion { max_credits - it * 250 } else { it * 250 })
          })

          give_allowance(lab, edit model, limit, unseen)
        }
        :open_or_cancel_fall => if model.fall_id.take() is some(fall_id) {
          lab.director.send(Server.schedule.cancel(fall_id, "Later"))
        } else {
          model.fall_id = start_round(lab.director, term: fall)
        }
        :restart => {
          kill()
          start([])
        }
      }

      stage = lab.director.send(Server.rounds.one(id)).round.stage
      standing = if stage is :decided(decision) { decision.standing() } else { none }
      expect standing.map(it => Int(it.winner)) == model.winner()
      expect lab.balances() == model.credits
      for group in 0..3 {
        expect charges_less_refunds(lab, group) == model.charge(group)
      }

      expect lab.director.send(Server.rounds.free_terms()).has(spring) == (model.winner() is none)
    }
  })
}
