import json
import server/scenarios { kill, start, wait }
import ./lab { Lab, fall, lab_with_result, new_lab, plan_for, spring }
import ./drafts
import ./main { play }
import ./schedule

const spring_is_used = "The lab has already chosen its instrument for Spring 2027."

fn expect_every_step_refused(lab: Lab, id: Str, steps_seen: Size, why: Str) {
  expect lab.director.send(Server.steps.record_purchase(id, steps_seen, 1)) fails e
    and e.message == why
}

test "a purchase moves no credits, outlasts a restart, and is final" with scenarios {
  play(() => {
    (lab, id) = lab_with_result()
    first = lab.decision_of(id)
    expect first.status() == :awaiting_purchase
    buying = Server.steps.record_purchase(id, 0, 480_000_000)
    expect lab.ann.client.send(buying) fails e and e.kind is :forbidden
    lab.director.send(buying)
    kill()
    start([])
    bought = lab.decision_of(id)
    expect bought.status() == :bought(480_000_000) and bought.standing() == first.first_result()
    expect bought.steps.map(step => step.director_name) == ["Director"]
    expect lab.balances() == [1_000, 650, 900]
    for seen in [Size(0), 1] {
      expect_every_step_refused(
        lab,
        id,
        seen,
        "This round's purchase has been recorded, which is final.",
      )
    }

    expect lab.open_round() fails e and e.message == spring_is_used
  })
}

test "a price paid has the limits of a candidate's, and can be recorded during another round"
    with scenarios {
  play(() => {
    (lab, id) = lab_with_result()
    _ = lab.open_round(term: fall)
    for (price, status) in [
      (-1, 400), (10_000_000_000_001, 400), (each(0, 10_000_000_000_000), 200),
    ] {
      body = json.fill(`{"id": ?, "steps_seen": 0, "price": ?}`, id, price)
      expect lab.director.post("/_calls/steps/record_purchase", body).status() == status
    }
  })
}

test "a draft, an open round, a canceled one and one with no bids take no step" with scenarios {
  play(() => {
    (lab, why) = (new_lab(), "This round hasn't chosen an instrument.")
    expect_every_step_refused(lab, lab.director.send(Server.drafts.add(plan_for(spring))), 0, why)
    expect_every_step_refused(lab, lab.decide([[0, 0, 0], [0, 0, 0], [0, 0, 0]]), 0, why)
    id = lab.hold_bidding()
    expect_every_step_refused(lab, id, 0, why)
    lab.director.send(Server.schedule.cancel(id, "No budget"))
    expect_every_step_refused(lab, id, 0, why)
  })
}
