import json
import test_tabs { css }
import server/scenarios { kill, start, wait }
import ../share/credits { Credits }
import ../share/terms { Term }
import ./account { signed_in }
import ./drafts
import ./lab { Lab, Leader, fall, lab_with_result, new_lab, plan_for, spring }
import ./ledger
import ./main { play }
import ./rounds
import ./schedule

const spring_is_used = "The lab has already chosen its instrument for Spring 2027."

fn expect_every_step_refused(lab: Lab, id: Str, steps_seen: Size, why: Str) {
  expect lab.director.send(Server.steps.record_purchase(id, steps_seen, 1)) fails e
    and e.message == why
  expect lab.director.send(Server.steps.set_aside(id, steps_seen, "No budget")) fails e
    and e.message == why
}

fn give(lab: Lab, leader: Leader, amount: Credits) {
  lab.director.send(Server.ledger.adjust(leader.group_id, :give, amount, "By hand"))
}

test "a purchase moves no credits, outlasts a restart, and is final" with scenarios {
  play(() => {
    (lab, id) = lab_with_result()
    first = lab.decision_of(id)
    expect first.status() == :awaiting_purchase
    buying = Server.steps.record_purchase(id, 0, 480_000_000)
    expect lab.ann.client.send(buying) fails e and e.kind is :forbidden
    lab.director.send(buying)
    kill()
    start([])
    bought = lab.decision_of(id)
    expect bought.status() == :bought(480_000_000) and bought.standing() == first.first_result()
    expect bought.steps.map(step => step.director_name) == ["Director"]
    expect lab.balances() == [1_000, 650, 900]
    for seen in [Size(0), 1] {
      expect_every_step_refused(
        lab,
        id,
        seen,
        "This round's purchase has been recorded, which is final.",
      )
    }

    expect lab.open_round() fails e and e.message == spring_is_used
  })
}

test "a price paid has the limits of a candidate's, and can be recorded during another round"
    with scenarios {
  play(() => {
    (lab, id) = lab_with_result()
    _ = lab.open_round(term: fall)
    for (price, status) in [
      (-1, 400), (10_000_000_000_001, 400), (each(0, 10_000_000_000_000), 200),
    ] {
      body = json.fill(`{"id": ?, "steps_seen": 0, "price": ?}`, id, price)
      expect lab.director.post("/_calls/steps/record_purchase", body).status() == status
    }
  })
}

test "a draft, an open round, a canceled one and one with no bids take no step" with scenarios {
  play(() => {
    (lab, why) = (new_lab(), "This round hasn't chosen an instrument.")
    expect_every_step_refused(lab, lab.director.send(Server.drafts.add(plan_for(spring))), 0, why)
    expect_every_step_refused(lab, lab.decide([[0, 0, 0], [0, 0, 0], [0, 0, 0]]), 0, why)
    id = lab.hold_bidding()
    expect_every_step_refused(lab, id, 0, why)
    lab.director.send(Server.schedule.cancel(id, "No budget"))
    expect_every_step_refused(lab, id, 0, why)
  })
}

test "setting a round aside refunds it and frees its term, with no second allowance"
    with scenarios, test_tabs {
  play(() => {
    (lab, id) = lab_with_result()
    setting_aside = Server.steps.set_aside(id, 0, "No budget")
    expect lab.bo.client.send(setting_aside) fails e and e.kind is :forbidden
    lab.director.send(setting_aside)
    expect lab.decision_of(id).standing() is none and lab.balances() == [1_000, 1_000, 1_000]
    expect_every_step_refused(lab, id, 1, "This round has been set aside, which is final.")
    expect lab.director.send(Server.ledger.give_allowance(spring, 1_000)) fails e
      and e.message == "The allowance for Spring 2027 has already been given."

    tab = lab.bo.client.open_tab("/groups/{lab.bo.group_id}")
    expect tab.texts(css("td.change")) == ["+350", "−350", "+1,000"]
    expect tab.texts(css(".stats dd")) == ["1,000", "0", "0"]
    tab.click("Refund for SEM")
    expect tab.address() == "/rounds/{id}"

    _ = lab.decide([[0, 0, 10], [0, 0, 30], [25, 0, 0]])
    expect lab.balances() == [1_000, 985, 1_000]
    tab.visit("/groups/{lab.bo.group_id}")
    expect tab.texts(css(".stats dd")) == ["985", "15", "1"]
  })
}

test "a term that's over is offered again once its round is set aside" with scenarios {
  play(() => {
    (_, id) = lab_with_result()
    scenarios.move_clock(200 * 24h)
    director = signed_in("director")
    coming: List<Term> = [fall, fall + 1, fall + 2, fall + 3]
    expect director.send(Server.rounds.free_terms()) == coming
    director.send(Server.steps.set_aside(id, 0, "No budget"))
    expect director.send(Server.rounds.free_terms()) == coming + [spring]
  })
}

test "a round can be set aside during another, unless a refund would pass a billion"
    with scenarios {
  play(() => {
    (lab, id) = lab_with_result()
    fall_id = lab.open_round(term: fall)
    lab.bo.bid(fall_id, [650, 0, 0])
    credits = each(999_999_651, 999_999_650)
    give(lab, lab.bo, Credits(credits - 650))
    setting_aside = Server.steps.set_aside(id, 0, "No budget")
    if credits == 999_999_651 {
      expect lab.director.send(setting_aside) fails e
        and e.message == "A refund would take Optics above a billion credits."
      expect lab.balances() == [1_000, credits, 900] and lab.decision_of(id).steps.is_empty()
    } else {
      lab.director.send(setting_aside)
      expect lab.balances() == [1_000, 1_000_000_000, 1_000]
    }

    expect lab.director.send(Server.rounds.one(fall_id)).round.stage is :open(_)
    expect lab.bo.sealed() == [650, 0, 0]
  })
}
