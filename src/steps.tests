import json
import test_tabs { BrowserTab, css }
import server/scenarios { kill, start, wait }
import ../share/credits { Credits }
import ./drafts
import ./lab {
  Lab, Leader, fall, give_credits, lab_with_result, new_lab, new_leader, plan_for, spring,
  start_round, take_credits,
}
import ./groups
import ./ledger
import ./mailbox { mail_since }
import ./main { play }
import ./rounds
import ./schedule

const spring_is_used = "The lab has already chosen its instrument for Spring 2027."

fn expect_every_step_refused(lab: Lab, id: Str, steps_seen: Size, why: Str) {
  expect lab.director.send(Server.steps.record_purchase(id, steps_seen, 1)) fails e
    and e.message == why
  expect lab.director.send(Server.steps.strike(id, steps_seen, "Withdrawn")) fails e
    and e.message == why
  expect lab.director.send(Server.steps.set_aside(id, steps_seen, "No budget")) fails e
    and e.message == why
}

// Returns the charges and refunds on a group's statement, oldest first.
fn payments(lab: Lab, leader: Leader) -> List<(Int, Text)> {
  lab.director.send(Server.ledger.statement(leader.group_id))
    .reversed()
    .filter_map(line => match line.reason {
      :charge(charge) | :refund(charge) => some((line.change, copy charge.instrument))
      else => none
    })
}

test "a purchase moves no credits, outlasts a restart, and is final" with scenarios {
  play(() => {
    (lab, id) = lab_with_result()
    first = lab.decision_of(id)
    expect first.status() == :awaiting_purchase
    buying = Server.steps.record_purchase(id, 0, 480_000_000)
    expect lab.ann.client.send(buying) fails e and e.kind is :forbidden
    lab.director.send(buying)
    kill()
    start([])
    bought = lab.decision_of(id)
    expect bought.status() == :bought(480_000_000) and bought.standing() == first.first_result()
    expect bought.steps.map(step => step.director_name) == ["Director"]
    expect lab.balances() == [1_000, 650, 900]
    for seen in [Size(0), 1] {
      expect_every_step_refused(
        lab,
        id,
        seen,
        "This round's purchase has been recorded, which is final.",
      )
    }

    expect start_round(lab.director) fails e and e.message == spring_is_used
  })
}

test "a price paid has the limits of a candidate's, and can be recorded during another round"
    with scenarios {
  play(() => {
    (lab, id) = lab_with_result()
    _ = start_round(lab.director, term: fall)
    for (price, status) in [
      (-1, 400), (10_000_000_000_001, 400), (each(0, 10_000_000_000_000), 200),
    ] {
      body = json.fill(`{"id": ?, "steps_seen": 0, "price": ?}`, id, price)
      expect lab.director.post("/_calls/steps/record_purchase", body).status() == status
    }
  })
}

test "a draft, an open round, a canceled one and one with no bids take no step" with scenarios {
  play(() => {
    (lab, why) = (new_lab(), "This round hasn't chosen an instrument.")
    expect_every_step_refused(lab, lab.director.send(Server.drafts.add(plan_for(spring))), 0, why)
    expect_every_step_refused(lab, lab.decide([[0, 0, 0], [0, 0, 0], [0, 0, 0]]), 0, why)
    id = lab.hold_bidding()
    expect_every_step_refused(lab, id, 0, why)
    lab.director.send(Server.schedule.cancel(id, "No budget"))
    expect_every_step_refused(lab, id, 0, why)
  })
}

test "setting a round aside refunds it and frees its term, with no second allowance"
    with scenarios, test_tabs {
  play(() => {
    (lab, id) = lab_with_result()
    setting_aside = Server.steps.set_aside(id, 0, "No budget")
    expect lab.bo.client.send(setting_aside) fails e and e.kind is :forbidden
    lab.director.send(setting_aside)
    expect lab.decision_of(id).standing() is none and lab.balances() == [1_000, 1_000, 1_000]
    expect_every_step_refused(lab, id, 1, "This round has been set aside, which is final.")
    expect lab.director.send(Server.ledger.give_allowance(spring, 1_000)) fails e
      and e.message == "The allowance for Spring 2027 has already been given."

    tab = lab.bo.client.open_tab("/groups/{lab.bo.group_id}")
    expect tab.texts(css("td.change")) == ["+350", "−350", "+1,000"]
    expect tab.texts(css(".stats dd")) == ["1,000", "0", "0"]
    tab.click("Refund for SEM")
    expect tab.address() == "/rounds/{id}"

    _ = lab.decide([[0, 0, 10], [0, 0, 30], [25, 0, 0]])
    expect lab.balances() == [1_000, 985, 1_000]
    tab.visit("/groups/{lab.bo.group_id}")
    expect tab.texts(css(".stats dd")) == ["985", "15", "1"]
  })
}

test "a round can be set aside during another, unless a refund would pass a billion"
    with scenarios {
  play(() => {
    (lab, id) = lab_with_result()
    fall_id = start_round(lab.director, term: fall)
    lab.bo.bid(fall_id, [650, 0, 0])
    credits = each(999_999_651, 999_999_650)
    give_credits(lab.director, lab.bo, Credits(credits - 650))
    setting_aside = Server.steps.set_aside(id, 0, "No budget")
    if credits == 999_999_651 {
      expect lab.director.send(setting_aside) fails e
        and e.message == "A refund would take Optics above a billion credits."
      expect lab.balances() == [1_000, credits, 900] and lab.decision_of(id).steps.is_empty()
    } else {
      lab.director.send(setting_aside)
      expect lab.balances() == [1_000, 1_000_000_000, 1_000]
    }

    expect lab.director.send(Server.rounds.one(fall_id)).round.stage is :open(_)
    expect lab.bo.sealed() == [650, 0, 0]
  })
}

// Without the SEM, the totals are 700 and 450. Without Etch too, they're 100 and 400.
test "a strike decides the round again, and the new winner can be bought" with scenarios {
  play(() => {
    (lab, id) = lab_with_result()
    first = lab.standing(id)
    expect lab.ann.client.send(Server.steps.strike(id, 0, "I want the ALD")) fails e
      and e.kind is :forbidden
    for why in ["", " \u{3000}", "가".repeat(201)] {
      body = json.fill(`{"id": ?, "steps_seen": 0, "explanation": ?}`, id, why)
      expect lab.director.post("/_calls/steps/{each("strike", "set_aside")}", body).status() == 400
    }

    lab.strike(id, why: Explanation("가".repeat(200)))
    expect lab.standing(id).winner == 0 and lab.balances() == [700, 1_000, 1_000]
    expect payments(lab, lab.ann) == [(-300, "ALD")]
    expect payments(lab, lab.bo) == [(-350, "SEM"), (350, "SEM")]
    expect payments(lab, lab.cy) == [(-100, "SEM"), (100, "SEM")]
    expect_every_step_refused(
      lab,
      id,
      0,
      "Another step was taken since you opened this form. Close it to see.",
    )

    lab.director.send(Server.steps.record_purchase(id, 1, 480_000_000))
    expect lab.decision_of(id).first_result() == first and lab.standing(id).winner == 0
    expect lab.balances() == [700, 1_000, 1_000]
    expect start_round(lab.director) fails e and e.message == spring_is_used
  })
}

test "the last candidate costs nothing, and striking it sets the round aside" with scenarios {
  play(() => {
    (lab, id) = lab_with_result()
    lab.strike(id)
    lab.strike(id)
    expect lab.standing(id).winner == 2 and lab.balances() == [1_000, 1_000, 1_000]
    expect payments(lab, lab.ann) == [(-300, "ALD"), (300, "ALD")]
    expect start_round(lab.director) fails e and e.message == spring_is_used

    lines = scenarios.stored_rows("entries").size
    lab.strike(id)
    expect lab.decision_of(id).status() == :set_aside
    expect scenarios.stored_rows("entries").size == lines

    again = lab.decide([[0, 10, 0], [0, 30, 0], [25, 0, 0]])
    expect lab.standing(again).winner == 1 and lab.balances() == [1_000, 985, 1_000]
    expect lab.decision_of(id).steps.map(step => step.action is :strike(_)) == [true, true, true]
    expect_every_step_refused(lab, id, 3, "This round has been set aside, which is final.")
    expect lab.director.send(Server.ledger.give_allowance(spring, 1_000)) fails e
      and e.message == "The allowance for Spring 2027 has already been given."
  })
}

test "a refund comes before the new charge, and can pay for it" with scenarios {
  play(() => {
    lab = new_lab()
    id = lab.decide([[500, 900, 0], [100, 0, 300], [0, 0, 100]])
    take_credits(lab.director, lab.ann, 600)
    lab.strike(id)
    expect lab.standing(id).winner == 0 and lab.balances() == [100, 1_000, 1_000]
    expect payments(lab, lab.ann) == [(-400, "SEM"), (400, "SEM"), (-300, "ALD")]
    expect payments(lab, lab.bo) == [] and payments(lab, lab.cy) == []
  })
}

test "a strike is refused if a group can't pay, and goes by the first result's groups"
    with scenarios {
  play(() => {
    (lab, id) = lab_with_result()
    take_credits(lab.director, lab.ann, 701)
    lab.director.send(Server.groups.set_retired(lab.bo.group_id, true))
    _ = new_leader("di", "Packaging")
    wait(10s)
    since = scenarios.checkpoint()
    expect lab.strike(id) fails e
      and e.message == "Etch couldn't pay the new charge, even after any refund."
    wait(10s)
    expect lab.balances() == [299, 650, 900, 0] and lab.decision_of(id).steps.is_empty()
    expect mail_since(since).is_empty()

    give_credits(lab.director, lab.ann, 1)
    lab.strike(id)
    expect lab.balances() == [0, 1_000, 1_000, 0]
    expect lab.standing(id).lines.map(line => line.group_name) == ["Etch", "Optics", "Memory"]
  })
}

test "a refusal names every group that stops a strike, as it's called now" with scenarios {
  play(() => {
    (lab, id) = lab_with_result()
    take_credits(lab.director, lab.ann, 701)
    lab.rename(lab.bo.group_id, "Photonics")
    for leader in [copy lab.bo, copy lab.cy] { give_credits(lab.director, leader, 999_999_001) }
    expect lab.strike(id) fails e
      and e.message
        == "A refund would take Photonics and Memory above a billion credits. "
          + "Etch couldn't pay the new charge, even after any refund."
  })
}

test "a refund can't pass a billion, even if the new charge would bring it back" with scenarios {
  play(() => {
    lab = new_lab()
    id = lab.decide([[500, 900, 0], [100, 0, 300], [0, 0, 100]])
    give_credits(lab.director, lab.ann, 999_999_001)
    expect lab.strike(id) fails e
      and e.message == "A refund would take Etch above a billion credits."
  })
}

test "after a strike, a tie goes to the first listed" with scenarios {
  play(() => {
    lab = new_lab()
    id = lab.decide([[300, 400, 0], [0, 400, 300], [0, 0, 0]])
    expect lab.standing(id).winner == 1 and lab.balances() == [1_000, 1_000, 1_000]
    lab.strike(id)
    expect lab.standing(id).winner == 0 and lab.balances() == [700, 1_000, 1_000]
  })
}

test "a strike that leaves no bid above 0 sets the round aside" with scenarios {
  play(() => {
    lab = new_lab()
    id = lab.decide([[0, 500, 0], [0, 200, 0], [0, 0, 0]])
    lab.strike(id)
    expect lab.decision_of(id).status() == :set_aside
    _ = start_round(lab.director)
  })
}

test "every strike is refused while a round is open, even one that would charge nobody"
    with scenarios {
  is_free = each(false, true)
  play(() => {
    lab = new_lab()
    id = if is_free {
      lab.decide([[0, 500, 0], [0, 200, 0], [0, 0, 0]])
    } else {
      lab.hold_bidding()
    }

    if not is_free { lab.close(id) }
    fall_id = start_round(lab.director, term: fall)
    lab.bo.bid(fall_id, [650, 0, 0])
    expect lab.strike(id) fails e and e.message == "A winner can't be struck while a round is open."
    lab.director.send(Server.schedule.cancel(fall_id, "Later"))
    lab.strike(id)
  })
}

test "credits that were given back by hand don't count as a refund" with scenarios {
  play(() => {
    (lab, id) = lab_with_result()
    give_credits(lab.director, lab.bo, 350)
    lab.strike(id)
    expect lab.balances() == [700, 1_350, 1_000]
  })
}

fn forecast(tab: BrowserTab) -> List<Text> {
  tab.texts(css(".forecast")) + [tab.texts(css("dialog td")).join(" ")]
}

test "a director sees what a strike will do, confirms it, and records the purchase"
    with scenarios, test_tabs {
  play(() => {
    (lab, id) = lab_with_result()
    lab.rename(lab.cy.group_id, "Flash")
    (office, bench) = (lab.director.open_tab("/"), lab.ann.client.open_tab("/"))
    expect office.count(css(".step-buttons")) == 1 and bench.count(css(".step-buttons")) == 0
    office.click("Strike the winner")
    expect forecast(office) == [
      "ALD will be chosen, from the same bids. This can't be undone.",
      "Etch 0 300 Optics 350 0 Flash 100 0",
    ]
    office.type("Reason", " ")
    office.click("Strike it")
    expect office.is_visible("Give a reason, in up to 200 characters.")
    office.type("Reason", "Withdrawn")
    office.click("Strike it")
    expect office.texts(css(".winner-card h2")) == ["ALD"] and lab.balances() == [700, 1_000, 1_000]

    office.click("Record the purchase")
    expect office.is_visible("Record the purchase of ALD")
    office.type("Price paid, in won", "480,000,000")
    office.click("Record it")
    expect lab.decision_of(id).status() == :bought(480_000_000)
    expect office.count(css(".step-buttons, dialog[open]")) == 0
  })
}

test "a director sees that a step will set the round aside, and that a strike has to wait"
    with scenarios, test_tabs {
  play(() => {
    lab = new_lab()
    id = lab.decide([[0, 500, 0], [0, 200, 0], [0, 0, 0]])
    _ = start_round(lab.director, term: fall)
    office = lab.director.open_tab("/rounds/{id}")
    warning = "The round will be set aside for good, and nothing will be chosen. Spring 2027 can then have a new round, but no second allowance."
    office.click("Strike the winner")
    expect forecast(office)[0] == "No other candidate is left with a bid above 0. {warning}"
    expect office.is_visible("A winner can't be struck while a round is open.")
    office.click("Cancel")
    office.click("Set the round aside")
    expect forecast(office) == [warning, "Etch 0 0 Optics 0 0 Memory 0 0"]
    office.type("Reason", "No budget")
    office.click("Set it aside")
    expect office.is_visible("Nothing is chosen") and office.count(css("dialog[open]")) == 0
  })
}

test "a form that was open during another director's strike is refused" with scenarios, test_tabs {
  forms: List<(Text, Text, Text)> = [
    ("Record the purchase", "Price paid, in won", "Record it"),
    ("Strike the winner", "Reason", "Strike it"),
    ("Set the round aside", "Reason", "Set it aside"),
  ]
  (opener, field, button) = forms[each(0..3)]
  play(() => {
    (lab, id) = lab_with_result()
    office = lab.director.open_tab("/")
    office.click(opener)
    office.type(field, "5")
    shown = forecast(office)
    lab.strike(id)
    wait(5s)
    expect forecast(office) == shown
    for _ in 0..2 { office.click(button) }
    expect office.has_text(
      css("dialog[open]"),
      "Another step was taken since you opened this form.",
    )
    expect lab.decision_of(id).steps.size == 1

    office.click("Cancel")
    office.click("Set the round aside")
    expect forecast(office)[1] == "Etch 300 0 Optics 0 0 Memory 0 0"
  })
}
