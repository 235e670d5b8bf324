// What the page shows of the rounds. A result's figures are worked out by hand, beside
// `hold_bidding`.
import calls { Edit }
import test_tabs { css }
import server/scenarios { kill, start, wait }
import ./account { signed_in }
import ./drafts
import ./lab {
  fall, lab_with_result, new_lab, new_leader, plan_for, spring, start_round, take_credits,
}
import ./ledger
import ./main { play }
import ./people { invited }
import ./schedule
import ./steps

test "when a round closes, a leader's screen explains it" with scenarios, test_tabs {
  play(() => {
    lab = new_lab()
    _ = new_leader("di", "Packaging")
    _ = lab.hold_bidding()
    (office, tab) = (lab.director.open_tab("/"), lab.bo.client.open_tab("/"))
    expect office.has_text(css(".alert"), "It's waiting for Packaging.")
    scenarios.move_clock(7 * 24h)
    wait(2m)

    expect tab.texts(css(".winner-card h2")) == ["SEM"]
    expect tab.texts(css(".payers"))
      == ["Optics and Memory tipped it, and paid 450 credits in all."]
    expect tab.texts(css(".own-charge dd")) == ["350", "That left 650"]
    expect tab.texts(css(".margin")) == ["SEM has 850. That's 150 more than ALD."]
    expect tab.texts(css(".totals .total")) == ["700", "850", "450"]
    expect tab.texts(css(".totals .winner .name")) == ["SEM"]
    expect tab.attribute(css(".winner [data-tip='Optics: 550']"), "style")?.contains("64.7") == true

    expect tab.texts(css(".reruns h3"))
      == ["Without Optics", "Without Memory", "Without Etch", "Without Packaging"]
    expect tab.texts(css(".reruns .badge"))
      == ["Pays 350", "Pays 100", "Pays nothing", "Pays nothing"]
    expect tab.texts(css(".rerun-chart .total")).join(" ")
      == "650 300 250 650 550 250 100 850 400 700 850 450"
    first_leader = ".reruns > li:first-child .leading"  // 650 and 50, of the highest total of 850
    expect tab.attribute(css("{first_leader} .others"), "style")?.contains("76.4") == true
    expect tab.attribute(css("{first_leader} .removed"), "style")?.contains("5.88") == true
    expect tab.texts(css(".rerun-chart .leading .total")) == ["650", "650", "850", "850"]
    expect tab.texts(css(".verdict")) == [
      "ALD wins instead.",
      "ALD wins instead.",
      "SEM still wins.",
      "It bid nothing, so nothing changes.",
    ]
    expect tab.texts(css(".charge-sum dd")) == ["650", "− 300", "350", "650", "− 550", "100"]
    expect tab.is_visible("Charged, of its bid of 550")

    expect tab.texts(css("td.bid")).join(" ") == "600 0 50 50 550 200 50 300 200 0 0 0"
    expect tab.texts(css(".bidder small")) == ["ann", "bo", "cy", "Didn't bid"]
    expect tab.texts(css("td.before")) == ["1,000", "1,000", "1,000", "0"]
    expect tab.texts(css("td.paid")) == ["0", "350", "100", "0"]
    expect tab.texts(css("td.left")) == ["1,000", "650", "900", "0"]
    expect not office.is_visible("Your group paid")
  })
}

test "a result is listed, and is linked from the statement that it charged"
    with scenarios, test_tabs {
  play(() => {
    lab = new_lab()
    lab.close(lab.hold_bidding())
    tab = lab.ann.client.open_tab("/rounds")
    expect tab.texts(css("tbody td")) == ["Spring 2027", "Awaiting purchase", "SEM", "—"]
    tab.visit("/groups/{lab.cy.group_id}")
    expect tab.texts(css("td.change")) == ["−100", "+1,000"]
    expect tab.texts(css(".stats dd")) == ["900", "100", "1"]
    tab.click("Tipped the choice of SEM")
    expect tab.texts(css(".own-charge dd")) == ["0", "That left 1,000"]
  })
}

test "between rounds, the first screen says what comes next" with scenarios, test_tabs {
  play(() => {
    office = signed_in("director").open_tab("/")
    expect office.is_visible("Get the lab ready") and office.count(css(".done")) == 0
    lab = new_lab()
    tab = lab.ann.client.open_tab("/")
    wait(5s)
    expect office.texts(css(".done h3"))
      == ["Invite the group leaders", "Add the research groups", "Give the term's allowance"]
    expect tab.is_visible("The first round hasn't opened yet")

    lab.close(lab.hold_bidding())
    wait(5s)
    expect office.is_visible("Prepare the next round") and tab.count(css(".coming-up")) == 0
    for term in [fall, spring, fall + 1] {
      _ = lab.director.send(Server.drafts.add(plan_for(term)))
    }

    wait(5s)
    expect tab.is_visible("A round for Fall 2027 is being prepared.")
  })
}

test "the header leads back to the open round" with scenarios, test_tabs {
  play(() => {
    lab = new_lab()
    _ = start_round(lab.director)
    tab = lab.ann.client.open_tab("/practice")
    tab.click("This round")
    expect tab.is_visible("Seal the bid")
  })
}

test "the example does what its hint says" with scenarios, test_tabs {
  play(() => {
    tab = signed_in("director").open_tab("/practice")
    expect tab.texts(css("td.paid")) == ["0", "350", "100"]
    tab.type("Optics on B", "900")
    expect tab.texts(css("td.paid")) == ["0", "350", "0"]
    tab.type("Optics on B", "350")
    expect tab.texts(css(".margin"))
      == ["ALD system has 700. That's 50 more than Electron microscope."]
    expect tab.texts(css("td.paid")) == ["550", "0", "0"]
    tab.type("Optics on B", "-5")  // This counts as 0.
    expect tab.texts(css("td.paid")) == ["300", "0", "0"]
    tab.click("Start again")
    expect tab.value("Optics on B") == "550"
  })
}

test "a round can be replayed once it's decided, and that changes nothing"
    with scenarios, test_tabs {
  play(() => {
    lab = new_lab()
    id = lab.hold_bidding()
    tab = lab.ann.client.open_tab("/rounds/{id}/what-if")
    expect tab.is_visible("Only a round that has been decided can be replayed.")
    lab.close(id)
    tab.visit("/")
    tab.click("Try other bids")
    tab.type("Etch on A", "1000")
    expect tab.texts(css("td.paid")) == ["750", "0", "0"]
    expect lab.balances() == [1_000, 650, 900]
  })
}

test "the next round is offered the next term, and a reminder of its allowance"
    with scenarios, test_tabs {
  play(() => {
    lab = new_lab()
    lab.close(lab.hold_bidding())
    office = lab.director.open_tab("/")
    office.click("Prepare the next round")
    expect office.texts(css("option")) == ["Fall 2027", "Spring 2028", "Fall 2028"]
    office.type("Instrument A", "XRD")
    office.type("Instrument B", "AFM")
    office.click("Save the draft")
    office.click("Open the bidding")
    expect office.is_visible("You haven't given the allowance for Fall 2027 yet.")
  })
}

test "after a strike, the screen explains the standing result, and then its purchase"
    with scenarios, test_tabs {
  play(() => {
    (lab, id) = lab_with_result()
    tab = lab.ann.client.open_tab("/")
    expect tab.texts(css("h1")) == ["Spring 2027 Awaiting purchase"]
    lab.strike(id)
    wait(5s)
    expect tab.texts(css(".winner-card :is(h2, p, dd)")) == [
      "The lab's choice, awaiting purchase",
      "ALD",
      "Etch tipped it, and paid 300 credits.",
      "SEM was struck, so the round was decided again from the same bids.",
      "300",
      "That left 700",
    ]
    expect tab.texts(css(".margin")) == ["ALD has 700. That's 250 more than Prober."]
    expect tab.texts(css(".totals .letter")) == ["A", "C"]
    expect tab.texts(css(".rerun-chart .total")).join(" ") == "100 400 650 250 650 250"
    expect tab.texts(css(".verdict"))
      == ["Prober wins instead.", "ALD still wins.", "ALD still wins."]
    expect tab.texts(css(".charge-sum dd")) == ["400", "− 100", "300"]
    expect tab.is_visible("The others' highest total, for C")
    expect tab.texts(css("td.bid")).join(" ") == "600 50 50 200 50 200"
    expect tab.texts(css("td.left")) == ["700", "1,000", "1,000"]

    lab.director.send(Server.steps.record_purchase(id, 1, 480_000_000))
    kill()
    start([])
    tab.visit("/rounds/{id}")
    expect tab.texts(css("h1, .eyebrow, .winner-card h2"))
      == ["Spring 2027 Bought", "Bought for ₩480,000,000", "ALD"]
    tab.visit("/rounds")
    expect tab.texts(css("tbody td")) == ["Spring 2027", "Bought", "ALD", "₩480,000,000"]
  })
}

test "a standing result has the credits that its strike left, whatever has happened since"
    with scenarios, test_tabs {
  play(() => {
    lab = new_lab()
    id = lab.decide([[500, 900, 0], [100, 0, 300], [0, 0, 100]])
    take_credits(lab.director, lab.ann, 600)
    lab.strike(id)
    lab.director.send(Server.ledger.give_allowance(fall, 7))
    tab = lab.ann.client.open_tab("/")
    expect tab.texts(css(".margin")) == ["ALD has 600. That's 200 more than Prober."]
    expect tab.texts(css(".own-charge dd")) == ["300", "That left 100"]
    expect tab.texts(css("td.before")) == ["400", "1,000", "1,000"]
    tab.visit("/groups/{lab.ann.group_id}")
    expect tab.texts(css("td.reason a"))
      == ["Tipped the choice of ALD", "Refund for SEM", "Tipped the choice of SEM"]
    expect tab.texts(css("td.balance")) == ["107", "100", "400", "0", "600", "1,000"]
    expect tab.texts(css(".stats dd")) == ["107", "300", "1"]
  })
}

test "a replay leaves out what's struck, and a round that's set aside shows no winner"
    with scenarios, test_tabs {
  play(() => {
    (lab, id) = lab_with_result()
    (tab, replay) = (lab.ann.client.open_tab("/"), lab.bo.client.open_tab("/rounds/{id}/what-if"))
    lab.strike(id)
    wait(5s)
    expect replay.texts(css(".totals .name")) == ["ALD", "Prober"]
      and replay.count("Etch on B") == 0
    replay.type("Optics on C", "500")
    expect replay.texts(css("td.paid")) == ["0", "400", "100"]

    lab.strike(id)
    wait(5s)
    expect replay.texts(css(".totals .name")) == ["Prober"]
    expect tab.texts(css(".margin")) == ["Prober has 450. It's the only candidate left."]
    expect tab.texts(css(".payers")) == ["Nobody pays for it."]

    lab.strike(id)
    wait(5s)
    expect replay.is_visible("Every candidate was struck, so there's nothing left to bid on.")
    expect tab.texts(css("h1, .set-aside h2")) == ["Spring 2027 Set aside", "Nothing is chosen"]
    expect tab.count(css(".winner-card, .totals")) == 0 and not tab.is_visible("Try other bids")
    tab.visit("/rounds")
    expect tab.texts(css("tbody td")) == ["Spring 2027", "Set aside", "None", "—"]
  })
}

test "everyone sees each step as it was taken, and can read every earlier result"
    with scenarios, test_tabs {
  play(() => {
    (lab, id) = lab_with_result()
    ((deputy, _), (member, _)) = (invited("eve", :director), invited("di"))
    deputy.send(Server.steps.strike(id, 0, "Withdrawn"))
    _ = deputy.send(Server.account.rename(Edit.of("eve", "Eve Park")))
    wait(1h)
    lab.strike(id, why: "The quote doubled")
    lab.director.send(Server.steps.record_purchase(id, 2, 480_000_000))
    kill()
    start([])
    tab = member.open_tab("/rounds/{id}")
    expect tab.texts(css(".step > *")) == [
      "SEM was struck",
      "By eve, on Mon, Mar 1, 2027, 18:00 KST",
      "“Withdrawn”",
      "Optics got back 350 and Memory got back 100. ALD won in its place.",
      "ALD was struck",
      "By Director, on Mon, Mar 1, 2027, 19:00 KST",
      "“The quote doubled”",
      "Etch got back 300. Prober won in its place.",
      "Prober was bought for ₩480,000,000",
      "By Director, on Mon, Mar 1, 2027, 19:00 KST",
    ]

    for winner in ["SEM", "ALD"] {
      tab.click("Earlier result, which no longer stands: {winner} (struck)")
    }

    expect tab.texts(css(".winner .name")) == ["Prober", "SEM (struck)", "ALD (struck)"]
    expect tab.texts(css(".earlier .totals .total")).join(" ") == "700 850 450 700 450"
    expect tab.texts(css(".earlier td.paid")).join(" ") == "0 350 100 300 0 0"
    expect tab.texts(css(".earlier td.left")).join(" ") == "1,000 650 900 700 1,000 1,000"
    expect tab.texts(css(".winner-card h2")) == ["Prober"]
  })
}

test "a round that's set aside says why, and its result can still be read"
    with scenarios, test_tabs {
  is_struck = each(false, true)
  play(() => {
    lab = new_lab()
    id = lab.decide([[0, 500, 0], [0, 200, 0], [0, 0, 0]])
    if is_struck {
      lab.strike(id, why: "No budget")
    } else {
      lab.director.send(Server.steps.set_aside(id, 0, "No budget"))
    }

    (mark, title, sequel): (Text, Text, Text) = if is_struck {
      (
        "struck",
        "SEM was struck",
        "No candidate was left with a bid above 0, so the round was set aside.",
      )
    } else {
      ("set aside", "The round was set aside", "Nothing was chosen.")
    }

    tab = lab.ann.client.open_tab("/")
    expect tab.texts(css(".step > :not(.muted)"))
      == [title, "“No budget”", "There was nothing to refund. {sequel}"]
    tab.click("Earlier result, which no longer stands: SEM ({mark})")
    expect tab.texts(css(".margin")) == ["SEM ({mark}) has 700. That's 700 more than ALD."]
  })
}

test "a round is headed by its term, and a badge for where it stands" with scenarios, test_tabs {
  play(() => {
    lab = new_lab()
    draft = lab.director.send(Server.drafts.add(plan_for(fall)))
    lapsed = lab.decide([[0, 0, 0], [0, 0, 0], [0, 0, 0]])
    canceled = start_round(lab.director)
    lab.director.send(Server.schedule.cancel(canceled, "No budget"))
    headings: List<(Text, Text, Text)> = [
      (draft, "Fall 2027 Draft", "badge warning"),
      (start_round(lab.director), "Spring 2027 Open", "badge success"),
      (canceled, "Spring 2027 Canceled", "badge"),
      (lapsed, "Spring 2027 No bids", "badge"),
    ]

    for (id, heading, classes) in headings {
      tab = lab.ann.client.open_tab("/rounds/{id}")
      expect tab.texts(css("h1")) == [heading]
      expect tab.attribute(css("h1 span"), "class")?.trim() == classes
    }
  })
}
