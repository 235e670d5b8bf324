import test_tabs { css }
import server/saved_state
import server/scenarios { anonymous, kill, start, wait }
import ./lab { fall, new_lab, plan_for, spring, start_round }
import ./ledger
import ./main { play }
import ./people { invited }
import ./schedule
import ./state { Group, Period, Round }

test "a leader seals a bid and changes it, and others only see that they have"
    with scenarios, test_tabs {
  play(() => {
    lab = new_lab()
    _ = start_round(lab.director)
    (tab, office) = (lab.ann.client.open_tab("/"), lab.director.open_tab("/"))
    expect tab.is_visible("Your group hasn't bid yet.") and not office.is_visible("Seal the bid")
    tab.type("Bid for ALD", "1001")
    expect tab.is_visible("You have only 1,000.")
    tab.click("Seal the bid")
    expect tab.is_visible("No bid can be more than your group's credits, which are 1,000.")

    tab.type("Bid for ALD", "1000")
    tab.type("Slider for SEM", "735")
    tab.type("Bid for Prober", "100")
    expect tab.has_text(css(".at-risk"), "The most that you could pay is 900,")
    tab.click("Seal the bid")
    expect tab.is_visible("Sealed on Mon, Mar 1, 2027, 18:00 KST")
    wait(5s)
    expect office.texts(css(".turnout .badge")) == ["Sealed", "Waiting", "Waiting"]
    expect office.is_visible("1 of 3 groups sealed") and not office.screen().contains("735")

    tab.reload()
    tab.type("Bid for Prober", "0")
    expect tab.is_visible("These changes aren't sealed yet.")
    tab.click("Replace the bid")
    expect lab.ann.sealed() == [1_000, 735, 0]
  })
}

test "who has bid, and when, can be read without a mouse" with scenarios, test_tabs {
  play(() => {
    lab = new_lab()
    lab.bo.bid(start_round(lab.director), [0, 5, 0])
    tab = lab.ann.client.open_tab("/")
    expect tab.is_visible("By bo, on Mon, Mar 1, 2027, 18:00 KST")
  })
}

test "the next round shows what each group has left to bid with" with scenarios, test_tabs {
  play(() => {
    lab = new_lab()
    lab.close(lab.hold_bidding())
    lab.director.send(Server.ledger.give_allowance(fall, 200))
    _ = start_round(lab.director, term: fall)
    tab = lab.bo.client.open_tab("/")
    expect tab.texts(css(".turnout small")) == ["1,200 credits", "850 credits", "1,100 credits"]
    expect tab.has_text(css("form"), "Bid up to 850 on each.")
  })
}

test "a bid whose reply is lost is saved, and lasts through a restart" with scenarios, test_tabs {
  play(() => {
    lab = new_lab()
    _ = start_round(lab.director)
    tab = lab.ann.client.open_tab("/")
    tab.type("Bid for SEM", "40")
    tab.set_network(:lost_reply(1))
    tab.click("Seal the bid")
    wait(20s)
    expect tab.has_text(css(".bid-bar"), "Sealed on")
    kill()
    start([])
    expect lab.ann.sealed() == [0, 40, 0]
  })
}

test "a bid from a screen that missed the close is refused, and not charged"
    with scenarios, test_tabs {
  play(() => {
    lab = new_lab()
    id = lab.hold_bidding()
    tab = lab.ann.client.open_tab("/")
    tab.type("Bid for ALD", "1,000")
    tab.set_network(:late_request(5s))
    tab.click("Replace the bid")
    lab.close(id)
    expect scenarios.becomes_true(20s, () => tab.has_text(css("body"), "This round has closed."))
    wait(20s)  // The first try reaches the server in this time.
    expect not tab.is_visible("Your bid is sealed.") and lab.balances() == [1_000, 650, 900]
  })
}

test "only a group's leader bids for it, with an amount for each candidate" with scenarios {
  play(() => {
    lab = new_lab()
    id = start_round(lab.director)
    for_etch = Server.bids.place(id, lab.ann.group_id, Edit.of([0, 0, 0], [5, 0, 0]))
    for other in [copy lab.bo.client, copy lab.director, invited("di").0] {
      expect other.send(for_etch) fails e and e.message == "Only the leader of Etch can bid for it."
    }

    expect anonymous().send(for_etch) fails e and e.kind is :signed_out
    expect lab.ann.bid(id, [5, 0]) fails e and e.message == "Enter one bid for each candidate."
    expect lab.ann.bid(id, [5, 0, 0, 0]) fails e
      and e.message == "Enter one bid for each candidate."
  })
}

test "a screen that's out of date can't undo a newer bid, or bid in a later round" with scenarios {
  play(() => {
    lab = new_lab()
    first = start_round(lab.director)
    stale = Server.bids.place(first, lab.ann.group_id, Edit.of([0, 0, 0], [5, 0, 0]))
    lab.ann.bid(first, [0, 9, 0])
    expect lab.ann.client.send(stale) fails _
    expect lab.ann.sealed() == [0, 9, 0]

    lab.director.send(Server.schedule.cancel(first, "Wrong term"))
    _ = start_round(lab.director, term: fall)
    expect lab.ann.client.send(stale) fails e and e.message == "This round has been canceled."
    expect lab.ann.sealed() == [0, 0, 0] and scenarios.stored_rows("bids").is_empty()
  })
}

// An earlier release let Ann take over Etch after Cy had bid for it, and let Cy move to Plasma.
test "a bid that an earlier release handed over can't be read or replaced, or joined by another" {
  now = Moment.epoch()
  var db = State {}
  period = Period { opened_at: now, closes_at: now + 1h }
  db.rounds.insert("1", Round { plan: plan_for(spring), stage: :open(period) })
  db.groups.insert("etch", Group { name: "Etch", leader_id: "ann" })
  db.groups.insert("plasma", Group { name: "Plasma", leader_id: "cy" })
  amounts: Amounts = [735, 0, 0]
  db.bids.insert(("1", "etch"), Bid { placed_at: now, amounts: Private("cy", amounts) })
  expect ballot(db, backend.fake_user("ann"), "1", plan_for(spring)) is some(shown)
    and shown.amounts == [0, 0, 0]
    and not shown.is_mine

  attempts: List<(Text, Text, Text)> = [
    ("ann", "etch", "Only the person who placed this bid can change it."),
    ("cy", "etch", "Only the leader of Etch can bid for it."),
    ("cy", "plasma", "You've already bid for another group in this round."),
  ]

  for (user_id, group_id, message) in attempts {
    var tx = saved_state.fake_tx(user_id, now)
    change = Edit<Amounts>.of([0, 0, 0], [0, 0, 0])
    expect place(
      backend.fake_user(user_id),
      edit db,
      edit tx,
      "1",
      group_id,
      change,
    ) fails calls.CallError(e) and e.message == message
  }
}
