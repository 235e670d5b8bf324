// Changing a group's leader while a round is open.
import test_tabs { css }
import server/scenarios { checkpoint, wait }
import ./lab { new_lab }
import ./main { play }
import ./people { invited }
import ./rounds
import ./schedule

const keeps_its_leader = "Etch has bid, so it keeps its leader until the round ends."

test "a group that has bid keeps its leader, and so its bid" with scenarios {
  play(() => {
    (lab, (_, di_id)) = (new_lab(), invited("di"))
    (id, etch) = (lab.open_round_of_two(), lab.ann.group_id)
    lab.ann.bid(id, [700, 0])
    lab.bo.bid(id, [0, 400])
    lab.cy.bid(id, [0, 100])
    wait(10s)
    since = checkpoint()
    expect lab.set_leader(etch, di_id) fails e and e.message == keeps_its_leader
    expect lab.set_leader(etch, none) fails e and e.message == keeps_its_leader
    expect lab.director.send(Server.people.set_role(lab.ann.user_id, :director)) fails e
      and e.message == "ann has bid, so can't be made a director until the round ends."
    wait(10s)
    expect since.outgoing_calls("MAIL").is_empty()

    lab.close(id)
    expect lab.director.send(Server.rounds.one(id)).round.stage is :decided(decision)
      and decision.winner == 0
      and decision.lines.map(line => line.amounts) == [[700, 0], [0, 400], [0, 100]]
      and decision.lines.map(line => line.charge) == [500, 0, 0]
    expect lab.balances() == [500, 1_000, 1_000]
  })
}

test "a disabled leader who bid zeros is kept too, until the round is called off"
    with scenarios, test_tabs {
  play(() => {
    (lab, (_, di_id)) = (new_lab(), invited("di"))
    (id, etch) = (lab.open_round_of_two(), lab.ann.group_id)
    office = lab.director.open_tab("/groups/{etch}")
    office.click("Edit name or leader")
    expect office.count(css("dialog .alert")) == 0
    lab.ann.bid(id, [0, 0])
    lab.director.send(Server.people.set_disabled(lab.ann.user_id, true))
    wait(10s)
    expect lab.set_leader(etch, di_id) fails e and e.message == keeps_its_leader
    expect office.texts(css("dialog .alert")) == [keeps_its_leader]
    office.type("Name", "Dry etch")
    office.click("Save")
    expect office.texts(css("h1")) == ["Dry etch"] and office.is_visible("Led by ann")

    lab.director.send(Server.schedule.cancel(id, "Ann has left"))
    wait(10s)
    since = checkpoint()
    office.click("Edit name or leader")
    expect office.count(css("dialog .alert")) == 0
    office.type("Leader", "di@example.com (di)")
    office.click("Save")
    wait(10s)
    expect office.is_visible("Led by di") and since.outgoing_calls("MAIL").is_empty()
  })
}

test "one person can't bid for two groups in turn" with scenarios {
  play(() => {
    lab = new_lab()
    lab.ann.bid(lab.open_round_of_two(), [700, 0])
    expect lab.set_leader(lab.ann.group_id, none) fails e and e.message == keeps_its_leader
    expect lab.set_leader(lab.bo.group_id, lab.ann.user_id) fails e
      and e.message == "ann already leads Etch."
  })
}
