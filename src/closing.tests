import test_tabs { css }
import server/scenarios { kill, power_loss, start, wait }
import ./groups
import ./lab { fall, march, new_lab, new_leader, six_pm, start_round }
import ./main { play }
import ./rounds
import ./schedule

pub fn waiting_for(names: Str) -> Text {
  "This round can't close early until every group has bid. It's waiting for {names}."
}

test "a round closes by itself at its deadline, and charges those who tipped it" with scenarios {
  play(() => {
    lab = new_lab()
    id = lab.hold_bidding()
    wait(7 * 24h - 1m)
    expect lab.balances() == [1_000, 1_000, 1_000]
    wait(2m)
    decision = lab.decision_of(id)
    expect decision.winner == 1 and not decision.was_early
    expect decision.lines.map(line => line.charge) == [0, 350, 100]
    expect lab.balances() == [1_000, 650, 900]
    expect lab.ann.bid(id, [900, 0, 0]) fails e and e.message == "This round has closed."
    expect scenarios.stored_rows("bids").is_empty()
  })
}

test "a round can't close early while a group is waiting, and the director's screen says so"
    with scenarios, test_tabs {
  play(() => {
    lab = new_lab()
    lab.director.send(Server.groups.set_retired(new_leader("di", "Wet").group_id, true))
    id = start_round(lab.director)
    (office, bench) = (lab.director.open_tab("/"), lab.cy.client.open_tab("/"))
    waits: List<Text> = ["Etch, Optics and Memory", "Optics and Memory", "Memory"]
    for i, leader in [copy lab.ann, copy lab.bo, copy lab.cy] {
      expect lab.close(id) fails e and e.message == waiting_for(waits[i])
      expect office.texts(css(".alert")) == [waiting_for(waits[i])]
        and office.is_disabled("Close now")
      expect bench.count(css(".alert")) == 0
      leader.bid(id, [0, if i == 0 { 5 } else { 0 }, 0])
      wait(5s)
    }

    expect office.count(css(".alert")) == 0
    office.click("Close now")
    office.click("Close and decide")
    wait(5s)
    expect lab.decision_of(id).was_early and bench.texts(css(".winner-card h2")) == ["SEM"]
  })
}

test "a group that comes back while the director is confirming a close is waited for"
    with scenarios, test_tabs {
  play(() => {
    (lab, wet) = (new_lab(), new_leader("di", "Wet").group_id)
    lab.director.send(Server.groups.set_retired(wet, true))
    id = lab.hold_bidding()
    office = lab.director.open_tab("/")
    office.click("Close now")
    lab.director.send(Server.groups.set_retired(wet, false))
    office.click("Close and decide")
    wait(5s)
    expect lab.director.send(Server.rounds.one(id)).round.stage is :open(_)
    expect office.has_text(css("main"), waiting_for("Wet"))
  })
}

test "an extended round stays open until its new deadline" with scenarios {
  play(() => {
    lab = new_lab()
    id = lab.hold_bidding()
    seen = lab.period_of(id)
    lab.director.send(Server.schedule.extend(id, march(9), six_pm))
    expect lab.director.send(Server.closing.close_early(id, Seen.of(seen))) fails e
      and e.message.contains("changed since you saw it")
    wait(7 * 24h + 1h)
    lab.ann.bid(id, [900, 0, 0])
    wait(24h)
    expect lab.decision_of(id).winner == 0
  })
}

test "a deadline that passes while the server is down still closes the round" with scenarios {
  play(() => {
    lab = new_lab()
    id = lab.hold_bidding()
    kill()
    wait(8 * 24h)
    start([])
    expect lab.ann.bid(id, [900, 0, 0]) fails e and e.message == "This round has closed."
    expect lab.director.send(Server.schedule.cancel(id, "Too late")) fails _
    wait(1m)
    expect "{lab.decision_of(id).at}".starts_with("2027-03-08T09:00:00")
    expect lab.balances() == [1_000, 650, 900]
  })
}

test "nobody is charged twice, whatever is sent again" with scenarios {
  play(() => {
    lab = new_lab()
    id = lab.hold_bidding()
    closing_it = Server.closing.close_early(id, Seen.of(lab.period_of(id)))
    expect lab.bo.client.send(closing_it) fails e and e.kind is :forbidden
    same_call = lab.director.with_header("idempotency-key", "k1")
    same_call.send(closing_it)
    power_loss()
    start([])
    same_call.send(closing_it)
    expect lab.director.send(closing_it) fails e and e.message == "This round has closed."
    wait(8 * 24h)
    expect lab.decision_of(id).was_early and lab.balances() == [1_000, 650, 900]
  })
}

test "a term has one instrument, and the next is bid for with what's left" with scenarios {
  play(() => {
    lab = new_lab()
    lab.close(lab.hold_bidding())
    expect start_round(lab.director) fails e
      and e.message == "The lab has already chosen its instrument for Spring 2027."
    id = start_round(lab.director, term: fall)
    expect lab.bo.bid(id, [651, 0, 0]) fails e and e.message.contains("which are 650.")
    lab.bo.bid(id, [650, 0, 0])
    lab.ann.bid(id, [0, 650, 0])
    lab.cy.bid(id, [0, 0, 0])
    lab.close(id)
    expect lab.balances() == [1_000, 0, 900]
  })
}

test "if nobody bids anything, nothing is chosen and the term can try again"
    with scenarios, test_tabs {
  play(() => {
    lab = new_lab()
    id = start_round(lab.director)
    lab.ann.bid(id, [0, 0, 0])
    wait(7 * 24h + 1m)
    expect lab.ann.client.open_tab("/").is_visible("No bids")
    _ = start_round(lab.director, last_day: march(15))
  })
}
