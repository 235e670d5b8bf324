// Changing a group's leader while a round is open.
import calls { Edit }
import test_tabs { BrowserTab, css }
import server/scenarios { checkpoint, kill, set_peer, start, wait }
import ./account { UserName }
import ./closing { waiting_for }
import ./groups { Details }
import ./lab { Lab, Leader, fall, march, new_lab, six_pm, start_round }
import ./mailbox { mail_since }
import ./main { play }
import ./people { invited }
import ./rounds
import ./schedule

const keeps_its_leader = "Etch has bid, so it keeps its leader until the round ends."

// Returns the cells of each change on the screen: the group, both leaders, the director and the
// time.
fn record_on(tab: BrowserTab) -> List<Text> {
  tab.texts(css(".leader-changes tbody td")).chunks(5).map(cells => cells.join(" | "))
}

fn record_of(lab: Lab, round_id: Str) -> List<Text> {
  record_on(lab.bo.client.open_tab("/rounds/{round_id}"))
}

test "a group that has bid keeps its leader, and so its bid" with scenarios, test_tabs {
  play(() => {
    (lab, (_, di_id)) = (new_lab(), invited("di"))
    (id, etch) = (start_round(lab.director, candidates: 2), lab.ann.group_id)
    lab.ann.bid(id, [700, 0])
    lab.bo.bid(id, [0, 400])
    lab.cy.bid(id, [0, 100])
    wait(10s)
    since = checkpoint()
    expect lab.set_leader(etch, di_id) fails e and e.message == keeps_its_leader
    expect lab.set_leader(etch, none) fails e and e.message == keeps_its_leader
    expect lab.director.send(Server.people.set_role(lab.ann.user_id, :director)) fails e
      and e.message == "ann has bid, so can't be made a director until the round ends."
    wait(10s)
    expect mail_since(since).is_empty() and record_of(lab, id) == []

    lab.close(id)
    expect lab.director.send(Server.rounds.one(id)).round.stage is :decided(decision)
      and decision.winner == 0
      and decision.lines.map(line => line.amounts) == [[700, 0], [0, 400], [0, 100]]
      and decision.lines.map(line => line.charge) == [500, 0, 0]
    expect lab.balances() == [500, 1_000, 1_000]
  })
}

test "a disabled leader who bid zeros is kept too, until the round is called off"
    with scenarios, test_tabs {
  play(() => {
    (lab, (_, di_id)) = (new_lab(), invited("di"))
    (id, etch) = (start_round(lab.director, candidates: 2), lab.ann.group_id)
    office = lab.director.open_tab("/groups/{etch}")
    office.click("Edit name or leader")
    expect office.count(css("dialog .alert")) == 0
    lab.ann.bid(id, [0, 0])
    _ = lab.director.send(Server.people.set_disabled(lab.ann.user_id, true))
    wait(10s)
    expect lab.set_leader(etch, di_id) fails e and e.message == keeps_its_leader
    expect office.texts(css("dialog .alert")) == [keeps_its_leader]
    office.type("Name", "Dry etch")
    office.click("Save")
    expect office.texts(css("h1")) == ["Dry etch"] and office.is_visible("Led by ann")

    lab.director.send(Server.schedule.cancel(id, "Ann has left"))
    wait(10s)
    since = checkpoint()
    office.click("Edit name or leader")
    expect office.count(css("dialog .alert")) == 0
    office.type("Leader", "di@example.com (di)")
    office.click("Save")
    wait(10s)
    expect office.is_visible("Led by di") and mail_since(since).is_empty()
    expect record_of(lab, id) == []
  })
}

test "one person can't bid for two groups in turn" with scenarios {
  play(() => {
    lab = new_lab()
    lab.ann.bid(start_round(lab.director, candidates: 2), [700, 0])
    expect lab.set_leader(lab.ann.group_id, none) fails e and e.message == keeps_its_leader
    expect lab.set_leader(lab.bo.group_id, lab.ann.user_id) fails e
      and e.message == "ann already leads Etch."
  })
}

test "a stand-in who takes the leader's name is on the round's record for good"
    with scenarios, test_tabs {
  play(() => {
    (lab, (client, user_id)) = (new_lab(), invited("di"))
    (id, etch) = (start_round(lab.director, candidates: 2), lab.ann.group_id)
    di = Leader { client, user_id, group_id: etch }
    _ = di.client.send(Server.account.rename(Edit.of("di", "ann")))
    bench = lab.bo.client.open_tab("/")
    expect bench.count(css(".leader-changes")) == 0
    wait(10s)
    since = checkpoint()
    lab.set_leader(etch, di.user_id)
    wait(10s)
    expect mail_since(since).map(mail => "{mail.to}: {mail.lines[0]}").sorted() == [
      "ann: On Mon, Mar 1, 2027, 18:00 KST, Director replaced you with ann as the leader of Etch.",
      "di: On Mon, Mar 1, 2027, 18:00 KST, Director made you the leader of Etch, in place of ann.",
    ]
    expect mail_since(since, to: "di")[0].lines[1..] == [
      "",
      "Bidding is open until Mon, Mar 8, 2027, 18:00 KST.",
      "",
      "https://app.example/rounds/{id}",
    ]
    change = "Etch | ann | ann (a different person) | Director | Mon, Mar 1, 2027, 18:00 KST"
    expect record_on(bench) == [change]

    expect lab.ann.bid(id, [700, 0]) fails e
      and e.message == "Only the leader of Etch can bid for it."
    di.bid(id, [0, 0])
    expect lab.set_leader(etch, lab.ann.user_id) fails e and e.message == keeps_its_leader
    lab.bo.bid(id, [0, 400])
    lab.cy.bid(id, [0, 100])
    lab.close(id)
    _ = di.client.send(Server.account.rename(Edit.of("ann", "Dana")))
    _ = lab.director.send(Server.account.rename(Edit.of("Director", "Han")))
    lab.rename(etch, "Dry etch")
    kill()
    start([])
    result = lab.bo.client.open_tab("/rounds/{id}")
    expect result.texts(css(".winner-card h2")) == ["SEM"] and record_on(result) == [change]
    expect lab.balances() == [1_000, 1_000, 1_000]
  })
}

test "a leader's removal is shown with the result" with scenarios, test_tabs {
  play(() => {
    lab = new_lab()
    id = start_round(lab.director, candidates: 2)
    lab.bo.bid(id, [0, 400])
    wait(2h)
    since = checkpoint()
    lab.set_leader(lab.cy.group_id, none)
    wait(10s)
    expect mail_since(since).map(mail => "{mail.to}: {mail.lines[0]}")
      == ["cy: On Mon, Mar 1, 2027, 20:00 KST, Director removed you as the leader of Memory."]
    expect lab.close(id) fails e and e.message == waiting_for("Etch and Memory")

    wait(7 * 24h)
    result = lab.bo.client.open_tab("/")
    expect result.texts(css(".winner-card h2")) == ["SEM"]
    expect record_on(result) == ["Memory | cy | Nobody | Director | Mon, Mar 1, 2027, 20:00 KST"]
    expect lab.balances() == [1_000, 1_000, 1_000]
  })
}

test "a group that's added with a leader is recorded, even if nothing is chosen"
    with scenarios, test_tabs {
  play(() => {
    (lab, (client, user_id)) = (new_lab(), invited("di"))
    id = start_round(lab.director, candidates: 2)
    for leader in [copy lab.ann, copy lab.bo, copy lab.cy] { leader.bid(id, [0, 0]) }
    wait(10s)
    since = checkpoint()
    group_id =
      lab.director.send(Server.groups.add(Details { name: "Packaging", leader_id: user_id }))
    wait(10s)
    expect mail_since(since).map(mail => "{mail.to}: {mail.lines[0]}")
      == ["di: On Mon, Mar 1, 2027, 18:00 KST, Director made you the leader of Packaging."]
    expect lab.close(id) fails e and e.message == waiting_for("Packaging")

    Leader { client, user_id, group_id }.bid(id, [0, 0])
    lab.close(id)
    result = lab.bo.client.open_tab("/")
    expect result.is_visible("No bids")
    expect record_on(result) == ["Packaging | Nobody | di | Director | Mon, Mar 1, 2027, 18:00 KST"]
  })
}

test "a canceled round keeps its own changes, in order, and no others" with scenarios, test_tabs {
  play(() => {
    (lab, (deputy, _)) = (new_lab(), invited("eve", :director))
    (id, etch) = (start_round(lab.director), lab.ann.group_id)
    lab.set_leader(etch, none)
    _ = lab.director.send(Server.groups.add(Details { name: "Packaging", leader_id: none }))
    wait(1h)
    renamed = Details { name: "Dry etch", leader_id: lab.ann.user_id }
    _ = deputy.send(Server.groups.update(etch, Edit.of(lab.details_of(etch), renamed)))
    lab.director.send(Server.schedule.cancel(id, "No budget"))
    lab.set_leader(etch, none)
    expect record_of(lab, start_round(lab.director, term: fall)) == []
    expect record_of(lab, id) == [
      "Etch | ann | Nobody | Director | Mon, Mar 1, 2027, 18:00 KST",
      "Dry etch | Nobody | ann | eve | Mon, Mar 1, 2027, 19:00 KST",
    ]
  })
}

test "held-up mail about a change lasts a restart, and gives the deadline as it is by then"
    with scenarios {
  is_canceled = each(false, true)
  play(() => {
    (lab, (_, di_id)) = (new_lab(), invited("di"))
    id = start_round(lab.director)
    wait(10s)
    set_peer("smtp", :down)
    _ = lab.director.send(Server.people.set_disabled(lab.ann.user_id, true))
    lab.set_leader(lab.ann.group_id, di_id)
    lab.director.send(Server.schedule.extend(id, march(9), six_pm))
    if is_canceled { lab.director.send(Server.schedule.cancel(id, "No budget")) }
    kill()
    start([])
    since = checkpoint()
    set_peer("smtp", :ok)
    wait(20m)
    expect mail_since(since, to: "ann").is_empty()
    told = mail_since(since, to: "di")
      .filter(mail => mail.subject == "Spring 2027: you were made a group's leader")
    expect told.size == 1
    expect told[0].lines.filter(line => line.starts_with("Bidding"))
      == if is_canceled { [] } else { ["Bidding is open until Tue, Mar 9, 2027, 18:00 KST."] }
  })
}

test "no name that a stand-in takes keeps the old leader from being told" with scenarios {
  alias: UserName = each("김민수", "x\r\n.\r\nBcc: eve@example.com", "x\u{0}\ry")
  play(() => {
    (lab, (di, di_id)) = (new_lab(), invited("di"))
    _ = di.send(Server.account.rename(Edit.of("di", alias)))
    _ = start_round(lab.director)
    wait(10s)
    since = checkpoint()
    lab.set_leader(lab.ann.group_id, di_id)
    wait(10s)
    expect mail_since(since, to: "ann").map(mail => mail.subject)
      == ["Spring 2027: your group's leader was changed"]
    expect mail_since(since).size == 2
  })
}
