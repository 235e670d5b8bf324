// The limit on what carries over. `lab_with_result` leaves credits of 1,000, 650 and 900.
import json
import test_tabs { BrowserTab, css }
import server/scenarios { TestClient, kill, start, wait }
import ../share/credits { Credits, Losses }
import ../share/terms { Term }
import ./account { signed_in }
import ./groups { Details }
import ./lab {
  Lab, allowance_call, fall, give_credits, lab_with_result, new_lab, spring, start_round,
  take_credits,
}
import ./ledger { ListedAllowance }
import ./mailbox { mail_since }
import ./main { play, play_on }
import ./people { invited }
import ./schedule

// Returns the changes on each group's statement, with the oldest first.
fn statements(client: TestClient) -> List<List<Int>> {
  client.send(Server.groups.list()).map(group => {
    client.send(Server.ledger.statement(group.id)).reversed().map(line => line.change)
  })
}

const spring_statements: List<List<Int>> = [[1_000], [1_000, -350], [1_000, -100]]

test "what a group holds above the limit expires, just before it gets the whole allowance"
    with scenarios {
  cases: List<(Credits?, List<Int>, List<List<Int>>)> = [
    (700, [1_700, 1_650, 1_700], [[-300, 1_000], [1_000], [-200, 1_000]]),
    (none, [2_000, 1_650, 1_900], [[1_000], [1_000], [1_000]]),
    (0, [1_000, 1_000, 1_000], [[-1_000, 1_000], [-650, 1_000], [-900, 1_000]]),
    (900, [1_900, 1_650, 1_900], [[-100, 1_000], [1_000], [1_000]]),
    (1_000_000_000, [2_000, 1_650, 1_900], [[1_000], [1_000], [1_000]]),
  ]
  (limit, balances, gained) = cases[each(0..5)]
  play(() => {
    (lab, _) = lab_with_result()
    wait(1m)
    since = scenarios.checkpoint()
    lab.give_allowance(fall, 1_000, limit)
    expect lab.balances() == balances
    expect statements(lab.director) == [0, 1, 2].map(i => spring_statements[i] + gained[i])
    wait(1m)
    expect mail_since(since).is_empty()
  })
}

test "an expiry names its term and limit, and isn't a payment" with scenarios, test_tabs {
  play(() => {
    (lab, _) = lab_with_result()
    lab.give_allowance(fall, 1_000, 700)
    tab = lab.bo.client.open_tab("/groups/{lab.ann.group_id}")
    expect tab.texts(css("td.reason")) == [
      "Allowance for Fall 2027",
      "Expired above the carry-over limit of 700 for Fall 2027",
      "Allowance for Spring 2027",
    ]
    expect tab.texts(css("td.change")) == ["+1,000", "−300", "+1,000"]
    expect tab.texts(css("td.balance")) == ["1,700", "700", "1,000"]
    expect tab.texts(css(".stats dd")) == ["1,700", "0", "0"]
    tab.visit("/groups/{lab.bo.group_id}")
    expect tab.texts(css(".stats dd")) == ["1,650", "350", "1"]
    tab.visit("/groups/{lab.cy.group_id}")
    expect tab.texts(css(".stats dd")) == ["1,700", "100", "1"]
  })
}

test "nothing expires if an allowance is refused" with scenarios {
  play(() => {
    (lab, _) = lab_with_result()
    expect lab.ann.client.send(Server.ledger.give_allowance(fall, 1_000, 700)) fails e
      and e.kind is :forbidden
    for limit in [-1, 1_000_000_001] {
      body = json.fill(`{"term": ?, "amount": 1000, "carry_limit": ?}`, fall, limit)
      reply = lab.director.post("/_calls/ledger/give_allowance", body)
      expect reply.status() == 400 and reply.contains("carry_limit")
    }

    expect lab.give_allowance(fall, 0, 700) fails e and e.message == "Give at least 1 credit."
    expect lab.give_allowance(spring, 1_000, 0) fails e
      and e.message == "The allowance for Spring 2027 has already been given."
    expect statements(lab.director) == spring_statements
  })
}

test "a retired group loses nothing, even once it's brought back" with scenarios {
  play(() => {
    (lab, _) = lab_with_result()
    lab.director.send(Server.groups.set_retired(lab.cy.group_id, true))
    _ = lab.director.send(Server.groups.add(Details { name: "Packaging", leader_id: none }))
    lab.give_allowance(fall, 1_000, 500)
    expect lab.balances() == [1_500, 1_500, 900, 1_000]
    lab.director.send(Server.groups.set_retired(lab.cy.group_id, false))
    expect lab.balances() == [1_500, 1_500, 900, 1_000]
  })
}

test "the ceiling of a billion is judged after the expiry" with scenarios, test_tabs {
  play(() => {
    (lab, _) = lab_with_result()
    give_credits(lab.director, lab.ann, 999_999_000)
    untouched = statements(lab.director)
    expect lab.give_allowance(fall, 1_000, 999_999_001) fails e
      and e.message == "A group can't hold more than a billion credits."
    expect statements(lab.director) == untouched
    lab.give_allowance(fall, 1_000, 999_999_000)
    expect lab.balances() == [1_000_000_000, 1_650, 1_900]
    expect lab.ann.client.open_tab("/groups").has_text(css("hgroup p"), "most 999,999,000 credits")
  })
}

test "a limit applies once, and not to a later refund or allowance" with scenarios {
  play(() => {
    (lab, id) = lab_with_result()
    lab.give_allowance(fall, 1_000, 700)
    lab.strike(id)
    expect lab.standing(id).winner == 0 and lab.balances() == [1_400, 2_000, 1_800]
    lab.director.send(Server.ledger.give_allowance(fall + 1, 5))
    expect lab.balances() == [1_405, 2_005, 1_805]
  })
}

test "while a round is open, a limit is only accepted if it costs nobody anything" with scenarios {
  play(() => {
    (lab, _) = lab_with_result()
    id = start_round(lab.director, term: fall)
    lab.ann.bid(id, [1_000, 0, 0])

    // The first would leave Etch with less than its bid, and the second wouldn't.
    for (amount, limit) in [(Credits(100), Credits(0)), (1_000, 999)] {
      expect lab.give_allowance(fall, amount, limit) fails e
        and e.message.starts_with("Credits can't expire while a round is open.")
    }

    expect statements(lab.director) == spring_statements
    lab.give_allowance(fall, 1_000, 1_000)
    expect lab.balances() == [2_000, 1_650, 1_900]
    lab.director.send(Server.schedule.cancel(id, "Later"))
    lab.give_allowance(fall + 1, 100, 0)
    expect lab.balances() == [100, 100, 100]
  })
}

const limit_field = "Most that each group carries over"

fn open_form(director: TestClient) -> BrowserTab {
  tab = director.open_tab("/groups")
  tab.click("Give an allowance")
  tab
}

fn losses_in(tab: BrowserTab) -> Text { tab.texts(css("dialog td")).join(" ") }

test "the form shows who would lose what, and the groups' screen then gives the limit"
    with scenarios, test_tabs {
  play(() => {
    (lab, _) = lab_with_result()
    office = open_form(lab.director)
    expect office.value(limit_field) == "" and losses_in(office) == ""
    office.type(limit_field, "1,000")
    expect office.is_visible("No group would lose any credits.") and losses_in(office) == ""
    office.type(limit_field, "0")
    expect losses_in(office) == "Etch 1,000 Optics 650 Memory 900"
    office.type(limit_field, "700")
    expect losses_in(office) == "Etch 300 Memory 200"
    office.click("Give to every group")
    expect office.texts(css("td.credits")) == ["1,700", "1,650", "1,700"]

    kill()
    start([])
    bench = lab.ann.client.open_tab("/groups")
    expect bench.texts(css("hgroup p")) == [
      "The latest allowance was 1,000 each, for Fall 2027. Each group carried over at most 700 credits.",
    ]

    // The next form doesn't inherit the limit.
    office.click("Give an allowance")
    expect office.value(limit_field) == ""
    office.click("Give to every group")
    expect lab.balances() == [2_700, 2_650, 2_700]
    expect office.texts(css("hgroup p")) == [
      "The latest allowance was 1,000 each, for Spring 2028. Credits that aren't spent carry over.",
    ]
  })
}

test "a limit of 0 isn't taken for a blank one, nor is one that can't be read"
    with scenarios, test_tabs {
  play(() => {
    (lab, _) = lab_with_result()
    office = open_form(lab.director)
    for typed in ["-1", "1,000,000,001", "700.5", "lots"] {
      office.type(limit_field, typed)
      for _ in 0..2 { office.click("Give to every group") }
      expect office.count(css("dialog .field-error")) == 1 and losses_in(office) == ""
      expect statements(lab.director) == spring_statements
    }

    office.type(limit_field, "0")
    office.click("Give to every group")
    expect lab.balances() == [1_000, 1_000, 1_000]
    expect office.has_text(css("hgroup p"), "Each group carried over at most 0 credits.")
  })
}

test "an open form follows the groups' credits, and says when an expiry has to wait"
    with scenarios, test_tabs {
  play(() => {
    (lab, _) = lab_with_result()
    office = open_form(lab.director)
    office.type(limit_field, "700")
    lab.director.send(Server.groups.set_retired(lab.cy.group_id, true))
    give_credits(lab.director, lab.bo, 51)
    wait(5s)
    expect losses_in(office) == "Etch 300 Optics 1" and office.count(css("dialog .alert")) == 0

    _ = start_round(lab.director, term: fall)
    wait(5s)
    expect office.has_text(css("dialog .alert"), "Credits can't expire while a round is open.")
    office.type(limit_field, "1000")
    expect office.count(css("dialog .alert")) == 0
    office.type(limit_field, "")
    office.click("Give to every group")
    expect lab.balances() == [2_000, 1_701, 900]
  })
}

// The director confirms on a form that hasn't heard of `change`, since their connection is down.
fn confirm_unaware(lab: Lab, limit: Str, change: fn()) -> BrowserTab {
  office = open_form(lab.director)
  office.type(limit_field, limit)
  shown = losses_in(office)
  office.set_network(:offline)
  change()
  wait(2s)
  expect losses_in(office) == shown
  office.click("Give to every group")
  office.set_network(:ok)
  wait(20s)
  office
}

const losses_changed =
  "Nothing was given, because what the groups would lose has changed. Check it, and confirm again."

test "an allowance is refused if it would expire credits that the form didn't show"
    with scenarios, test_tabs {
  play(() => {
    (lab, (deputy, _)) = (new_lab(), invited("di", :director))
    office = confirm_unaware(lab, "1000", () => { give_credits(deputy, lab.ann, 5_000) })

    expect lab.balances() == [6_000, 1_000, 1_000]
    expect statements(lab.director) == [[1_000, 5_000], [1_000], [1_000]]
    expect office.is_visible(losses_changed) and losses_in(office) == "Etch 5,000"
    office.click("Give to every group")
    expect lab.balances() == [2_000, 2_000, 2_000]
  })
}

test "a loss that has shrunk refuses an allowance too" with scenarios, test_tabs {
  play(() => {
    lab = new_lab()
    office = confirm_unaware(lab, "700", () => { take_credits(lab.director, lab.bo, 100) })

    expect lab.balances() == [1_000, 900, 1_000] and office.is_visible(losses_changed)
    expect losses_in(office) == "Etch 300 Optics 200 Memory 300"
  })
}

test "a change that alters no loss doesn't hold up an allowance" with scenarios, test_tabs {
  play(() => {
    lab = new_lab()
    _ = confirm_unaware(lab, "1000", () => {
      take_credits(lab.director, lab.bo, 200)
      lab.rename(lab.cy.group_id, "Storage")
    })

    expect lab.balances() == [2_000, 1_800, 2_000]
  })
}

test "a change of credits doesn't hold up an allowance that has no limit"
    with scenarios, test_tabs {
  play(() => {
    lab = new_lab()
    _ = confirm_unaware(lab, "", () => { give_credits(lab.director, lab.ann, 5_000) })

    expect lab.balances() == [7_000, 2_000, 2_000]
  })
}

test "losses that the form has caught up with are confirmed at the first press"
    with scenarios, test_tabs {
  play(() => {
    lab = new_lab()
    office = open_form(lab.director)
    office.type(limit_field, "700")
    give_credits(lab.director, lab.ann, 5_000)
    lab.director.send(Server.groups.set_retired(lab.cy.group_id, true))
    wait(5s)
    expect losses_in(office) == "Etch 5,300 Optics 300"
    office.click("Give to every group")
    expect lab.balances() == [1_700, 1_700, 1_000]
  })
}

test "an allowance with several faults is refused for the first of them" with scenarios {
  play(() => {
    lab = new_lab()
    _ = start_round(lab.director)
    shown: Losses = Map.of([copy lab.ann, copy lab.bo, copy lab.cy], it => (copy it.group_id, 300))
    give_credits(lab.director, lab.ann, 100)
    attempts: List<(Term, Credits, Text)> = [
      (spring, 0, "Give at least 1 credit."),
      (spring, 1_000, "The allowance for Spring 2027 has already been given."),
      (fall, 1_000, losses_changed),
    ]

    for (term, amount, why) in attempts {
      expect lab.director.send(Server.ledger.give_allowance(term, amount, 700, shown)) fails e
        and e.message == why
    }

    expect lab.give_allowance(fall, 1_000, 700) fails e and e.message == must_wait
    expect lab.balances() == [1_100, 1_000, 1_000]
  })
}

const must_wait =
  "Credits can't expire while a round is open. Wait until it ends, or raise or clear the limit."

test "if two groups each stop an allowance, the refusal is for the one that was added first"
    with scenarios {
  is_etch_over = each(true, false)
  play(() => {
    lab = new_lab()
    give_credits(lab.director, if is_etch_over { lab.ann } else { lab.bo }, 1)
    _ = start_round(lab.director)
    expect lab.give_allowance(fall, 1_000_000_000, 1_000) fails e
      and e.message
        == if is_etch_over { must_wait } else { "A group can't hold more than a billion credits." }
  })
}

// What the last release without carry-over limits saved, after `lab_with_result`.
const journal_before_limits: [u8] = embed "before_limits.journal"

test "an allowance from an earlier release has no limit, and its statements are as they were"
    with scenarios {
  play_on([("data/state.0", journal_before_limits)], () => {
    // Every scene numbers its calls alike, so until the server forgets that one's, these are
    // repeats.
    wait(48h)
    director = signed_in("director")
    expect director.send(Server.ledger.allowances())
      == [ListedAllowance { term: spring, amount: 1_000, carry_limit: none }]
    expect statements(director) == spring_statements
    director.send(allowance_call(director, fall, 1_000, 700))
    expect director.send(Server.groups.list()).map(group => group.credits) == [1_700, 1_650, 1_700]
  })
}
