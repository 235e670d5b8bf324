// Whether people can read and reach what the screens show.
import calls { Edit, Seen }
import test_tabs { BrowserTab, css }
import server/scenarios
import ../share/credits { Amounts, max_credits }
import ../share/decisions { Explanation }
import ../share/plans { Candidate, Description, InstrumentName, Plan, max_candidates }
import ./account { UserName, signed_in }
import ./bids
import ./closing
import ./drafts
import ./groups { Details, GroupName }
import ./lab {
  allowance_call, fall, give_credits, lab_with_result, march, new_lab, new_leader, six_pm, spring,
  start_round,
}
import ./main { play }
import ./rounds
import ./schedule
import ./steps
import ./ledger

test "a link in a description doesn't push the bid off a phone's screen" with scenarios, test_tabs {
  play(() => {
    lab = new_lab()
    link =
      "https://example.com/products/deposition/flexal_ii_with_remote_plasma_source_and_loadlock"
    plan = Plan {
      term: spring,
      candidates: [
        Candidate { id: 1, name: "ALD", description: link },
        Candidate { id: 2, name: "SEM" },
      ],
    }

    id = lab.director.send(Server.drafts.add(plan))
    lab.director.send(Server.schedule.open(id, Seen.of(plan), march(8), six_pm))
    tab = lab.ann.client.open_tab("/")
    tab.resize(390, 800)
    field = tab.bounding_box("Bid for ALD")
    expect field.x + field.width <= 390.0
  })
}

test "the notice of waiting groups has room above the heading under it" with scenarios, test_tabs {
  play(() => {
    lab = new_lab()
    _ = start_round(lab.director)
    tab = lab.director.open_tab("/")
    for width in [390, 1280] {
      tab.resize(width, 800)
      notice = tab.bounding_box(css(".alert"))
      heading = tab.bounding_box(css("h2", text: "Candidates"))
      expect heading.y - (notice.y + notice.height) >= 24.0
    }
  })
}

test "on a phone, an earlier result's label stays in view as it's read" with scenarios, test_tabs {
  play(() => {
    (lab, id) = lab_with_result()
    lab.strike(id)
    tab = lab.ann.client.open_tab("/")
    tab.resize(390, 800)
    tab.click(css("summary"))
    tab.hover(css(".earlier .bidder a", text: "Memory"))
    (label, bar) = (tab.bounding_box(css("summary")), tab.bounding_box(css(".shell > header")))
    expect tab.bounding_box(css(".earlier .totals")).y < 0.0
    expect bar.y + bar.height - 1.0 <= label.y < 100.0
  })
}

test "no refund or new charge is cut off in a director's form" with scenarios, test_tabs {
  play(() => {
    tab = lab_with_result().0.director.open_tab("/")
    tab.click("Strike the winner")
    for width in [360, 1280] {
      tab.resize(width, 800)
      expect not tab.overflows_horizontally(css("dialog[open] :has(> table)"))
    }
  })
}

test "a bid of five digits can be read when its round is replayed" with scenarios, test_tabs {
  play(() => {
    lab = new_lab()
    lab.director.send(Server.ledger.give_allowance(fall, 50_000))
    id = start_round(lab.director)
    lab.ann.bid(id, [25_000, 0, 0])
    for other in [copy lab.bo, copy lab.cy] { other.bid(id, [0, 0, 0]) }
    lab.close(id)
    tab = lab.ann.client.open_tab("/rounds/{id}/what-if")
    expect tab.value("Etch on A") == "25000" and not tab.overflows_horizontally("Etch on A")
  })
}

test "a practice field widens as it's typed in, and keeps the focus" with scenarios, test_tabs {
  play(() => {
    tab = signed_in("director").open_tab("/practice")
    tab.type("Etch on A", "1")
    for _ in 0..6 { tab.press("0") }
    expect tab.value("Etch on A") == "1000000" and not tab.overflows_horizontally("Etch on A")
  })
}

test "no screen spills over its edge or cuts off a bid, with the largest entries that are allowed"
    with scenarios, test_tabs {
  set_time_limit(3m)
  width = each(390, 1280)
  play(() => visit_every_screen(width, tab => {
    expect not tab.overflows_horizontally(css("html, dialog[open], input[inputmode=numeric]"))
  }))
}

// The two charts are left out, since their tooltips only repeat a name or a bid from the same
// screen.
test "a keyboard can reach every tooltip" with scenarios, test_tabs {
  set_time_limit(3m)
  play(() => visit_every_screen(1280, tab => {
    expect tab.texts(css("[data-tip]:not(a, button, .totals *, .rerun-chart *)")) == []
  }))
}

// Stet leaves a link's address out if a part of its path is empty.
test "every link has an address" with scenarios, test_tabs {
  set_time_limit(3m)
  play(() => visit_every_screen(1280, tab => { expect tab.texts(css("a:not([href])")) == [] }))
}

// Fills the lab with the longest words and largest numbers, and has `look` at each screen in turn.
fn visit_every_screen(width: Int, look: fn(BrowserTab)) {
  (director, plan) = (signed_in("director"), largest_plan())
  ann = new_leader("ann", GroupName(long_word(40, 1)))
  bo = new_leader("bo", GroupName(long_word(40, 2)))
  _ = ann.client.send(Server.account.rename(Edit.of("ann", UserName(long_word(100)))))
  give_credits(director, ann, max_credits, why: Explanation(long_word(200)))
  (office, bench) = (director.open_tab("/"), ann.client.open_tab("/"))
  office.resize(width, 800)
  bench.resize(width, 800)

  id = director.send(Server.drafts.add(plan))
  for address in ["/", "/rounds/{id}/edit", "/people", "/groups", "/practice"] {
    visit(office, address, look)
  }

  office.visit("/groups")
  office.click("Give an allowance")
  office.type("Most that each group carries over", "0")
  look(office)
  expect not office.overflows_horizontally(css("dialog[open] :has(> table)"))
  office.click("Cancel")

  visit(office, "/groups/{ann.group_id}", look, dialogs: ["Edit name or leader", "Adjust credits"])
  visit(office, "/rounds/{id}", look, dialogs: ["Open the bidding"])

  give_credits(director, bo, max_credits)
  director.send(Server.schedule.open(id, Seen.of(plan), march(8), six_pm))
  led = director.send(Server.groups.one(ann.group_id)).details
  unled = Details { ..led, leader_id: none }
  _ = director.send(Server.groups.update(ann.group_id, Edit.of(led, unled)))
  _ = director.send(Server.groups.update(ann.group_id, Edit.of(unled, led)))
  visit(office, "/", look)
  for favorite, leader in [copy ann, copy bo] {
    var amounts: Amounts = bids.zeros(plan)
    amounts[favorite] = max_credits
    _ = leader.client.send(
      Server.bids.place(id, leader.group_id, Edit.of(bids.zeros(plan), amounts))
    )
  }

  visit(bench, "/", look)
  visit(office, "/", look, dialogs: ["Close now"])
  visit(office, "/groups/{ann.group_id}", look, dialogs: ["Edit name or leader"])
  :open(period) = director.send(Server.rounds.one(id)).round.stage else panic("it's open")
  director.send(Server.closing.close_early(id, Seen.of(period)))
  for address in ["/", "/rounds", "/rounds/{id}/what-if", "/groups/{ann.group_id}", "/account"] {
    visit(bench, address, look)
  }

  visit(office, "/", look, dialogs: [
    "Record the purchase",
    "Strike the winner",
    "Set the round aside",
  ])
  director.send(Server.steps.strike(id, 0, Explanation(long_word(200))))
  director.send(Server.steps.record_purchase(id, 1, 10_000_000_000_000))
  for address in ["/rounds", "/groups/{ann.group_id}", "/"] { visit(bench, address, look) }
  bench.click(css("summary"))
  look(bench)

  director.send(allowance_call(director, fall, 1, max_credits - 1))
  for address in ["/groups", "/groups/{ann.group_id}", "/groups/{bo.group_id}"] {
    visit(bench, address, look)
  }

  canceled = start_round(director, term: fall)
  director.send(Server.schedule.cancel(canceled, Explanation(long_word(200))))
  visit(bench, "/", look)
}

fn visit(tab: BrowserTab, address: Str, look: fn(BrowserTab), dialogs: List<Text> = []) {
  tab.visit(address)
  look(tab)
  for opener in dialogs {
    tab.click(opener)
    look(tab)
    tab.press("escape")
  }
}

// It has nowhere to wrap, like a link or Korean without spaces. `last` is a digit to tell it by.
fn long_word(size: Int, last: Int = 0) -> Text { "{"m".repeat(size - 1)}{last}" }

fn largest_plan() -> Plan {
  Plan {
    term: spring,
    candidates: List.filled_by(max_candidates, i => Candidate {
      id: i,
      name: InstrumentName(long_word(80, i)),
      description: Description(long_word(500)),
      price: 10_000_000_000_000,
    }),
  }
}
