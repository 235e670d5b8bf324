import test_tabs { css }
import server/scenarios { wait }
import ../share/plans { Candidate }
import ./account { signed_in }
import ./lab { plan_for, spring }
import ./main { play }
import ./people { invited }
import ./rounds

test "a director prepares a draft, edits it and deletes it" with scenarios, test_tabs {
  play(() => {
    office = signed_in("director").open_tab("/rounds")
    office.click("Prepare a round")
    office.type("Instrument A", "ALD")
    office.type("Price of A, in won", "420000000")
    office.type("Instrument B", "ald")
    office.click("Add a candidate")
    office.type("Instrument C", "Prober")
    office.click("Save the draft")
    expect office.is_visible("Give each candidate a different name.")
    office.type("Instrument B", "SEM")
    office.click("Save the draft")

    bench = invited("ann").0.open_tab("/rounds")
    bench.click("Spring 2027")
    expect bench.texts(css(".candidates h3")) == ["ALD", "SEM", "Prober"]
    expect bench.is_visible("₩420,000,000") and not bench.is_visible("Edit")

    office.click("Edit")
    office.click("Remove A")
    office.press_in("Move Candidate A", "space")
    office.press("down")
    office.press("space")
    office.click("Save the draft")
    expect office.texts(css(".candidates h3")) == ["Prober", "SEM"]
    office.click("Delete")
    office.click("Delete it")
    expect office.is_visible("There are no rounds yet.")
  })
}

test "candidates that aren't saved yet come back after a reload or a look at another screen"
    with scenarios, test_tabs {
  set_time_limit(2m)
  (is_new, is_reloaded) = (each(true, false), each(true, false))
  play(() => {
    director = signed_in("director")
    id = director.send(Server.drafts.add(plan_for(spring)))
    office = director.open_tab(if is_new { "/new-round" } else { "/rounds/{id}/edit" })
    if not is_new { office.click("Remove A") }
    office.click("Add a candidate")
    office.type("Instrument A", "XRD")
    office.type("Instrument B", "AFM")
    office.type("Instrument C", "TEM")
    office.type("What C would let the lab do", "See single atoms.")
    wait(3s)
    if is_reloaded {
      office.reload()
    } else {
      office.click("Groups")
      office.back()
    }

    wait(3s)
    office.click("Save the draft")
    expect office.texts(css(".candidates h3")) == ["XRD", "AFM", "TEM"]
    expect office.is_visible("See single atoms.")
  })
}

test "a form starts afresh once it has been saved or canceled" with scenarios, test_tabs {
  button = each("Save the draft", "Cancel")
  play(() => {
    office = signed_in("director").open_tab("/new-round")
    office.type("Instrument A", "XRD")
    office.type("Instrument B", "AFM")
    wait(3s)
    office.click(button)
    office.click("Rounds")
    office.click("Prepare a round")
    wait(3s)
    expect office.value("Instrument A") == "" and not office.screen().contains("XRD")
  })
}

test "what was typed can still be read if the draft is deleted meanwhile"
    with scenarios, test_tabs {
  play(() => {
    director = signed_in("director")
    id = director.send(Server.drafts.add(plan_for(spring)))
    office = director.open_tab("/rounds/{id}/edit")
    office.type("What A would let the lab do", "Grow thin films.")
    wait(3s)
    director.send(Server.drafts.delete(id, Seen.of(plan_for(spring))))
    wait(5s)
    expect office.screen().contains("There's no such round.")
    expect office.screen().contains("Grow thin films.")
  })
}

test "a stale screen can't overwrite or delete a draft, and nor can a member" with scenarios {
  play(() => {
    (director, (ann, _), first) = (signed_in("director"), invited("ann"), plan_for(spring))
    second = Plan {
      ..first,
      candidates: [Candidate { id: 7, name: "XRD" }, Candidate { id: 8, name: "AFM" }],
    }

    id = director.send(Server.drafts.add(first))
    expect ann.send(Server.drafts.add(first)) fails e and e.kind is :forbidden
    expect ann.send(Server.drafts.update(id, Edit.of(first, second))) fails e
      and e.kind is :forbidden
    expect ann.send(Server.drafts.delete(id, Seen.of(first))) fails e and e.kind is :forbidden

    _ = director.send(Server.drafts.update(id, Edit.of(first, second)))
    expect director.send(Server.drafts.update(id, Edit.of(first, plan_for(spring + 1)))) fails _
    expect director.send(Server.drafts.delete(id, Seen.of(first))) fails e
      and e.message.contains("changed since you saw it")
    expect ann.send(Server.rounds.one(id)).round.plan == second
  })
}

test "a member who goes to a draft's form is told that it's for directors"
    with scenarios, test_tabs {
  play(() => {
    (id, (ann, _)) =
      (signed_in("director").send(Server.drafts.add(plan_for(spring))), invited("ann"))
    tab = ann.open_tab("/new-round")
    expect tab.is_visible("Only a director can prepare a round.") and tab.count(css("form")) == 0
    tab.visit("/rounds/{id}/edit")
    expect tab.is_visible("Only a director can edit a draft.") and tab.count(css("form")) == 0
  })
}
