import calls { Edit }
import test_tabs { css }
import server/scenarios { wait }
import ./account { signed_in }
import ./drafts
import ./lab {
  fall, give_credits, march, new_lab, plan_for, six_pm, spring, start_round, take_credits,
}
import ./main { play }
import ./rounds

test "a director opens a round, extends it and calls it off" with scenarios, test_tabs {
  play(() => {
    lab = new_lab()
    take_credits(lab.director, lab.cy, 1_000)
    id = lab.director.send(Server.drafts.add(plan_for(spring)))
    (office, bench) = (lab.director.open_tab("/rounds/{id}"), lab.ann.client.open_tab("/"))
    office.click("Open the bidding")
    expect office.is_visible("No leader or no credits to bid with: Memory.")
    office.click("Open")
    wait(5s)
    expect bench.is_visible("Mon, Mar 8, 2027, 18:00 KST") and not bench.is_visible("Call it off")

    office.click("Extend the deadline")
    office.type("Time in Korea", "09:30")
    office.click("Extend")
    wait(5s)
    expect bench.is_visible("Tue, Mar 9, 2027, 09:30 KST")

    office.click("Call it off")
    office.type("Reason", "The SEM was withdrawn.")
    office.click("Cancel the round")
    wait(5s)
    expect bench.has_text(css(".alert"), "on Mar 1, 2027: “The SEM was withdrawn.”")
  })
}

test "only one round is open at a time" with scenarios {
  play(() => {
    lab = new_lab()
    first = start_round(lab.director)
    expect start_round(lab.director, term: fall) fails e
      and e.message == "Another round is open. Only one can be open at a time."
    lab.director.send(Server.schedule.cancel(first, "Too early"))
    second = start_round(lab.director)
    expect lab.director.send(Server.rounds.current())?.round.id == second
  })
}

test "a deadline is in the coming year, and only moves later" with scenarios {
  play(() => {
    id = start_round(new_lab().director)
    director = signed_in("director")
    mistakes: List<(time.Date, Text)> = [
      (march(1), "That time has already passed in Korea."),  // Scenes start just after 18:00 there.
      (time.Date { year: 0, month: 1, day: 1 }, "That time has already passed in Korea."),
      (march(7), "Choose a time after Mon, Mar 8, 2027, 18:00 KST."),
      (time.Date { year: 9999, month: 12, day: 31 }, "Choose a time within a year."),
    ]

    for (day, message) in mistakes {
      expect director.send(Server.schedule.extend(id, day, six_pm)) fails e and e.message == message
    }
  })
}

test "an open round's candidates are fixed, and credits can't be taken away" with scenarios {
  play(() => {
    lab = new_lab()
    (id, plan) = (start_round(lab.director), plan_for(spring))
    too_late = "This round has already been opened."
    expect lab.director.send(Server.drafts.update(id, Edit.of(plan, plan_for(fall)))) fails e
      and e.message == too_late
    expect lab.director.send(Server.drafts.delete(id, Seen.of(plan))) fails e
      and e.message == too_late
    expect take_credits(lab.director, lab.ann, 1) fails e
      and e.message == "Credits can't be taken back while a round is open."
    give_credits(lab.director, lab.ann, 1)
  })
}

test "a leader can't open, extend or cancel a round" with scenarios {
  play(() => {
    lab = new_lab()
    (ann, plan) = (lab.ann.client, plan_for(fall))
    draft = lab.director.send(Server.drafts.add(plan))
    expect ann.send(Server.schedule.open(draft, Seen.of(plan), march(8), six_pm)) fails e
      and e.kind is :forbidden
    id = start_round(lab.director)
    expect ann.send(Server.schedule.extend(id, march(9), six_pm)) fails e and e.kind is :forbidden
    expect ann.send(Server.schedule.cancel(id, "Losing")) fails e and e.kind is :forbidden
  })
}
