// The terms that a new round's form offers.
import calls { Seen }
import test_tabs { css }
import time
import server/scenarios { move_clock, wait }
import ../share/credits { Amounts }
import ../share/terms { Term }
import ./account { signed_in }
import ./lab { Lab, Leader, fall, lab_with_result, new_lab, six_pm, spring, start_round }
import ./main { play }
import ./schedule
import ./steps
import ./rounds

// Moves on to September 1, by when everyone has to sign in again.
fn in_september(lab: Lab) -> Lab {
  move_clock(184 * 24h)
  wait(2m)
  Lab {
    director: signed_in("director"),
    ann: Leader { ..lab.ann, client: signed_in("ann") },
    bo: Leader { ..lab.bo, client: signed_in("bo") },
    cy: Leader { ..lab.cy, client: signed_in("cy") },
  }
}

const august_31 = time.Date { year: 2027, month: 8, day: 31 }
const september_9 = time.Date { year: 2027, month: 9, day: 9 }

test "a term that's over can have another round, after no bids or a cancellation"
    with scenarios, test_tabs {
  set_time_limit(2m)
  is_canceled = each(false, true)
  play(() => {
    in_march = new_lab()
    first =
      start_round(in_march.director, last_day: if is_canceled { september_9 } else { august_31 })
    lab = in_september(in_march)
    if is_canceled {
      lab.director.send(Server.schedule.cancel(first, "No budget"))
    }

    coming: List<Text> = ["Fall 2027", "Spring 2028", "Fall 2028", "Spring 2029"]
    office = lab.director.open_tab("/")
    office.click("Prepare the next round")
    expect office.texts(css("option")) == coming + ["Spring 2027"]
    expect office.texts(css("option:checked")) == ["Fall 2027"]
    office.type("Term", "Spring 2027")
    office.click("Add a candidate")
    office.type("Instrument A", "ALD")
    office.type("Instrument B", "SEM")
    office.type("Instrument C", "Prober")
    office.click("Save the draft")

    round = lab.director.send(Server.rounds.next_draft()) else panic("it was saved")
    lab.director.send(Server.schedule.open(round.id, Seen.of(round.plan), september_9, six_pm))
    lab.ann.bid(round.id, [600, 0, 50])
    lab.bo.bid(round.id, [50, 550, 200])
    lab.cy.bid(round.id, [50, 300, 200])
    lab.close(round.id)
    expect lab.standing(round.id).winner == 1
    office.visit("/new-round")
    expect office.texts(css("option")) == coming
  })
}

test "a term that's over is offered again once its round is set aside" with scenarios {
  play(() => {
    (_, id) = lab_with_result()
    move_clock(200 * 24h)
    director = signed_in("director")
    coming: List<Term> = [fall, fall + 1, fall + 2, fall + 3]
    expect director.send(Server.rounds.free_terms()) == coming
    director.send(Server.steps.set_aside(id, 0, "No budget"))
    expect director.send(Server.rounds.free_terms()) == coming + [spring]
  })
}

table Fate          | frees_term: Bool {
  no_bids           | true
  canceled          | true
  set_aside         | true
  struck_out        | true
  open              | false
  awaiting_purchase | false
  bought            | false
}

fn hold_spring_round(lab: Lab, fate: Fate) {
  bids: List<Amounts> = [[5, 0, 0], [0, 0, 0], [0, 0, 0]]
  match fate {
    :no_bids => _ = lab.decide([[0, 0, 0], [0, 0, 0], [0, 0, 0]])
    :canceled => lab.director.send(Server.schedule.cancel(start_round(lab.director), "No budget"))
    :set_aside => lab.director.send(Server.steps.set_aside(lab.decide(bids), 0, "No budget"))
    :struck_out => lab.strike(lab.decide(bids))
    :open => _ = start_round(lab.director, last_day: september_9)
    :awaiting_purchase => _ = lab.decide(bids)
    :bought => lab.director.send(Server.steps.record_purchase(lab.decide(bids), 0, 1))
  }
}

test "however its rounds went, a past term is offered once, unless one of them holds it"
    with scenarios {
  set_time_limit(2m)
  (first, second) =
    (Fate.all.filter(it => it.frees_term)[each(0..4)], Fate.all[each(0..Fate.all.size)])
  play(() => {
    lab = new_lab()
    hold_spring_round(lab, first)
    hold_spring_round(lab, second)
    var expected: List<Term> = [fall, fall + 1, fall + 2, fall + 3]
    if second.frees_term { expected.push(spring) }
    expect in_september(lab).director.send(Server.rounds.free_terms()) == expected
  })
}
