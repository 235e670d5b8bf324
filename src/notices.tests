import time
import server/scenarios { Checkpoint, checkpoint, set_peer, wait }
import ./account { signed_in }
import ./groups { Details, GroupName }
import ./lab { march, new_lab, six_pm, spring, start_round }
import ./ledger
import ./main { play }
import ./people
import ./rounds
import ./schedule

fn subjects(since: Checkpoint, name: Str) -> List<Text> {
  since.outgoing_calls("MAIL {name}@example.com").map(call => call.header("subject"))
}

test "leaders hear when a round opens, is extended and is decided" with scenarios {
  play(() => {
    (lab, since) = (new_lab(), checkpoint())
    id = lab.hold_bidding()
    wait(10s)
    lab.director.send(Server.people.set_disabled(lab.cy.user_id, true))
    lab.director.send(Server.schedule.extend(id, march(9), six_pm))
    wait(10s)
    lab.close(id)
    wait(10s)
    expect subjects(since, "bo") == [
      "Spring 2027: bidding is open until Mon, Mar 8, 2027, 18:00 KST",
      "Spring 2027: bidding is open until Tue, Mar 9, 2027, 18:00 KST",
      "Spring 2027: the instrument has been chosen",
    ]
    expect since.outgoing_calls("MAIL bo@example.com")[2].body.lines() == [
      "The lab chose SEM. Optics paid 350 credits, which left 650.",
      "",
      "https://app.example/rounds/{id}",
    ]
    expect subjects(since, "cy").size == 1  // Cy's account was disabled after the first.
  })
}

test "mail that's held up tells of the round as it is by then" with scenarios {
  play(() => {
    lab = new_lab()
    set_peer("smtp", :down)
    id = lab.open_round()
    wait(10s)
    lab.director.send(Server.schedule.cancel(id, "No budget"))
    since = checkpoint()
    set_peer("smtp", :ok)
    wait(20m)
    expect Set.of(subjects(since, "ann")) == Set.of(["Spring 2027: the round was canceled"])
  })
}

// A queue usually refuses a job that would take it past 100,000, and the close is such a job.
test "a round closes at its deadline, however much mail is waiting" with scenarios {
  set_time_limit(5m)
  no_relay: [Str] = [
    "ADMIN_EMAIL=director@example.com", "ADMIN_PASSWORD=a-password", "MAIL_FROM=app@example.com",
  ]
  scenarios.run(main.main, settings: no_relay, () => {
    director = signed_in("director")
    for i in 0..400 {
      name = GroupName.of("Group {i}") else panic("the name is short")
      _ = director.send(Server.groups.add(Details { name, leader_id: none }))
    }

    id = start_round(director, spring)
    for i in 1..=250 {
      later = time.time_of_day(march(8).at(six_pm) + 1m * i)
      director.send(Server.schedule.extend(id, march(8), later))
    }

    scenarios.move_clock(8 * 24h)
    wait(2m)
    expect director.send(Server.rounds.one(id)).round.stage is :lapsed(_)
  })
}

// The leak tests in access.tests only compare replies.
test "a sealed amount is in no mail and no log, even if its round is canceled" with scenarios {
  play(() => {
    lab = new_lab()
    lab.director.send(Server.ledger.adjust(lab.ann.group_id, :give, 900_000_000, "A grant"))
    since = checkpoint()
    id = lab.open_round()
    lab.ann.bid(id, [735_197_531, 0, 0])
    expect lab.ann.bid(id, [735_197_531, 0]) fails e and e.kind is :invalid
    lab.director.send(Server.schedule.extend(id, march(9), six_pm))
    wait(10s)
    lab.director.send(Server.schedule.cancel(id, "No budget"))
    wait(10s)
    expect since.places_reached("No budget").has(:mail("ann@example.com"))
    for spelling in ["735197531", "735,197,531"] { expect since.places_reached(spelling) == [] }
  })
}
