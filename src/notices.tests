import time
import server/scenarios { Checkpoint, checkpoint, kill, set_peer, start, wait }
import ../share/decisions { Explanation }
import ./account { signed_in }
import ./groups { Details, GroupName }
import ./lab { give_credits, lab_with_result, march, new_lab, new_leader, six_pm, start_round }
import ./mailbox { mail_since }
import ./main { play, play_on }
import ./people
import ./rounds
import ./schedule
import ./steps

test "leaders hear when a round opens, is extended and is decided" with scenarios {
  play(() => {
    (lab, since) = (new_lab(), checkpoint())
    id = lab.hold_bidding()
    wait(10s)
    _ = lab.director.send(Server.people.set_disabled(lab.cy.user_id, true))
    lab.director.send(Server.schedule.extend(id, march(9), six_pm))
    wait(10s)
    lab.close(id)
    wait(10s)
    expect mail_since(since, to: "bo").map(mail => mail.subject) == [
      "Spring 2027: bidding is open until Mon, Mar 8, 2027, 18:00 KST",
      "Spring 2027: bidding is open until Tue, Mar 9, 2027, 18:00 KST",
      "Spring 2027: the instrument has been chosen",
    ]
    expect mail_since(since, to: "bo")[2].lines == [
      "The lab chose SEM. Optics paid 350 credits, which left 650.",
      "",
      "https://app.example/rounds/{id}",
    ]
    expect mail_since(since, to: "cy").size == 1  // Cy's account was disabled after the first.
  })
}

test "each leader hears once that nothing was chosen" with scenarios {
  play(() => {
    lab = new_lab()
    id = start_round(lab.director)
    for leader in [copy lab.ann, copy lab.bo, copy lab.cy] { leader.bid(id, [0, 0, 0]) }
    wait(10s)
    since = checkpoint()
    lab.close(id)
    wait(10s)
    expect mail_since(since).map(mail => mail.to).sorted() == ["ann", "bo", "cy"]
    for mail in mail_since(since) {
      expect mail.subject == "Spring 2027: nothing was chosen"
      expect mail.text() == "The round closed with no bid above 0."
    }
  })
}

test "mail that's held up tells of the round as it is by then" with scenarios {
  play(() => {
    lab = new_lab()
    set_peer("smtp", :down)
    id = start_round(lab.director)
    wait(10s)
    lab.director.send(Server.schedule.cancel(id, "No budget"))
    since = checkpoint()
    set_peer("smtp", :ok)
    wait(20m)
    expect Set.of(mail_since(since, to: "ann").map(mail => mail.subject))
      == Set.of(["Spring 2027: the round was canceled"])
  })
}

// A queue usually refuses a job that would take it past 100,000, and the close is such a job.
test "a round closes at its deadline, however much mail is waiting" with scenarios {
  set_time_limit(5m)
  no_relay: [Str] = [
    "ADMIN_EMAIL=director@example.com", "ADMIN_PASSWORD=a-password", "MAIL_FROM=app@example.com",
  ]
  scenarios.run(main.main, settings: no_relay, () => {
    director = signed_in("director")
    for i in 0..400 {
      name = GroupName.of("Group {i}") else panic("the name is short")
      _ = director.send(Server.groups.add(Details { name, leader_id: none }))
    }

    id = start_round(director)
    for i in 1..=250 {
      later = time.time_of_day(march(8).at(six_pm) + 1m * i)
      director.send(Server.schedule.extend(id, march(8), later))
    }

    scenarios.move_clock(8 * 24h)
    wait(2m)
    expect director.send(Server.rounds.one(id)).round.stage is :lapsed(_)
  })
}

// The leak tests in access.tests only compare replies.
test "a sealed amount is in no mail and no log, even if its round is canceled" with scenarios {
  play(() => {
    lab = new_lab()
    give_credits(lab.director, lab.ann, 900_000_000)
    since = checkpoint()
    id = start_round(lab.director)
    lab.ann.bid(id, [735_197_531, 0, 0])
    expect lab.ann.bid(id, [735_197_531, 0]) fails e and e.kind is :invalid
    lab.director.send(Server.schedule.extend(id, march(9), six_pm))
    wait(10s)
    lab.director.send(Server.schedule.cancel(id, "No budget"))
    wait(10s)
    expect since.places_reached("No budget").has(:mail("ann@example.com"))
    for spelling in ["735197531", "735,197,531"] { expect since.places_reached(spelling) == [] }
  })
}

test "each leader hears once of each step, with their own refund and new charge" with scenarios {
  play(() => {
    (lab, id) = lab_with_result()
    _ = new_leader("di", "Packaging")
    _ = lab.director.send(Server.people.set_disabled(new_leader("ed", "Wet").user_id, true))
    wait(10s)
    since = checkpoint()
    lab.strike(id, why: "Withdrawn")
    wait(10s)
    lab.director.send(Server.steps.record_purchase(id, 1, 480_000_000))
    wait(10s)
    opening = "On Mon, Mar 1, 2027, 18:00 KST, Director"
    for (name, own) in [
      ("ann", "Etch had no refund, and paid 300 credits."),
      ("bo", "Optics got back 350 credits, and has no new charge."),
      ("cy", "Memory got back 100 credits, and has no new charge."),
      ("di", "Packaging had no refund, and has no new charge."),
    ] {
      expect mail_since(since, to: name).map(mail => mail.subject)
        == ["Spring 2027: the winner was struck", "Spring 2027: the instrument has been bought"]
      expect mail_since(since, to: name).map(mail => mail.text()) == [
        "{opening} struck SEM: “Withdrawn” | The lab's choice is now ALD. {own}",
        "{opening} recorded the purchase of ALD, for ₩480,000,000. | No credits moved.",
      ]
    }

    expect mail_since(since).size == 8
  })
}

test "held-up mail about a result or a step lasts a restart, and says what has changed since"
    with scenarios {
  play(() => {
    lab = new_lab()
    id = lab.hold_bidding()
    wait(10s)
    set_peer("smtp", :down)
    lab.close(id)
    lab.strike(id, why: "Withdrawn")
    lab.director.send(Server.steps.set_aside(id, 1, "No budget"))
    lab.set_leader(lab.cy.group_id, none)
    kill()
    start([])
    since = checkpoint()
    set_peer("smtp", :ok)
    wait(20m)
    opening = "On Mon, Mar 1, 2027, 18:00 KST, Director"
    now = "Nothing is chosen, and the round is set aside."
    expect mail_since(since, to: "ann").map(mail => mail.text()).sorted() == [
      "{opening} set the round aside: “No budget” | {now} Etch got back 300 credits, and has no new charge.",
      "{opening} struck SEM: “Withdrawn” | The lab's choice is now ALD. Etch had no refund, and paid 300 credits. | That has changed since. {now}",
      "The lab chose SEM. Etch paid 0 credits, which left 1,000. | That has changed since. {now}",
    ]
    expect mail_since(since, to: "cy").size == 2  // Cy led Memory as both steps were taken.
  })
}

test "no reason keeps the leaders from being told" with scenarios {
  why: Explanation = each("업체 철수", "x\r\n.\r\nBcc: eve@example.com", "x\u{0}\ry")
  play(() => {
    (lab, id) = lab_with_result()
    wait(10s)
    since = checkpoint()
    lab.strike(id, why: why)
    wait(10s)
    expect mail_since(since).size == 3
  })
}

// What the last release with all its mail in notices.stet saved. After `lab_with_result` the relay
// went down, and the director struck the SEM, opened the fall's round and made x Memory's leader.
const journal_with_unsent_mail: [u8] = embed "unsent_mail.journal"

test "each kind of mail that an earlier release left unsent goes out, just once" with scenarios {
  play_on([("data/state.0", journal_with_unsent_mail)], () => {
    wait(20m)
    expect mail_since(Checkpoint {}).map(mail => "{mail.to}: {mail.subject}").sorted() == [
      "ann: Fall 2027: bidding is open until Mon, Mar 8, 2027, 18:00 KST",
      "ann: Spring 2027: the winner was struck",
      "bo: Fall 2027: bidding is open until Mon, Mar 8, 2027, 18:00 KST",
      "bo: Spring 2027: the winner was struck",
      "cy: Fall 2027: your group's leader was changed",
      "cy: Spring 2027: the winner was struck",
      "x: Fall 2027: bidding is open until Mon, Mar 8, 2027, 18:00 KST",
      "x: Fall 2027: you were made a group's leader",
    ]
    expect signed_in("director").send(Server.groups.list()).map(group => group.credits)
      == [700, 1_000, 1_000]
  })
}
