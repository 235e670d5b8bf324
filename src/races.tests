import calls { Edit, Seen }
import tasks
import server/scenarios { wait }
import ./bids
import ./closing
import ./drafts
import ./lab { fall, march, new_lab, plan_for, six_pm, spring }
import ./ledger
import ./main { play }
import ./people { invited }
import ./rounds
import ./schedule

test "a bid that races the close is either counted or refused" with scenarios {
  set_time_limit(2m)
  play(() => {
    lab = new_lab()
    id = lab.hold_bidding()
    raise = Server.bids.place(id, lab.ann.group_id, Edit.of([600, 0, 50], [1_000, 0, 50]))
    closing_it = Server.closing.close_early(id, Seen.of(lab.period_of(id)))
    simulate(only: [], () => {
      (bid, first, second) = tasks.all(
        () => lab.ann.client.post_call(raise),
        () => lab.director.post_call(closing_it),
        () => lab.director.post_call(closing_it),
      )

      expect (first.status() == 200) != (second.status() == 200)
      if bid.status() == 200 {
        expect lab.balances() == [250, 1_000, 1_000]  // Etch tips it to the ALD, for 850 - 100.
      } else {
        expect bid.contains("This round has closed.") and lab.balances() == [1_000, 650, 900]
      }
    })
  })
}

test "of two directors who act at once, one opens a round and one allowance is given"
    with scenarios {
  set_time_limit(2m)
  play(() => {
    lab = new_lab()
    directors = [copy lab.director, invited("di", :director).0]
    plans = [plan_for(spring), plan_for(fall)]
    ids = plans.map(plan => lab.director.send(Server.drafts.add(plan)))
    simulate(only: [], () => {
      replies = tasks.map_index(2, i => {
        _ = directors[i].post_call(Server.ledger.give_allowance(fall, 7))
        directors[i].post_call(Server.schedule.open(ids[i], Seen.of(plans[i]), march(8), six_pm))
      })

      expect replies.count(reply => reply.contains("Another round is open.")) == 1
      expect lab.director.send(Server.rounds.list()).count(round => round.stage is :open(_)) == 1
      expect lab.balances() == [1_007, 1_007, 1_007]
    })
  })
}

test "whatever fails around the deadline, each group is charged once" with scenarios {
  set_time_limit(5m)
  play(() => {
    lab = new_lab()
    id = lab.hold_bidding()
    wait(10s)
    scenarios.move_clock(7 * 24h - 15s)
    simulate(() => wait(10s))
    wait(3m)
    expect lab.director.send(Server.rounds.one(id)).round.stage is :decided(_)
    expect lab.balances() == [1_000, 650, 900]
  })
}
