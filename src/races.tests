import calls { Edit, Seen }
import tasks
import test_tabs { BrowserTab, css }
import server/scenarios { anonymous, wait }
import ../share/credits { Credits }
import ./account { signed_in }
import ./bids
import ./closing
import ./drafts
import ./groups { Details, ListedGroup }
import ./lab {
  Lab, allowance_call, fall, lab_with_result, march, new_lab, plan_for, six_pm, spring, start_round,
}
import ./ledger
import ./mailbox { mail_since }
import ./main { play }
import ./people { invited, send_invitation }
import ./reset
import ./rounds { Round }
import ./schedule
import ./steps

// A whole server is only simulated in a few orders. So each race is also run with several head
// starts, and with a disk that's slow enough for a call to arrive during another's save.
// This returns how many milliseconds the first caller is late by.
fn choose_timing() -> Int {
  if each(false, true) { scenarios.set_disk_fault(:slow(4ms)) }
  each(-6, -2, 0, 2, 6)
}

fn hold_back(ms: Int) {
  if ms > 0 { wait(1ms * ms) }
}

test "a bid that races the close is either counted or refused" with scenarios {
  set_time_limit(2m)
  play(() => {
    lab = new_lab()
    id = lab.hold_bidding()
    raise = Server.bids.place(id, lab.ann.group_id, Edit.of([600, 0, 50], [1_000, 0, 50]))
    closing_it = Server.closing.close_early(id, Seen.of(lab.period_of(id)))
    lag = choose_timing()
    simulate(only: [], () => {
      (bid, first, second) = tasks.all(
        () => {
          hold_back(lag)
          lab.ann.client.post_call(raise)
        },
        () => {
          hold_back(-lag)
          lab.director.post_call(closing_it)
        },
        () => {
          hold_back(-lag)
          lab.director.post_call(closing_it)
        },
      )

      expect (first.status() == 200) != (second.status() == 200)
      if bid.status() == 200 {
        expect lab.balances() == [250, 1_000, 1_000]  // Etch tips it to the ALD, for 850 - 100.
      } else {
        expect bid.contains("This round has closed.") and lab.balances() == [1_000, 650, 900]
      }
    })
  })
}

test "of a leader's first bid and their replacement, sent at once, just one succeeds"
    with scenarios {
  set_time_limit(2m)
  play(() => {
    (lab, (_, di_id)) = (new_lab(), invited("di"))
    (id, etch) = (start_round(lab.director, candidates: 2), lab.ann.group_id)
    placing = Server.bids.place(id, etch, Edit.of([0, 0], [700, 0]))
    handover = Edit.of(lab.details_of(etch), Details { name: "Etch", leader_id: di_id })
    lag = choose_timing()
    simulate(only: [], () => {
      (bid, replacement) = tasks.all(
        () => {
          hold_back(lag)
          lab.ann.client.post_call(placing)
        },
        () => {
          hold_back(-lag)
          lab.director.post_call(Server.groups.update(etch, handover))
        },
      )

      detail = lab.director.send(Server.rounds.one(id))
      (leader_id, bidder) =
        (lab.details_of(etch).leader_id, detail.participants[0].placement?.by_name)
      if bid.status() == 200 {
        expect replacement.contains("Etch has bid, so it keeps its leader")
        expect leader_id == lab.ann.user_id and bidder == "ann" and detail.leader_changes.is_empty()
      } else {
        expect replacement.status() == 200 and bid.contains("Only the leader of Etch can bid")
        expect leader_id == di_id and bidder is none and detail.leader_changes.size == 1
      }
    })
  })
}

test "of two directors who act at once, one opens a round and one allowance is given"
    with scenarios {
  set_time_limit(2m)
  play(() => {
    lab = new_lab()
    directors = [copy lab.director, invited("di", :director).0]
    plans = [plan_for(spring), plan_for(fall)]
    ids = plans.map(plan => lab.director.send(Server.drafts.add(plan)))
    lag = choose_timing()
    simulate(only: [], () => {
      replies = tasks.map_index(2, i => {
        hold_back(if i == 0 { lag } else { -lag })
        _ = directors[i].post_call(Server.ledger.give_allowance(fall, 7))
        directors[i].post_call(Server.schedule.open(ids[i], Seen.of(plans[i]), march(8), six_pm))
      })

      expect replies.count(reply => reply.contains("Another round is open.")) == 1
      expect lab.director.send(Server.rounds.list()).count(round => round.stage is :open(_)) == 1
      expect lab.balances() == [1_007, 1_007, 1_007]
    })
  })
}

test "of two allowances that are sent at once, just one's limit applies" with scenarios {
  set_time_limit(2m)
  play(() => {
    (lab, _) = lab_with_result()
    directors = [copy lab.director, invited("di", :director).0]
    limits: [Credits] = [700, 0]
    givings = limits.map(limit => allowance_call(lab.director, fall, 1_000, limit))
    lag = choose_timing()
    simulate(only: [], () => {
      statuses = tasks.map_index(2, i => {
        hold_back(if i == 0 { lag } else { -lag })
        directors[i].post_call(givings[i]).status()
      })

      if statuses[0] == 200 {
        expect statuses[1] == 400 and lab.balances() == [1_700, 1_650, 1_700]
      } else {
        expect statuses == [400, 200] and lab.balances() == [1_000, 1_000, 1_000]
      }
    })
  })
}

test "a grant that races an allowance never expires" with scenarios {
  set_time_limit(2m)
  play(() => {
    (lab, (deputy, _)) = (new_lab(), invited("di", :director))
    giving = allowance_call(lab.director, fall, 1_000, 1_000)
    lag = choose_timing()
    simulate(only: [], () => {
      (allowance, _) = tasks.all(
        () => {
          hold_back(lag)
          lab.director.post_call(giving)
        },
        () => {
          hold_back(-lag)
          deputy.post_call(Server.ledger.adjust(lab.ann.group_id, :give, 5_000, "A grant"))
        },
      )

      if allowance.status() == 200 {
        expect lab.balances() == [7_000, 2_000, 2_000]
      } else {
        expect allowance.contains("has changed") and lab.balances() == [6_000, 1_000, 1_000]
      }
    })
  })
}

test "whatever fails during an allowance, nothing expires unless it's given" with scenarios {
  set_time_limit(5m)
  play(() => {
    (lab, _) = lab_with_result()
    giving = allowance_call(lab.director, fall, 1_000, 700)
    wait(10s)
    simulate(() => _ = lab.director.post_call(giving))
    wait(3m)
    is_given = lab.director.send(Server.ledger.allowances()).any(it => it.term == fall)
    expect lab.balances() == if is_given { [1_700, 1_650, 1_700] } else { [1_000, 650, 900] }
  })
}

test "whatever fails around the deadline, each group is charged once" with scenarios {
  set_time_limit(5m)
  play(() => {
    lab = new_lab()
    id = lab.hold_bidding()
    wait(10s)
    scenarios.move_clock(7 * 24h - 15s)
    simulate(() => wait(10s))
    wait(3m)
    expect lab.director.send(Server.rounds.one(id)).round.stage is :decided(_)
    expect lab.balances() == [1_000, 650, 900]
  })
}

test "of two directors who take a step at once, just one succeeds" with scenarios {
  set_time_limit(2m)
  is_purchase = each(false, true)
  play(() => {
    ((lab, id), (deputy, _)) = (lab_with_result(), invited("di", :director))
    striking = Server.steps.strike(id, 0, "Withdrawn")
    lag = choose_timing()
    simulate(only: [], () => {
      (first, second) = tasks.all(
        () => {
          hold_back(lag)
          lab.director.post_call(striking)
        },
        () => {
          hold_back(-lag)
          if is_purchase {
            deputy.post_call(Server.steps.record_purchase(id, 0, 480_000_000))
          } else {
            deputy.post_call(striking)
          }
        },
      )

      expect [first.status(), second.status()].sorted() == [200, 400]
      expect lab.decision_of(id).steps.size == 1
      if is_purchase and second.status() == 200 {
        expect lab.standing(id).winner == 1 and lab.balances() == [1_000, 650, 900]
      } else {
        expect lab.standing(id).winner == 0 and lab.balances() == [700, 1_000, 1_000]
      }
    })
  })
}

test "whatever fails during a strike, it happens whole or not at all" with scenarios {
  set_time_limit(5m)
  play(() => {
    (lab, id) = lab_with_result()
    wait(10s)
    since = scenarios.checkpoint()
    simulate(() => _ = lab.director.post_call(Server.steps.strike(id, 0, "Withdrawn")))
    wait(3m)
    told = ["ann", "bo", "cy"].count(name => not mail_since(since, to: name).is_empty())
    if lab.decision_of(id).steps.is_empty() {
      expect lab.balances() == [1_000, 650, 900] and told == 0
    } else {
      expect lab.decision_of(id).steps.size == 1 and lab.standing(id).winner == 0
      expect lab.balances() == [700, 1_000, 1_000] and told == 3
    }
  })
}

type Move = raise | close | cancel | take_back

// The store makes one change at a time, so each race ends as one of these 24 orders does.
test "a bid, a close, a cancellation and a withdrawal of credits, in every order" with scenarios {
  set_time_limit(2m)
  var left: List<Move> = [:raise, :close, :cancel, :take_back]
  moves = [left.remove(each(0..4)), left.remove(each(0..3)), left.remove(each(0..2)), left[0]]
  play(() => {
    lab = new_lab()
    (id, etch) = (lab.hold_bidding(), lab.ann.group_id)
    seen = Seen.of(lab.period_of(id))
    var is_open = true, is_raised = false
    var balances: List<Int> = [1_000, 1_000, 1_000]
    for move in moves {
      reply = match move {
        :raise => lab.ann.client.post_call(
          Server.bids.place(id, etch, Edit.of([600, 0, 50], [1_000, 0, 50]))
        )
        :close => lab.director.post_call(Server.closing.close_early(id, seen))
        :cancel => lab.director.post_call(Server.schedule.cancel(id, "No budget"))
        :take_back => lab.director.post_call(Server.ledger.adjust(etch, :take_back, 200, "Lent"))
      }

      is_allowed = is_open != (move is :take_back)
      expect reply.status() == if is_allowed { 200 } else { 400 }
      if not is_allowed { continue }
      match move {
        :raise => is_raised = true
        :close => balances = if is_raised { [250, 1_000, 1_000] } else { [1_000, 650, 900] }
        :cancel => {}
        :take_back => balances[0] -= 200
      }

      if move is :close | :cancel { is_open = false }
    }

    expect lab.balances() == balances
  })
}

// Each of a director's dialogs that asks for something to be done. Adjusting credits isn't here,
// since two adjustments that are alike may both be meant.
type Job = add_group | retire | allowance | open | extend | cancel | close

// Fills in a job's form, keeping whatever it suggests, and returns the tab and the button to press.
fn begin(job: Job, lab: Lab, round_id: Str) -> (BrowserTab, Text) {
  (address, opener, button): (Text, Text, Text) = match job {
    :add_group => ("/groups", "Add a group", "Add")
    :retire => ("/groups/{lab.ann.group_id}", "Retire", "Retire it")
    :allowance => ("/groups", "Give an allowance", "Give to every group")
    :open => ("/rounds/{round_id}", "Open the bidding", "Open")
    :extend => ("/", "Extend the deadline", "Extend")
    :cancel => ("/", "Call it off", "Cancel the round")
    :close => ("/", "Close now", "Close and decide")
  }

  tab = lab.director.open_tab(address)
  tab.click(opener)
  if job is :add_group { tab.type("Name", "Packaging") }
  if job is :cancel { tab.type("Reason", "No budget") }
  (tab, button)
}

// The server can't see this race, since a screen that follows a change may send a different call.
test "a job that's begun on two screens is only done once" with scenarios, test_tabs {
  set_time_limit(3m)
  job = Job.all[each(0..Job.all.size)]
  play(() => {
    lab = new_lab()
    id = if job is :extend | :cancel | :close {
      lab.hold_bidding()
    } else {
      lab.director.send(Server.drafts.add(plan_for(spring)))
    }

    ((first, button), (second, _)) = (begin(job, lab, id), begin(job, lab, id))
    untouched = records_of(lab)
    first.click(button)
    wait(5s)
    done_once = records_of(lab)
    expect done_once != untouched

    // Some dialogs go away once there's nothing left to do.
    if second.is_visible(css("dialog[open]")) { second.click(css("dialog button", text: button)) }
    wait(5s)
    expect records_of(lab) == done_once
  })
}

fn records_of(lab: Lab) -> (List<ListedGroup>, List<Round>) {
  (lab.director.send(Server.groups.list()), lab.director.send(Server.rounds.list()))
}

test "someone who accepts just as a director is disabled has either joined or been withdrawn"
    with scenarios {
  set_time_limit(2m)
  play(() => {
    (first, (second, second_id)) = (signed_in("director"), invited("di", :director))
    accepting = Server.reset.set_password(send_invitation(second, "x", :director), "a-password")
    lag = choose_timing()
    simulate(only: [], () => {
      (acceptance, withdrawn) = tasks.all(
        () => {
          hold_back(lag)
          anonymous().post_call(accepting)
        },
        () => {
          hold_back(-lag)
          first.send(Server.people.set_disabled(second_id, true))
        },
      )

      x = first.send(Server.people.list()).filter(person => person.email == "x@example.com")
      sign_in = anonymous().post_call(Server.account.sign_in("x@example.com", "a-password"))
      if acceptance.status() == 200 {
        expect withdrawn.is_empty() and not x[0].is_invited and sign_in.status() == 200
      } else {
        expect withdrawn.map(it => it.name) == ["x"] and x.is_empty() and sign_in.status() != 200
      }
    })
  })
}

test "a director who invites another just as they're removed leaves no invitation" with scenarios {
  set_time_limit(2m)
  play(() => {
    (first, (second, second_id)) = (signed_in("director"), invited("di", :director))
    removal =
      each(Server.people.set_disabled(second_id, true), Server.people.set_role(second_id, :member))
    lag = choose_timing()
    simulate(only: [], () => {
      (invitation, withdrawn) = tasks.all(
        () => {
          hold_back(lag)
          second.post_call(Server.people.invite("x", "x@example.com", :director))
        },
        () => {
          hold_back(-lag)
          first.send(removal)
        },
      )

      expect withdrawn.is_empty() == (invitation.status() != 200)
      expect not first.send(Server.people.list()).any(person => person.is_invited)
    })
  })
}
