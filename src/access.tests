import calls { Edit, Seen }
import server/access_test { Customer }
import server/scenarios { TestClient, anonymous }
import server/two_worlds
import ../share/credits { Amounts }
import ./account { signed_in }
import ./bids
import ./closing
import ./drafts
import ./groups { Details, GroupName }
import ./lab {
  allowance_call, fall, give_credits, march, new_lab, new_leader, plan_for, six_pm, start_round,
}
import ./ledger
import ./main { play }
import ./people { invited }
import ./rounds
import ./schedule
import ./steps

// This finds each export by itself, and fails if a user can see or change what's another's, or use
// what's only for directors. What the whole lab is meant to see is listed here.
test "each route keeps users apart" with scenarios {
  set_time_limit(5m)
  access_test.run(play_with_open_round, set_up_users, [
    :shared("/_calls/reset/*"),
    :shared("/_calls/rounds/*"),
    :shared("/_calls/groups/list"),
    :shared("/_calls/groups/one"),
    :shared("/_calls/ledger/statement"),
    :shared("/_calls/ledger/allowances"),
  ])
}

// The test above lets a `:shared` route send anything. This one plays a scene twice, changing only
// a secret, and fails if any route then sends an outsider something different.
test "only a director can tell what a member's email address is" with scenarios {
  set_time_limit(5m)
  two_worlds.run(play, worlds => {
    (director, (bo, _)) = (signed_in("director"), invited("bo"))
    _ = worlds.secretly_either(
      owner: director,
      outsiders: [bo, anonymous()],
      () => director.post_call(Server.people.invite("Ann", "ann@example.com", :member)),
      () => director.post_call(Server.people.invite("Ann", "amy@example.com", :member)),
    )

    id = start_round(director)
    outsiders = [copy bo, anonymous()]
    try_scheduling(outsiders, director, id)
    :open(period) = director.send(Server.rounds.one(id)).round.stage else panic("it's open")
    for client in outsiders {
      _ = client.post_call(Server.closing.close_early(id, Seen.of(period)))
    }
  })
}

test "nobody else can tell what a leader has bid, even in a round that's canceled" with scenarios {
  set_time_limit(5m)
  is_canceled = each(false, true)
  two_worlds.run(
    play,
    worlds => {
      (lab, (heir, heir_id)) = (new_lab(), invited("di"))
      to_buy = lab.decide([[1, 0, 0], [0, 0, 0], [0, 0, 0]], term: fall + 1)
      to_refund = lab.decide([[90, 0, 70], [0, 50, 0], [0, 0, 0]], term: fall + 2)
      (id, etch) = (start_round(lab.director), lab.ann.group_id)
      lab.bo.bid(id, [0, 500, 0])
      _ = worlds.secretly_either(
        owner: lab.ann.client,
        outsiders: [copy lab.director, copy lab.bo.client, copy heir, anonymous()],
        () => lab.ann.client.post_call(
          Server.bids.place(id, etch, Edit.of([0, 0, 0], [900, 0, 5]))
        ),
        () => lab.ann.client.post_call(Server.bids.place(id, etch, Edit.of([0, 0, 0], [0, 0, 0]))),
      )

      _ = lab.ann.sealed()

      // The director probes the bid by taking credits back or letting them expire, and by trying to
      // give the group to someone who then guesses at it.
      _ = lab.director.post_call(Server.ledger.adjust(etch, :take_back, 500, "Probe"))
      handover = Edit.of(
        Details { name: "Etch", leader_id: lab.ann.user_id },
        Details { name: "Etch", leader_id: heir_id },
      )
      _ = lab.director.post_call(Server.groups.update(etch, handover))
      _ = heir.post_call(Server.bids.place(id, etch, Edit.of([900, 0, 5], [1, 0, 0])))
      _ = lab.director.post_call(allowance_call(lab.director, fall, 7, 500))
      _ = lab.director.post_call(Server.ledger.give_allowance(fall, 7))
      _ = lab.director.post_call(Server.ledger.give_allowance(fall + 1, 7, 5_000))
      outsiders = [copy lab.bo.client, copy heir, anonymous(), copy lab.director]
      try_scheduling(outsiders, lab.director, id)
      for client in outsiders {
        _ = client.post_call(Server.steps.strike(to_refund, 0, "Probe"))
        _ = client.post_call(Server.steps.set_aside(to_refund, 0, "Probe"))
        _ = client.post_call(Server.steps.record_purchase(to_buy, 0, 1))
      }

      if is_canceled { lab.director.send(Server.schedule.cancel(id, "Curious")) }
    },
    except: ["POST /_calls/closing/close_early"],
  )  // Closing is meant to show the bids.
}

test "a rename, a change of leader and an early close get the same replies whatever was bid"
    with scenarios {
  replies = replies_to_director([700, 0], [0, 400])
  expect replies.map(reply => reply.0) == [200, 400, 400]
  expect replies == replies_to_director([0, 0], [0, 0])
}

// Returns each reply's status and body, in a new lab where Memory hasn't bid.
fn replies_to_director(etch_bids: Amounts, optics_bids: Amounts) -> List<(Int, Text)> {
  var replies = List<(Int, Text)>()
  play(() => {
    (lab, (_, di_id)) = (new_lab(), invited("di"))
    (id, etch) = (start_round(lab.director, candidates: 2), lab.ann.group_id)
    lab.ann.bid(id, etch_bids)
    lab.bo.bid(id, optics_bids)
    renamed = Details { name: "Dry etch", leader_id: lab.ann.user_id }
    replaced = Details { ..renamed, leader_id: di_id }
    for reply in [
      lab.director.post_call(Server.groups.update(etch, Edit.of(lab.details_of(etch), renamed))),
      lab.director.post_call(Server.groups.update(etch, Edit.of(renamed, replaced))),
      lab.director.post_call(Server.closing.close_early(id, Seen.of(lab.period_of(id)))),
    ] {
      // Each lab draws its own ids.
      replies.push((reply.status(), reply.body.replace(lab.ann.user_id, "ann")))
    }
  })

  replies
}

// Each client tries the calls whose arguments have to agree, which `two_worlds` can't make up.
fn try_scheduling(clients: [TestClient], director: TestClient, open_id: Str) {
  plan = plan_for(fall)
  draft_id = director.send(Server.drafts.add(plan))
  for client in clients {
    _ = client.post_call(Server.schedule.extend(open_id, march(9), six_pm))
    _ = client.post_call(Server.schedule.open(draft_id, Seen.of(plan), march(9), six_pm))
    _ = client.post_call(Server.drafts.update(draft_id, Edit.of(plan, plan)))
    _ = client.post_call(Server.drafts.delete(draft_id, Seen.of(plan)))
  }
}

fn play_with_open_round(scene: fn()) {
  play(() => {
    _ = start_round(signed_in("director"))
    scene()
  })
}

// This is called for each of two users, on one server.
fn set_up_users(name: Str) -> Customer {
  group = GroupName.of("Group {name}") else panic("the name is short")
  (leader, (signed_out, _)) = (new_leader(name, group), invited("old-{name}"))
  (director, (leaver, leaver_id)) = (signed_in("director"), invited("left-{name}"))
  expect signed_out.post("/_calls/sign_out", "").status() == 204
  give_credits(director, leader, 1_000)
  round_id = director.send(Server.rounds.current())?.round.id else panic("a round is open")
  leader.bid(round_id, [1, 2, 3])
  Customer {
    people: [copy leader.client],
    staff: [copy director],
    staff_only: [
      "/_calls/people/*",
      "/_calls/closing/*",
      "/_calls/drafts/*",
      "/_calls/schedule/*",
      "/_calls/steps/*",
      "/_calls/groups/* except /_calls/groups/list /_calls/groups/one",
      "/_calls/ledger/* except /_calls/ledger/statement /_calls/ledger/allowances",
    ],
    refused: [(signed_out, "/_calls/account/profile")],
    leavers: [(leaver, director.new_call(Server.people.set_disabled(leaver_id, true)))],
  }
}
