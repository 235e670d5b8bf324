import server/access_test { Customer }
import server/scenarios { anonymous }
import server/two_worlds
import ./account { signed_in }
import ./main { play }
import ./people { invited }

// This finds each export by itself, and fails if a user can see or change what's another's, or use
// what's only for directors. What the whole lab is meant to see is listed here.
test "each route keeps users apart" with scenarios {
  set_time_limit(5m)
  access_test.run(play, set_up_users, [
    :shared("/_calls/reset/*"),
    :shared("/_calls/rounds/*"),
    :shared("/_calls/groups/list"),
    :shared("/_calls/groups/one"),
    :shared("/_calls/ledger/statement"),
    :shared("/_calls/ledger/allowances"),
  ])
}

// The test above lets a `:shared` route send anything. This one plays a scene twice, changing only
// a secret, and fails if any route then sends an outsider something different.
test "only a director can tell what a member's email address is" with scenarios {
  set_time_limit(5m)
  two_worlds.run(play, worlds => {
    (director, (bo, _)) = (signed_in("director"), invited("bo"))
    _ = worlds.secretly_either(
      owner: director,
      outsiders: [bo, anonymous()],
      () => director.post_call(Server.people.invite("Ann", "ann@example.com", :member)),
      () => director.post_call(Server.people.invite("Ann", "amy@example.com", :member)),
    )
  })
}

// This is called for each of two users, on one server.
fn set_up_users(name: Str) -> Customer {
  ((user, _), (signed_out, _)) = (invited(name), invited("old-{name}"))
  (director, (leaver, leaver_id)) = (signed_in("director"), invited("left-{name}"))
  expect signed_out.post("/_calls/sign_out", "").status() == 204
  Customer {
    people: [user],
    staff: [copy director],
    staff_only: [
      "/_calls/people/*",
      "/_calls/drafts/*",
      "/_calls/schedule/*",
      "/_calls/groups/* except /_calls/groups/list /_calls/groups/one",
      "/_calls/ledger/* except /_calls/ledger/statement /_calls/ledger/allowances",
    ],
    refused: [(signed_out, "/_calls/account/profile")],
    leavers: [(leaver, director.new_call(Server.people.set_disabled(leaver_id, true)))],
  }
}
