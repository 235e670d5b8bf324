import server/scenarios
import ./main { play }

// The calls that secrecy_proof.stet covers.
const proved_calls: List<Text> = [
  "account/profile", "groups/list", "groups/one", "ledger/statement", "ledger/allowances",
  "rounds/list", "rounds/one", "rounds/current", "rounds/next_draft", "rounds/free_terms",
  "bids/place", "ledger/adjust", "schedule/cancel", "groups/add", "groups/update",
  "groups/set_retired", "people/set_role", "closing/close_early", "steps/strike",
]

// These have no reason to look at a bid's amounts, and are only tried by access.tests. An
// invitation only looks at who has bid in `people.give_role`, which the proof of `set_role` covers.
const tested_calls: List<Text> = [
  "account/rename", "account/change_password", "account/sign_in", "reset/send_link",
  "reset/set_password", "people/list", "people/invite", "people/withdraw", "people/set_disabled",
  "ledger/give_allowance", "drafts/add", "drafts/update", "drafts/delete", "schedule/open",
  "schedule/extend", "steps/record_purchase", "steps/set_aside", "sign_out", "session", "live",
]

// Any code can test a guess at a sealed bid with `==`, and access.tests may not hit on the guess.
// So a call that looks at `db.bids` has to go into the proof before it's listed here.
test "no call has been added without a thought for the sealed bids" with scenarios {
  play(() => {
    served = scenarios.served_routes()
      .filter_map(((_, path)) => path.strip_prefix("/_calls/").map(name => Text(name)))
    expect served.sorted() == (proved_calls + tested_calls).sorted()
  })
}
