// Screens for trying out the rule, on an example or on a past round. Nothing here is saved.
import ../../share/terms
import ../../src/rounds
import ./layout { Shell }
import ./outcome { Bidder }
import ./sandbox { Sandbox }

const example_candidates: List<Text> = ["ALD system", "Electron microscope", "Probe station"]

const example_bidders: List<Bidder> = [
  Bidder { name: "Etch", amounts: [600, 0, 50] },
  Bidder { name: "Optics", amounts: [50, 550, 200] },
  Bidder { name: "Memory", amounts: [50, 300, 200] },
]

view PracticeScreen() at "/practice" in Shell {
  <title>"How it works"</title>
  <h1>"How it works"</h1>
  <div class="columns">
    <div>
      <h3>"Bid what it's worth to you"</h3>
      <p class="muted">
        "Each leader privately bids on every candidate, up to their group's credits. The highest total wins."
      </p>
    </div>
    <div>
      <h3>"Pay only if you tip it"</h3>
      <p class="muted">
        "The choice is rerun without your group. If the winner changes, you pay the others' highest total, minus their total for the winner."
      </p>
    </div>
    <div>
      <h3>"There's no need to bluff"</h3>
      <p class="muted">
        "Your bid helps decide what wins, but the others' bids set its price. Bidding low can lose you the instrument, and never makes it cheaper."
      </p>
    </div>
  </div>
  <Sandbox
    candidates={example_candidates}
    original={example_bidders}
    hint="Change any bid. Raise what Optics bids on B to 900, and it still pays 350. Lower that to 350, and A wins."
  />
}

view WhatIfScreen(id: Text) at "/rounds/{id}/what-if" in Shell {
  live detail = await Server.rounds.one(id)
  live plan = @detail.round.plan

  <title>"What if?"</title>
  <header>
    <h1>"What if {terms.name(@plan.term)} had gone differently?"</h1>
    <a class="button" href="/rounds/{id}">"Back to the round"</a>
  </header>
  if @detail.round.stage is :decided(decision) {
    struck = decision.struck()
    if struck.size == @plan.candidates.size {
      <p>"Every candidate was struck, so there's nothing left to bid on."</p>
    } else {
      <Sandbox
        candidates={@plan.candidates.map(candidate => candidate.name)}
        original={outcome.bidders_in(decision.lines)}
        struck={struck}
        hint="These are the real bids{if struck.is_empty() { "" } else { ", without what was struck" }}. Changing them here doesn't change the result or anyone's credits."
      />
    }
  } else {
    <p>"Only a round that has been decided can be replayed."</p>
  }
}
