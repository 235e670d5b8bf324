// Where a leader says what each candidate is worth to their group.
import editing { Draft }
import icons { Icon }
import page { Window }
import widgets/toasts
import ../../share/credits { Credits }
import ../../share/korean_time
import ../../src/bids { Ballot }
import ../../src/rounds { Round }
import ./candidates { CandidateRow }

pub view BidForm(round: Round, ballot: Ballot) {
  var draft = Draft.of(ballot.amounts)
  live typed = @draft.value()
  live is_saved = ballot.is_mine and @typed == ballot.amounts

  // A browser may keep the whole page for Back, so the form starts afresh as the page is left.
  var departures = 0
  task count_departures {
    loop {
      await Window.wait_for(["pagehide"])
      @departures += 1
    }
  }

  // Labs share their computers, so the browser mustn't keep what's typed here.
  <form
    edits={edit @draft}
    key={"{round.id} {ballot.group.group_id} {@departures}"}
    data-never-store=""
    on.submit={
      await Server.bids.place(round.id, ballot.group.group_id, form)
      toasts.show("Your bid is sealed.", kind: :success)
    }
  >
    <hgroup>
      <h2>"What is each worth to {ballot.group.name}?"</h2>
      <p>
        "Bid up to " <strong>{ballot.group.credits.with_commas()}</strong>
        " on each. Only one can win, so your bids aren't added together."
      </p>
    </hgroup>
    <ol class="candidates">
      for i, candidate in round.plan.candidates if i < @draft.size {
        <CandidateRow candidate={candidate} position={i}>
          // allow(old-index): An open round's candidates never move.
          <AmountField name={candidate.name} amount={edit @draft[i]} limit={ballot.group.credits}/>
        </CandidateRow>
      }
    </ol>
    <div class="bid-bar">
      <div>
        <BidStatus ballot={ballot} is_saved={@is_saved}/>
        if @typed is some(amounts) {
          <small class="at-risk">
            "The most that you could pay is {most_at_risk(amounts).with_commas()}, and you pay nothing unless you tip the result."
          </small>
        }
      </div>
      <button class="primary">
        <Icon name={icons.lock}/>
        if ballot.group.placement is none { "Seal the bid" } else { "Replace the bid" }
      </button>
    </div>
  </form>
}

// Adding the same to every bid changes nothing, so only the gap between them can be charged.
fn most_at_risk(amounts: [Credits]) -> Int { (amounts.max() else 0) - (amounts.min() else 0) }

// Stet puts unsaved typing back after Back, and quotes it in a notice if its form goes. It does
// neither with a one-time code, so both inputs say that they hold one.
view AmountField(name: Str, edit amount: Draft<Credits>, limit: Int) {
  var field_id = page.uuid()
  var is_touched = false
  live entered = @amount.value() else 0

  <div class="amount">
    <label class="input">
      <input
        id="bid-{@field_id}"
        aria-label="Bid for {name}"
        inputmode="numeric"
        autocomplete="one-time-code"
        required
        value={edit @amount}
      />
      <span class="muted">"credits"</span>
    </label>
    // Scrolling mustn't change a bid. So the slider ignores a finger or a pen, and passes on the
    // focus, with which it would take Page Down and the like.
    <input
      type="range"
      aria-label="Slider for {name}"
      autocomplete="one-time-code"
      tabindex="-1"
      min="0"
      max={limit}
      value={min(@entered, limit)}
      on.pointerdown={@is_touched = event.touch or event.pen}
      on.pointerup={Window.focus("bid-{@field_id}")}
      on.input={if not @is_touched and Credits.of(value) is some(slid) { @amount.set(slid) }}
    />
    if @entered > limit {
      <small class="danger">"You have only {limit.with_commas()}."</small>
    }
  </div>
}

view BidStatus(ballot: Ballot, is_saved: Bool) {
  <p role="status">
    match ballot.group.placement {
      none => <span class="status warning">"Your group hasn't bid yet."</span>
      some(placement) => if is_saved {
        <span class="status success">"Sealed on {korean_time.text(placement.at)}"</span>
      } else if ballot.is_mine {
        <span class="status warning">"These changes aren't sealed yet."</span>
      } else {
        <span class="status warning">
          "{placement.by_name} sealed your group's bid, so you can't read it or change it."
        </span>
      }
    }
  </p>
}
