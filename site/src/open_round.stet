// A round that's taking bids.
import calls
import widgets/dialog
import widgets/relative_time { RelativeTime }
import ../../share/korean_time
import ../../share/refusals
import ../../src/account { Profile }
import ../../src/closing
import ../../src/rounds { Period, RoundDetail }
import ./bid_form { BidForm }
import ./candidates { CandidateList }
import ./schedule_forms { CancelDialog, ExtendDialog }
import ./statuses { RoundHeading }
import ./turnout { Turnout }

pub view OpenRound(detail: RoundDetail, period: Period, me: Profile) {
  live holdup = refusals.close_is_held_up(
    detail.participants.filter(it => it.placement is none).map(it => it.name)
  )
  round = detail.round

  <header>
    <hgroup>
      <RoundHeading round={round}/>
      <p>
        "Bidding closes "
        <RelativeTime at={period.closes_at}/>
        ", on "
        <strong>{korean_time.text(period.closes_at)}</strong> "."
      </p>
    </hgroup>
    if me.is_director {
      <OpenRoundButtons round_id={round.id} period={period} may_close={@holdup is none}/>
    }
  </header>
  if me.is_director and @holdup is some(why) { <p class="alert">{why}</p> }
  <div class="with-aside">
    if detail.ballot is some(ballot) {
      <BidForm round={round} ballot={ballot}/>
    } else {
      <div class="stack">
        <hgroup>
          <h2>"Candidates"</h2><p>"Each group's leader bids what these are worth to it."</p>
        </hgroup>
        <CandidateList candidates={round.plan.candidates}/>
      </div>
    }
    <Turnout participants={detail.participants}/>
  </div>
}

view OpenRoundButtons(round_id: Str, period: Period, may_close: Bool) {
  live decision = calls.deciding_on(period)
  var is_extending = false
  var is_canceling = false

  <div class="row">
    <button class="ghost" on.click={@is_canceling = true}>"Call it off"</button>
    <button on.click={@is_extending = true}>"Extend the deadline"</button>
    <button
      class="primary"
      disabled={not may_close}
      on.click={
        if await dialog.confirm(
          "Close the bidding now?",
          detail: "Every group has bid. The bids will be shown to everyone and the charges paid, which can't be undone.",
          accept: "Close and decide",
        ) {
          await Server.closing.close_early(round_id, @decision.seen)
        }
      }
    >
      "Close now"
    </button>
  </div>
  if @is_extending {
    <ExtendDialog
      round_id={round_id}
      closes_at={period.closes_at}
      on.close={@is_extending = false}
    />
  }
  if @is_canceling {
    <CancelDialog round_id={round_id} on.close={@is_canceling = false}/>
  }
}
