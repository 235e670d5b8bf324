// A round that hasn't opened yet.
import calls
import router
import widgets/dialog
import ../../src/drafts
import ../../src/rounds { Round }
import ./candidates { CandidateList }
import ./schedule_forms { OpenDialog }
import ./statuses { RoundHeading }

pub view DraftRound(round: Round, is_director: Bool) {
  <header>
    <hgroup>
      <RoundHeading round={round}/>
      <p>"Bidding hasn't opened, and these candidates may still change."</p>
    </hgroup>
    if is_director { <DraftButtons round={round}/> }
  </header>
  <CandidateList candidates={round.plan.candidates}/>
}

view DraftButtons(round: Round) {
  live decision = calls.deciding_on(round.plan)
  var is_opening = false

  <div class="row">
    <button
      class="ghost"
      on.click={
        if await dialog.confirm("Delete this draft?", accept: "Delete it", is_destructive: true) {
          await Server.drafts.delete(round.id, @decision.seen)
          router.replace("/rounds")
        }
      }
    >
      "Delete"
    </button>
    <a class="button" href="/rounds/{round.id}/edit">"Edit"</a>
    <button class="primary" on.click={@is_opening = true}>"Open the bidding"</button>
  </div>
  if @is_opening {
    <OpenDialog round={round} on.close={@is_opening = false}/>
  }
}
