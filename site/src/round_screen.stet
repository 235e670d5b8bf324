// One round, at whatever stage it has reached.
import ../../share/korean_time
import ../../share/terms
import ../../src/account { Profile }
import ../../src/rounds { Round }
import ./candidates { CandidateList }
import ./draft_round { DraftRound }
import ./layout { Shell }
import ./open_round { OpenRound }

view RoundScreen(id: Text) at "/rounds/{id}" in Shell {
  live me = await Server.account.profile()
  live round = await Server.rounds.one(id)

  <title>{terms.name(@round.plan.term)}</title>
  <RoundView round={@round} me={@me}/>
}

pub view RoundView(round: Round, me: Profile) {
  match round.stage {
    :draft => <DraftRound round={round} is_director={me.is_director}/>
    :open(period) => <OpenRound round={round} period={period} me={me}/>
    :canceled(cancellation) => <UndecidedRound round={round} status="Canceled">
      "The director canceled this round on {korean_time.date_text(cancellation.at)}: “{cancellation.explanation}” Its bids were discarded unread, and nobody paid."
    </UndecidedRound>
  }
}

// A round that ended with no winner. `children` say why.
view UndecidedRound(round: Round, status: Str, children: view()) {
  <h1>"{terms.name(round.plan.term)} " <span class="badge">{status}</span></h1>
  <p class="alert">children()</p>
  <CandidateList candidates={round.plan.candidates}/>
}
