// One round, at whatever stage it has reached.
import ../../share/korean_time
import ../../share/terms
import ../../src/account { Profile }
import ../../src/rounds { Round, RoundDetail }
import ./candidates { CandidateList }
import ./decided_round { DecidedRound }
import ./draft_round { DraftRound }
import ./layout { Shell }
import ./leader_changes { LeaderChanges }
import ./open_round { OpenRound }
import ./statuses { RoundHeading }

view RoundScreen(id: Text) at "/rounds/{id}" in Shell {
  live me = await Server.account.profile()
  live detail = await Server.rounds.one(id)

  <title>{terms.name(@detail.round.plan.term)}</title>
  <RoundView detail={@detail} me={@me}/>
}

pub view RoundView(detail: RoundDetail, me: Profile) {
  round = detail.round

  match round.stage {
    :draft => <DraftRound round={round} is_director={me.is_director}/>
    :open(period) => <OpenRound detail={detail} period={period} me={me}/>
    :decided(decision) => <DecidedRound round={round} decision={decision} me={me}/>
    :lapsed(at) => <UndecidedRound round={round}>
      "This round closed on {korean_time.date_text(at)} with no bid above 0, so nothing was chosen."
    </UndecidedRound>
    :canceled(cancellation) => <UndecidedRound round={round}>
      "The director canceled this round on {korean_time.date_text(cancellation.at)}: “{cancellation.explanation}” Its bids were discarded unread, and nobody paid."
    </UndecidedRound>
  }
  if not detail.leader_changes.is_empty() { <LeaderChanges changes={detail.leader_changes}/> }
}

// A round that ended with no winner. `children` say why.
view UndecidedRound(round: Round, children: view()) {
  <RoundHeading round={round}/>
  <p class="alert">children()</p>
  <CandidateList candidates={round.plan.candidates}/>
}
