// One round, at whatever stage it has reached.
import ../../share/terms
import ../../src/account
import ../../src/rounds
import ./draft_round { DraftRound }
import ./layout { Shell }

view RoundScreen(id: Text) at "/rounds/{id}" in Shell {
  live me = await Server.account.profile()
  live round = await Server.rounds.one(id)

  <title>{terms.name(@round.plan.term)}</title>
  match @round.stage {
    :draft => <DraftRound round={@round} is_director={@me.is_director}/>
  }
}
