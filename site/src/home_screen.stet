// The first screen has the round that's open, or else the last one to end, and what comes next.
import icons { Icon }
import ../../share/terms
import ../../src/account
import ../../src/rounds { Round }
import ./first_steps { FirstSteps }
import ./layout { Shell }
import ./round_screen { RoundView }

view HomeScreen() at "/" in Shell {
  live me = await Server.account.profile()
  live current = await Server.rounds.current()
  live next = await Server.rounds.next_draft()

  <title>"This round"</title>
  if @current is some(detail) {
    if detail.round.stage is not :open(_) {
      <ComingUp draft={@next} is_director={@me.is_director}/>
    }
    <RoundView key={detail.round.id} detail={detail} me={@me}/>
  } else if @me.is_director {
    <FirstSteps draft_id={@next?.id}/>
  } else {
    <ComingUp draft={@next} is_director={false}/>
    <div class="empty">
      <Icon name={icons.microscope}/>
      <h1>"The first round hasn't opened yet"</h1>
      <p>"When the director opens it, the candidates will be here."</p>
    </div>
  }
}

view ComingUp(draft: Round?, is_director: Bool) {
  if draft is some(round) {
    <p class="coming-up">
      <span>"A round for {terms.name(round.plan.term)} is being prepared."</span>
      <a href="/rounds/{round.id}">"See its candidates"</a>
    </p>
  } else if is_director {
    <p class="coming-up">
      <span>"No round is open."</span>
      <a href="/new-round">"Prepare the next round"</a>
    </p>
  }
}
