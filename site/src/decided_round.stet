// A round that chose an instrument: where it stands now, and why.
import icons { Icon }
import locale
import ../../share/decisions { Decision, Line, Result }
import ../../share/korean_time
import ../../share/plans { Plan }
import ../../src/account { Profile }
import ../../src/rounds { Round }
import ./explained_result { ExplainedResult }
import ./statuses { RoundHeading }
import ./step_forms { StepButtons }
import ./step_list { StepList }

pub view DecidedRound(round: Round, decision: Decision, me: Profile) {
  <header>
    <hgroup>
      <RoundHeading round={round}/>
      <p>
        if decision.was_early { "The director closed it early, on " } else { "It closed on " }
        "{korean_time.text(decision.at)}."
      </p>
    </hgroup>
    if decision.struck().size < round.plan.candidates.size {
      <a class="button" href="/rounds/{round.id}/what-if">"Try other bids"</a>
    }
  </header>
  if decision.standing() is some(standing) {
    <div class="winner-card">
      <Winner plan={round.plan} result={standing} status={decision.status()}/>
      if standing.lines.first_where(line => line.group_id == me.group?.id) is some(own) {
        <OwnCharge line={own}/>
      }
    </div>
  } else {
    <div class="set-aside about">
      <h2>"Nothing is chosen"</h2>
      <p>"This round was set aside, and each group has had back whatever it paid."</p>
    </div>
  }
  if me.is_director { <StepButtons round={round} decision={decision}/> }
  if decision.standing() is some(standing) {
    <ExplainedResult result={standing} names={round.plan.candidates.map(it => it.name)}/>
  }
  if not decision.steps.is_empty() { <StepList plan={round.plan} decision={decision}/> }
}

view Winner(plan: Plan, result: Result, status: decisions.Status) {
  live payers = result.lines.filter(line => line.charge > 0).map(line => line.group_name)
  live struck = result.struck.map(i => Text(plan.candidates[i].name))
  candidate = plan.candidates[result.winner]

  <div class="about">
    <p class="eyebrow">
      if status is :bought(price) {
        <Icon name={icons.package_check}/>"Bought for {plans.price_text(price)}"
      } else {
        <Icon name={icons.trophy}/>"The lab's choice, awaiting purchase"
      }
    </p>
    <h2>{candidate.name}</h2>
    if not candidate.description.is_blank() { <p class="muted">{candidate.description}</p> }
    <p class="payers">
      if @payers.is_empty() {
        "Nobody pays for it."
      } else {
        <mark>{locale.list(@payers)}</mark>
        " tipped it, and paid {result.lines.sum(line => line.charge).with_noun("credit", "credits")}"
        if @payers.size > 1 { " in all." } else { "." }
      }
    </p>
    if not @struck.is_empty() {
      <p class="decided-again muted">
        "{locale.list(@struck)} {if @struck.size > 1 { "were" } else { "was" }} struck, so the round was decided again from the same bids."
      </p>
    }
  </div>
}

view OwnCharge(line: Line) {
  <dl class="own-charge">
    <dt>"Your group paid"</dt>
    <dd>{line.charge.with_commas()}</dd>
    <dd class="muted">"That left {(line.credits_before - line.charge).with_commas()}"</dd>
  </dl>
}
