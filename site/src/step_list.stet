// The steps that a round has taken, with the results that they ended.
import locale
import ../../share/decisions { Decision, Result, Step }
import ../../share/korean_time
import ../../share/plans { Plan }
import ./explained_result { ExplainedResult }

pub view StepList(plan: Plan, decision: Decision) {
  <section>
    <hgroup>
      <h2>"Steps since the close"</h2>
      <p>"The oldest is first, and the names are as they were at the time."</p>
    </hgroup>
    <ol class="steps">
      for i, step in decision.steps key i {
        was = decision.standing_before(i)
        <li>
          <StepSummary plan={plan} step={step} was={was}/>
          if step.action is not :purchase(_) {
            <EarlierResult names={marked_names(plan, decision)} result={was}/>
          }
        </li>
      }
    </ol>
  </section>
}

view StepSummary(plan: Plan, step: Step, was: Result) {
  winner = plan.candidates[was.winner].name

  <div class="step">
    <h3>
      match step.action {
        :purchase(price) => "{winner} was bought for {plans.price_text(price)}"
        :strike(_) => "{winner} was struck"
        :set_aside(_) => "The round was set aside"
      }
    </h3>
    <p class="muted">"By {step.director_name}, on {korean_time.text(step.at)}"</p>
    if step.action is :strike(why) | :set_aside(why) {
      <p>"“{why}”"</p>
      <p>"{refunds_text(was)} {sequel_text(plan, step)}"</p>
    }
  </div>
}

fn refunds_text(was: Result) -> Text {
  refunds = was.lines
    .filter(line => line.charge > 0)
    .map(line => "{line.group_name} got back {line.charge.with_commas()}")

  if refunds.is_empty() { "There was nothing to refund." } else { "{locale.list(refunds)}." }
}

fn sequel_text(plan: Plan, step: Step) -> Text {
  if step.standing is some(next) {
    return "{plan.candidates[next.winner].name} won in its place."
  }

  if step.action is :strike(_) {
    "No candidate was left with a bid above 0, so the round was set aside."
  } else {
    "Nothing was chosen."
  }
}

// An earlier result is long, so its winner is marked wherever it's named.
fn marked_names(plan: Plan, decision: Decision) -> List<Text> {
  var names = plan.candidates.map(candidate => Text(candidate.name))
  for i in decision.struck() { names[i].add(" (struck)") }
  if decision.steps.last()?.action is some(:set_aside(_)) {
    names[decision.standing_before(decision.steps.size - 1).winner].add(" (set aside)")
  }

  names
}

view EarlierResult(names: List<Text>, result: Result) {
  var was_opened = false

  <details class="earlier" on.toggle={@was_opened = true}>
    <summary>"Earlier result, which no longer stands: {names[result.winner]}"</summary>
    if @was_opened {
      <div class="stack"><ExplainedResult result={result} names={names}/></div>
    }
  </details>
}
