// The charts that explain an outcome: the totals, and the rerun without each group.
import icons { Icon }
import ./candidates { Letter }
import ./outcome { Outcome, Part }

// Each group keeps its color from one chart to the next.
pub view Swatch(group: Int) { <span class="swatch series-{group % 8 + 1}"></span> }

// Every bar is drawn against the highest total, so that the charts can be compared.
fn percent(amount: Int, outcome: Outcome) -> F64 {
  100.0 * F64(amount) / F64(max(1, outcome.highest_total()))
}

pub view TotalsChart(outcome: Outcome) {
  <ol class="totals">
    for i, name in outcome.candidates key i {
      <li class.winner={i == outcome.choice.winner}>
        <Letter position={outcome.positions[i]}/>
        <span class="name">{name}</span>
        <strong class="total">{outcome.choice.totals[i].with_commas()}</strong>
        <div class="bar" aria-hidden="true">
          for group, part in outcome.parts if part.amounts[i] > 0 key group {
            <span
              class="series-{group % 8 + 1}"
              style.width="{percent(part.amounts[i], outcome)}%"
              data-tip="{part.name}: {part.amounts[i].with_commas()}"
            ></span>
          }
        </div>
      </li>
    }
  </ol>
  <ul class="legend">
    for group, part in outcome.parts key group { <li><Swatch group={group}/>{part.name}</li> }
  </ul>
}

// The groups that pay come first.
pub view Reruns(outcome: Outcome) {
  live order = List.filled_by(outcome.parts.size, i => i).sorted_by(i => -outcome.parts[i].charge)

  <ul class="reruns">
    for group in @order { <RerunCard outcome={outcome} group={group}/> }
  </ul>
}

view RerunCard(outcome: Outcome, group: Int) {
  part = outcome.parts.get(group) else return

  <li class="card" class.tipped={part.effect is :tipped}>
    <header>
      <h3><Swatch group={group}/>"Without {part.name}"</h3>
      if part.effect is :tipped {
        <span class="badge tip"><Icon name={icons.scale}/>"Pays {part.charge.with_commas()}"</span>
      } else {
        <span class="badge">"Pays nothing"</span>
      }
    </header>
    <RerunChart outcome={outcome} part={part} group={group}/>
    <p class="verdict">{outcome.explain(part)}</p>
    if part.effect is :tipped { <ChargeSum outcome={outcome} part={part}/> }
  </li>
}

// The solid part of a bar is the others' total, and the outline is the bid that was taken out.
view RerunChart(outcome: Outcome, part: Part, group: Int) {
  <ol class="rerun-chart">
    for i, total in part.without.totals key i {
      <li class.leading={i == part.without.winner and total > 0}>
        <span data-tip={outcome.candidates[i]}>{outcome.letter(i)}</span>
        <div class="bar" aria-hidden="true">
          <span class="others" style.width="{percent(total, outcome)}%"></span>
          if part.amounts[i] > 0 {
            <span
              class="removed series-{group % 8 + 1}"
              style.width="{percent(part.amounts[i], outcome)}%"
            ></span>
          }
        </div>
        <span class="total">{total.with_commas()}</span>
      </li>
    }
  </ol>
}

view ChargeSum(outcome: Outcome, part: Part) {
  (best, winner) = (part.without.winner, outcome.choice.winner)

  <dl class="charge-sum">
    <dt>"The others' highest total, for {outcome.letter(best)}"</dt>
    <dd>{part.without.totals[best].with_commas()}</dd>
    <dt>"Their total for the winner, {outcome.letter(winner)}"</dt>
    <dd>"− {part.without.totals[winner].with_commas()}"</dd>
    <dt>"Charged, of its bid of {part.amounts[winner].with_commas()}"</dt>
    <dd>{part.charge.with_commas()}</dd>
  </dl>
}
