// The director's forms for a round that awaits purchase.
import extra/data_table
import ../../share/decisions { Decision, Result, Transfer }
import ../../share/plans { Candidate, Plan }
import ../../share/refusals
import ../../share/strikes
import ../../share/terms
import ../../src/groups
import ../../src/rounds { Round }
import ../../src/steps
import ./layout { Field, FormButtons, FormDialog }

type Kind = purchase | strike | set_aside

// The round as it was when a form was opened. A form that followed another director's strike would
// move on to the next winner.
data Seen { round_id: Text, plan: Plan, step_count: Size, standing: Result }

fn Seen.winner(self) -> Candidate { @plan.candidates[@standing.winner] }

pub view StepButtons(round: Round, decision: Decision) {
  var opened: (Kind, Seen)? = none

  if decision.status() is :awaiting_purchase and decision.standing() is some(standing) {
    seen = Seen { round_id: round.id, plan: round.plan, step_count: decision.steps.size, standing }
    <div class="row step-buttons">
      <button class="primary" on.click={@opened = (:purchase, seen)}>"Record the purchase"</button>
      <button on.click={@opened = (:strike, seen)}>"Strike the winner"</button>
      <button on.click={@opened = (:set_aside, seen)}>"Set the round aside"</button>
    </div>
  }
  if @opened is some((kind, seen)) {
    match kind {
      :purchase => <PurchaseDialog seen={seen} on.close={@opened = none}/>
      :strike => <StrikeDialog seen={seen} on.close={@opened = none}/>
      :set_aside => <SetAsideDialog seen={seen} on.close={@opened = none}/>
    }
  }
}

view PurchaseDialog(seen: Seen, on.close) {
  <FormDialog title="Record the purchase of {seen.winner().name}" on.close={on.close()}>
    <form
      on.submit={
        await Server.steps.record_purchase(seen.round_id, seen.step_count, form)
        on.close()
      }
    >
      <Field
        label="Price paid, in won"
        name="price"
        inputmode="numeric"
        required
        autocomplete="off"
      />
      <p class="muted">
        if seen.winner().price is some(price) { "It was listed at {plans.price_text(price)}. " }
        "No credits move, and this is final."
      </p>
      <FormButtons accept="Record it" on.cancel={on.close()}/>
    </form>
  </FormDialog>
}

view StrikeDialog(seen: Seen, on.close) {
  live next = strikes.decide_again(seen.standing, seen.plan.candidates.size)
  live current = Server.rounds.current()

  <FormDialog title="Strike {seen.winner().name}?" on.close={on.close()}>
    // allow(unchecked-edit): The reason starts blank, and the table only shows what will happen.
    <form
      on.submit={
        await Server.steps.strike(seen.round_id, seen.step_count, form)
        on.close()
      }
    >
      if @current is some(some(detail)) and detail.round.stage is :open(_) {
        <p class="alert warning">{refusals.strike_must_wait}</p>
      }
      <p class="forecast">
        if @next is some(chosen) {
          <strong>{seen.plan.candidates[chosen.winner].name}</strong>
          " will be chosen, from the same bids. This can't be undone."
        } else {
          "No other candidate is left with a bid above 0. {set_aside_text(seen.plan)}"
        }
      </p>
      <Transfers transfers={decisions.transfers(seen.standing, @next)}/>
      <Field label="Reason" name="explanation" required autocomplete="off"/>
      <p class="muted">"Everyone sees your reason."</p>
      <FormButtons accept="Strike it" on.cancel={on.close()}/>
    </form>
  </FormDialog>
}

view SetAsideDialog(seen: Seen, on.close) {
  <FormDialog title="Set this round aside?" on.close={on.close()}>
    // allow(unchecked-edit): The reason starts blank, and the table only shows what will happen.
    <form
      on.submit={
        await Server.steps.set_aside(seen.round_id, seen.step_count, form)
        on.close()
      }
    >
      <p class="forecast">{set_aside_text(seen.plan)}</p>
      <Transfers transfers={decisions.transfers(seen.standing, none)}/>
      <Field label="Reason" name="explanation" required autocomplete="off"/>
      <p class="muted">"Everyone sees your reason."</p>
      <FormButtons accept="Set it aside" on.cancel={on.close()}/>
    </form>
  </FormDialog>
}

fn set_aside_text(plan: Plan) -> Text {
  "The round will be set aside for good, and nothing will be chosen. {terms.name(plan.term)} can then have a new round, but no second allowance."
}

view Transfers(transfers: List<Transfer>) {
  live all_groups = Server.groups.list()
  live names = Map.of(@all_groups else [], group => (group.id, Text(group.details.name)))
  live columns = [
    data_table.column("group_name", "Group", sortable: false, cell_class: "wrap"),
    data_table.column("refund", "Refund", sortable: false, width: 120),
    data_table.column("charge", "New charge", sortable: false, width: 120),
  ]
  live table = data_table.table(transfers, row => row.group_id, @columns, is_paged: false)

  <data_table.Table table={@table} label="Refunds and new charges">
    view cell(row, field) {
      match field {
        "refund" => "{row.refund.with_commas()}"
        "charge" => "{row.charge.with_commas()}"
        else => "{@names.get(row.group_id) else row.group_name}"
      }
    }
  </data_table.Table>
}
