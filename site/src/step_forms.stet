// The director's forms for a round that awaits purchase.
import extra/data_table
import ../../share/decisions { Decision, Result, Transfer }
import ../../share/plans { Candidate, Plan }
import ../../share/refusals
import ../../share/strikes
import ../../share/terms
import ../../src/groups
import ../../src/rounds { Round }
import ../../src/steps
import ./layout { Field, FormButtons, FormDialog }
import ./statuses { WhileRoundIsOpen }

type Kind = purchase | strike | set_aside

// The round as it was when a form was opened. A form that followed another director's strike would
// move on to the next winner.
data Snapshot { round_id: Text, plan: Plan, step_count: Size, standing: Result }

fn Snapshot.winner(self) -> Candidate { @plan.candidates[@standing.winner] }

pub view StepButtons(round: Round, decision: Decision) {
  var opened: (Kind, Snapshot)? = none

  if decision.status() is :awaiting_purchase and decision.standing() is some(standing) {
    shown = Snapshot {
      round_id: round.id,
      plan: round.plan,
      step_count: decision.steps.size,
      standing,
    }
    <div class="row step-buttons">
      <button class="primary" on.click={@opened = (:purchase, shown)}>"Record the purchase"</button>
      <button on.click={@opened = (:strike, shown)}>"Strike the winner"</button>
      <button on.click={@opened = (:set_aside, shown)}>"Set the round aside"</button>
    </div>
  }
  if @opened is some((kind, shown)) {
    match kind {
      :purchase => <PurchaseDialog shown={shown} on.close={@opened = none}/>
      :strike => <StrikeDialog shown={shown} on.close={@opened = none}/>
      :set_aside => <SetAsideDialog shown={shown} on.close={@opened = none}/>
    }
  }
}

view PurchaseDialog(shown: Snapshot, on.close) {
  <FormDialog title="Record the purchase of {shown.winner().name}" on.close={on.close()}>
    <form
      on.submit={
        await Server.steps.record_purchase(shown.round_id, shown.step_count, form)
        on.close()
      }
    >
      <Field
        label="Price paid, in won"
        name="price"
        inputmode="numeric"
        required
        autocomplete="off"
      />
      <p class="muted">
        if shown.winner().price is some(price) { "It was listed at {plans.price_text(price)}. " }
        "No credits move, and this is final."
      </p>
      <FormButtons accept="Record it" on.cancel={on.close()}/>
    </form>
  </FormDialog>
}

view StrikeDialog(shown: Snapshot, on.close) {
  live next = strikes.decide_again(shown.standing, shown.plan.candidates.size)

  <FormDialog title="Strike {shown.winner().name}?" on.close={on.close()}>
    // allow(unchecked-edit): The reason starts blank, and the table only shows what will happen.
    <form
      on.submit={
        await Server.steps.strike(shown.round_id, shown.step_count, form)
        on.close()
      }
    >
      <WhileRoundIsOpen><p class="alert warning">{refusals.strike_must_wait}</p></WhileRoundIsOpen>
      <p class="forecast">
        if @next is some(chosen) {
          <strong>{shown.plan.candidates[chosen.winner].name}</strong>
          " will be chosen, from the same bids. This can't be undone."
        } else {
          "No other candidate is left with a bid above 0. {set_aside_text(shown.plan)}"
        }
      </p>
      <Transfers transfers={decisions.transfers(shown.standing, @next)}/>
      <Field label="Reason" name="explanation" required autocomplete="off"/>
      <p class="muted">"Everyone sees your reason."</p>
      <FormButtons accept="Strike it" on.cancel={on.close()}/>
    </form>
  </FormDialog>
}

view SetAsideDialog(shown: Snapshot, on.close) {
  <FormDialog title="Set this round aside?" on.close={on.close()}>
    // allow(unchecked-edit): The reason starts blank, and the table only shows what will happen.
    <form
      on.submit={
        await Server.steps.set_aside(shown.round_id, shown.step_count, form)
        on.close()
      }
    >
      <p class="forecast">{set_aside_text(shown.plan)}</p>
      <Transfers transfers={decisions.transfers(shown.standing, none)}/>
      <Field label="Reason" name="explanation" required autocomplete="off"/>
      <p class="muted">"Everyone sees your reason."</p>
      <FormButtons accept="Set it aside" on.cancel={on.close()}/>
    </form>
  </FormDialog>
}

fn set_aside_text(plan: Plan) -> Text {
  "The round will be set aside for good, and nothing will be chosen. {terms.name(plan.term)} can then have a new round, but no second allowance."
}

view Transfers(transfers: List<Transfer>) {
  live all_groups = Server.groups.list()
  live names = Map.of(@all_groups else [], group => (group.id, Text(group.details.name)))
  live columns = [
    data_table.column("group_name", "Group", sortable: false, cell_class: "wrap"),
    data_table.column("refund", "Refund", sortable: false, width: 120),
    data_table.column("charge", "New charge", sortable: false, width: 120),
  ]
  live table = data_table.table(transfers, row => row.group_id, @columns, is_paged: false)

  <data_table.Table table={@table} label="Refunds and new charges">
    view cell(row, field) {
      match field {
        "refund" => "{row.refund.with_commas()}"
        "charge" => "{row.charge.with_commas()}"
        else => "{@names.get(row.group_id) else row.group_name}"
      }
    }
  </data_table.Table>
}
