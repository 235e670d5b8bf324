// The director's forms for changing credits.
import fields
import extra/data_table
import widgets/toasts
import ../../share/credits { Credits, Losses }
import ../../share/refusals
import ../../share/terms
import ../../src/groups { ListedGroup }
import ../../src/ledger { ListedAllowance }
import ./layout { Field, FormButtons, FormDialog }
import ./statuses { WhileRoundIsOpen }

pub view AllowanceDialog(given: List<ListedAllowance>, all_groups: List<ListedGroup>, on.close) {
  // These are fixed as the dialog opens. If they followed another director's allowance, this form
  // would move on to the next term, and give that one too.
  var offered_terms =
    terms.from(Clock.now()).filter(term => not given.any(allowance => allowance.term == term))
  var usual_amount = given.first()?.amount else 1_000
  var carry_limit: Credits? = none
  live active_groups = all_groups.filter(group => not group.is_retired)
  live held = Map.of(@active_groups, group => (copy group.id, Credits(group.credits)))
  live losses = @carry_limit.map(limit => credits.losses_under(limit, @held)) else Map()

  <FormDialog title="Give an allowance" on.close={on.close()}>
    // allow(unchecked-edit): The last allowance is only a suggestion, and isn't replaced.
    <form
      on.submit={
        await Server.ledger.give_allowance(form, shown: @losses)
        toasts.show("Every group has its allowance.", kind: :success)
        on.close()
      }
    >
      <label>
        "Term"
        <select name="term">
          for term in @offered_terms {
            <option value={term}>{terms.name(term)}</option>
          }
        </select>
      </label>
      <Field
        label="Credits for each group"
        name="amount"
        value={@usual_amount}
        inputmode="numeric"
        required
      />
      <p class="muted">"It's added to what each group has left, and is given once a term."</p>
      <Field
        label="Most that each group carries over"
        name="carry_limit"
        value={edit @carry_limit}
        inputmode="numeric"
        autocomplete="off"
      />
      <p class="muted">
        "Anything above this expires first. Leave it blank to carry everything over."
      </p>
      if @carry_limit is not none { <LossTable losses={@losses} all_groups={all_groups}/> }
      <FormButtons accept="Give to every group" on.cancel={on.close()}/>
    </form>
  </FormDialog>
}

data LossRow { group_id: Text, group_name: Text, amount: Credits }

LossRow is fields.Fields

view LossTable(losses: Losses, all_groups: List<ListedGroup>) {
  live rows = all_groups.filter_map(group => {
    LossRow { group_id: group.id, group_name: group.details.name, amount: try losses.get(group.id) }
  })

  live columns = [
    data_table.column("group_name", "Group", sortable: false, cell_class: "wrap"),
    data_table.column("amount", "Would lose", sortable: false, width: 130),
  ]
  live table = data_table.table(@rows, row => row.group_id, @columns, is_paged: false)

  <WhileRoundIsOpen>
    if not losses.is_empty() { <p class="alert warning">{refusals.expiry_must_wait}</p> }
  </WhileRoundIsOpen>
  if losses.is_empty() {
    <p>"No group would lose any credits."</p>
  } else {
    <data_table.Table table={@table} label="Credits that would expire">
      view cell(row, field) {
        if field == "amount" { "{row.amount.with_commas()}" } else { {row.group_name} }
      }
    </data_table.Table>
  }
}

pub view AdjustmentDialog(group: ListedGroup, on.close) {
  <FormDialog title="Adjust the credits of {group.details.name}" on.close={on.close()}>
    <form
      on.submit={
        await Server.ledger.adjust(group.id, form)
        on.close()
      }
    >
      <label>
        "Change"
        <select name="direction">
          <option value="give">"Give credits"</option>
          <option value="take_back">"Take credits back"</option>
        </select>
      </label>
      <Field label="Credits" name="amount" inputmode="numeric" required autocomplete="off"/>
      <Field label="Reason" name="explanation" required autocomplete="off"/>
      <p class="muted">"Everyone in the lab can read this on the group's statement."</p>
      <FormButtons accept="Adjust" on.cancel={on.close()}/>
    </form>
  </FormDialog>
}
