// The director's forms for changing credits.
import widgets/toasts
import ../../share/terms
import ../../src/groups { ListedGroup }
import ../../src/ledger { ListedAllowance }
import ./layout { Field, FormButtons, FormDialog }

pub view AllowanceDialog(given: List<ListedAllowance>, on.close) {
  // These are fixed as the dialog opens. If they followed another director's allowance, this form
  // would move on to the next term, and give that one too.
  var offered_terms =
    terms.from(Clock.now()).filter(term => not given.any(allowance => allowance.term == term))
  var usual_amount = given.first()?.amount else 1_000

  <FormDialog title="Give an allowance" on.close={on.close()}>
    // allow(unchecked-edit): The last allowance is only a suggestion, and isn't replaced.
    <form
      on.submit={
        await Server.ledger.give_allowance(form)
        toasts.show("Every group has its allowance.", kind: :success)
        on.close()
      }
    >
      <label>
        "Term"
        <select name="term">
          for term in @offered_terms {
            <option value={term}>{terms.name(term)}</option>
          }
        </select>
      </label>
      <Field
        label="Credits for each group"
        name="amount"
        value={@usual_amount}
        inputmode="numeric"
        required
      />
      <p class="muted">"It's added to what each group has left, and is given once a term."</p>
      <FormButtons accept="Give to every group" on.cancel={on.close()}/>
    </form>
  </FormDialog>
}

pub view AdjustmentDialog(group: ListedGroup, on.close) {
  <FormDialog title="Adjust the credits of {group.details.name}" on.close={on.close()}>
    <form
      on.submit={
        await Server.ledger.adjust(group.id, form)
        on.close()
      }
    >
      <label>
        "Change"
        <select name="direction">
          <option value="give">"Give credits"</option>
          <option value="take_back">"Take credits back"</option>
        </select>
      </label>
      <Field label="Credits" name="amount" inputmode="numeric" required autocomplete="off"/>
      <Field label="Reason" name="explanation" required autocomplete="off"/>
      <p class="muted">"Everyone in the lab can read this on the group's statement."</p>
      <FormButtons accept="Adjust" on.cancel={on.close()}/>
    </form>
  </FormDialog>
}
