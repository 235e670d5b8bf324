// The director's forms for opening a round, extending it and canceling it.
import calls
import locale
import ../../share/korean_time
import ../../share/terms
import ../../src/groups
import ../../src/ledger
import ../../src/rounds { Round }
import ../../src/schedule
import ./layout { Field, FormButtons, FormDialog }

pub view OpenDialog(round: Round, on.close) {
  live decision = calls.deciding_on(round.plan)
  live all_groups = Server.groups.list()
  live left_out = (@all_groups else [])
    .filter(group => not group.is_retired and (group.leader_name is none or group.credits == 0))
    .map(group => "{group.details.name}")
  live allowances = Server.ledger.allowances()
  var in_a_week = Clock.now() + 7 * 24h

  <FormDialog title="Open the bidding" on.close={on.close()}>
    <form on.submit={await Server.schedule.open(round.id, @decision.seen, form)}>
      <DeadlineFields suggested={@in_a_week}/>
      <p class="muted">
        "The round closes by itself at that time. Once it's open, its candidates can't change."
      </p>
      if @allowances is some(given) and not given.any(it => it.term == round.plan.term) {
        <p class="alert warning">
          "You haven't given the allowance for {terms.name(round.plan.term)} yet."
        </p>
      }
      if not @left_out.is_empty() {
        <p class="alert warning">
          "No leader or no credits to bid with: {locale.list(@left_out)}."
        </p>
      }
      <FormButtons accept="Open" on.cancel={on.close()}/>
    </form>
  </FormDialog>
}

pub view ExtendDialog(round_id: Str, closes_at: Moment, on.close) {
  // This is fixed as the dialog opens, or it would add a day to another director's extension.
  var a_day_later = closes_at + 24h

  <FormDialog title="Extend the deadline" on.close={on.close()}>
    // allow(unchecked-edit): The server refuses an earlier time, so this can't undo an extension.
    <form
      on.submit={
        await Server.schedule.extend(round_id, form)
        on.close()
      }
    >
      <DeadlineFields suggested={@a_day_later}/>
      <p class="muted">"It's now {korean_time.text(closes_at)}, and can only move later."</p>
      <FormButtons accept="Extend" on.cancel={on.close()}/>
    </form>
  </FormDialog>
}

view DeadlineFields(suggested: Moment) {
  <div class="pair">
    <Field label="Last day" name="day" type="date" value={korean_time.date(suggested)} required/>
    <Field label="Time in Korea" name="hour" type="time" value="18:00" required/>
  </div>
}

pub view CancelDialog(round_id: Str, on.close) {
  <FormDialog title="Cancel this round?" on.close={on.close()}>
    <form on.submit={await Server.schedule.cancel(round_id, form)}>
      <Field label="Reason" name="explanation" required autocomplete="off"/>
      <p class="muted">
        "The bids are discarded unread, and nobody pays. Everyone sees your reason."
      </p>
      <footer>
        <button type="button" on.click={on.close()}>"Keep it open"</button>
        <button class="danger">"Cancel the round"</button>
      </footer>
    </form>
  </FormDialog>
}
