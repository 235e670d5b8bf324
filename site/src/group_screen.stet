// One group, and its statement.
import extra/data_table
import widgets/dialog
import ../../share/korean_time
import ../../share/terms
import ../../src/account
import ../../src/groups { ListedGroup }
import ../../src/ledger { Reason, StatementLine }
import ./credit_forms { AdjustmentDialog }
import ./group_forms { EditGroupDialog }
import ./layout { Shell }

view GroupScreen(id: Text) at "/groups/{id}" in Shell {
  live me = await Server.account.profile()
  live group = await Server.groups.one(id)
  live lines = await Server.ledger.statement(id)
  live payments = paid_by_round(@lines)

  <title>{@group.details.name}</title>
  <header>
    <hgroup>
      <h1>{@group.details.name}</h1>
      <p>{leadership_of(@group)}</p>
    </hgroup>
    if @me.is_director { <GroupButtons group={@group}/> }
  </header>
  <dl class="stats">
    <div><dt>"Credits left"</dt><dd>{@group.credits.with_commas()}</dd></div>
    <div><dt>"Paid so far"</dt><dd>{@payments.sum().with_commas()}</dd></div>
    <div><dt>"Rounds tipped"</dt><dd>"{@payments.count(paid => paid > 0)}"</dd></div>
  </dl>
  <section>
    <h2>"Statement"</h2>
    <Statement lines={@lines}/>
  </section>
}

// Returns what a group has been charged for each round, less its refunds.
fn paid_by_round(lines: [StatementLine]) -> List<Int> {
  var paid = Map<Text, Int>()
  for line in lines {
    if line.reason is :charge(charge) | :refund(charge) {
      paid.get_or_insert(charge.round_id, 0) -= line.change
    }
  }

  paid.values()
}

fn leadership_of(group: ListedGroup) -> Text {
  if group.is_retired { return "This group is retired." }
  if group.leader_name is some(name) {
    "Led by {name}"
  } else {
    "It has no leader, so it can't bid."
  }
}

view GroupButtons(group: ListedGroup) {
  var is_editing = false
  var is_adjusting = false

  fn retire() {
    detail = "It will have no leader and get no allowance. You can bring it back later."
    if await dialog.confirm("Retire {group.details.name}?", detail: detail, accept: "Retire it") {
      await Server.groups.set_retired(group.id, true)
    }
  }

  <div class="row">
    if group.is_retired {
      <button class="ghost" on.click={await Server.groups.set_retired(group.id, false)}>
        "Bring back"
      </button>
    } else {
      <button class="ghost" on.click={await retire()}>"Retire"</button>
    }
    <button on.click={@is_editing = true}>"Edit name or leader"</button>
    <button on.click={@is_adjusting = true}>"Adjust credits"</button>
  </div>
  if @is_editing {
    <EditGroupDialog group={group} on.close={@is_editing = false}/>
  }
  if @is_adjusting {
    <AdjustmentDialog group={group} on.close={@is_adjusting = false}/>
  }
}

view Statement(lines: List<StatementLine>) {
  live columns = [
    data_table.column("reason", "What for", cell_class: "reason wrap", has_data: false),
    data_table.column("at", "Date", sortable: false, width: 130),
    data_table.column("change", "Change", sortable: false, width: 130, cell_class: "change"),
    data_table.column("balance", "Balance", sortable: false, width: 130, cell_class: "balance"),
  ]
  live table = data_table.table(lines, line => line.id, @columns, is_paged: false)

  <data_table.Table table={@table} label="Statement" empty="This group hasn't had any credits yet.">
    view cell(line, field) {
      match field {
        "reason" => <ReasonText reason={line.reason}/>
        "at" => "{korean_time.date_text(line.at)}"
        "change" => if line.change > 0 {
          <span class="success">"+{line.change.with_commas()}"</span>
        } else {
          "−{line.change.abs().with_commas()}"
        }
        else => "{line.balance.with_commas()}"
      }
    }
  </data_table.Table>
}

view ReasonText(reason: Reason) {
  match reason {
    :allowance(term) => "Allowance for {terms.name(term)}"
    :expiry(expiry) => {
      limit = expiry.carry_limit.with_commas()
      "Expired above the carry-over limit of {limit} for {terms.name(expiry.term)}"
    }
    :adjustment(explanation) => "Adjusted: {explanation}"
    :charge(charge) => <a href="/rounds/{charge.round_id}">
      "Tipped the choice of {charge.instrument}"
    </a>
    :refund(charge) => <a href="/rounds/{charge.round_id}">"Refund for {charge.instrument}"</a>
  }
}
