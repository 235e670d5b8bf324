// The lab's groups, and the credits that each has left.
import extra/data_table
import ../../share/terms
import ../../src/account
import ../../src/groups { ListedGroup }
import ../../src/ledger
import ./credit_forms { AllowanceDialog }
import ./group_forms { NewGroupDialog }
import ./layout { Shell }

view GroupsScreen() at "/groups" in Shell {
  live me = await Server.account.profile()
  live all_groups = await Server.groups.list()
  live given = await Server.ledger.allowances()
  var is_adding = false
  var is_giving = false

  <title>"Groups and credits"</title>
  <header>
    <hgroup>
      <h1>"Groups and credits"</h1>
      <p>
        if @given.first() is some(latest) {
          "The latest allowance was {latest.amount.with_commas()} each, for {terms.name(latest.term)}. "
        }
        if @given.first()?.carry_limit is some(limit) {
          "Each group carried over at most {limit.with_noun("credit", "credits")}."
        } else {
          "Credits that aren't spent carry over."
        }
      </p>
    </hgroup>
    if @me.is_director {
      <button on.click={@is_adding = true}>"Add a group"</button>
      <button class="primary" on.click={@is_giving = true}>"Give an allowance"</button>
    }
  </header>
  <GroupTable rows={@all_groups}/>
  if @is_adding { <NewGroupDialog on.close={@is_adding = false}/> }
  if @is_giving {
    <AllowanceDialog given={@given} all_groups={@all_groups} on.close={@is_giving = false}/>
  }
}

view GroupTable(rows: List<ListedGroup>) {
  live columns = [
    data_table.column("details.name", "Group"),
    data_table.column("leader_name", "Leader", cell_class: "leader"),
    data_table.column("credits", "Credits left", cell_class: "credits"),
  ]
  live table = data_table.table(rows, group => group.id, @columns, is_paged: false)
  live most_credits = rows.map(group => group.credits).max() else 0

  <data_table.Table table={@table} label="Groups" empty="There are no groups yet.">
    view cell(group, field) {
      match field {
        "details.name" => <span class="row">
          <a class="row-link" href="/groups/{group.id}">{group.details.name}</a>
          if group.is_retired { <span class="badge">"Retired"</span> }
        </span>
        "leader_name" => if group.leader_name is some(name) {
          {name}
        } else {
          <span class="muted">"Nobody"</span>
        }
        else => <span class="credit-level">
          <progress
            class="wide-only"
            aria-hidden="true"
            max={max(1, @most_credits)}
            value={group.credits}
          ></progress>
          <strong>{group.credits.with_commas()}</strong>
        </span>
      }
    }
  </data_table.Table>
}
