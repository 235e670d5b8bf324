// The lab's groups.
import icons { Icon }
import extra/data_table
import widgets/menus { Menu, MenuItem }
import ../../src/account
import ../../src/groups { ListedGroup }
import ./group_forms { EditGroupDialog, NewGroupDialog }
import ./layout { Shell }

view GroupsScreen() at "/groups" in Shell {
  live me = await Server.account.profile()
  live all_groups = await Server.groups.list()
  var is_adding = false
  var edited_id: Text? = none

  <title>"Groups"</title>
  <header>
    <h1>"Groups"</h1>
    if @me.is_director {
      <button on.click={@is_adding = true}>"Add a group"</button>
    }
  </header>
  <GroupTable rows={@all_groups} may_change={@me.is_director} on.change={@edited_id = value}/>
  if @is_adding { <NewGroupDialog on.close={@is_adding = false}/> }
  if @all_groups.first_where(group => group.id == @edited_id) is some(group) {
    <EditGroupDialog group={group} on.close={@edited_id = none}/>
  }
}

view GroupTable(rows: List<ListedGroup>, may_change: Bool, on.change: Text) {
  live columns = [
    data_table.column("details.name", "Group"),
    data_table.column("leader_name", "Leader", cell_class: "leader"),
    data_table.actions_column("Changes"),
  ]
  live table = data_table.table(rows, group => group.id, @columns, is_paged: false)

  <data_table.Table table={@table} label="Groups" empty="There are no groups yet.">
    view cell(group, field) {
      match field {
        "actions" => if may_change {
          <Menu class="ghost icon small" aria-label="Change {group.details.name}">
            view label() { <Icon name={icons.ellipsis}/> }
            <MenuItem on.click={on.change(group.id)}>"Edit name or leader"</MenuItem>
          </Menu>
        }
        else => "{@table.cell_text(group, field)}"
      }
    }
  </data_table.Table>
}
