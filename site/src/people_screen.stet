// The director's list of accounts. For anyone else the query is refused, and they get the error
// page.
import icons { Icon }
import extra/data_table
import widgets/menus { Menu, MenuItem }
import widgets/toasts
import ../../src/people { Invitee, Person }
import ../../src/roles { Role }
import ./layout { Field, FormButtons, FormDialog, Shell }

view PeopleScreen() at "/people" in Shell {
  live everyone = await Server.people.list()
  live columns = [
    data_table.column("name", "Name"),
    data_table.column("email", "Email"),
    data_table.column("role", "Role"),
    data_table.actions_column("Changes"),
  ]
  live table = data_table.table(
    @everyone,
    person => person.id,
    @columns,
    default_sort: "name",
    is_paged: false,
  )
  var is_inviting = false

  <title>"People"</title>
  <header>
    <hgroup>
      <h1>"People"</h1>
      <p>"Everyone here can read the results. To let someone bid, make them a group's leader."</p>
    </hgroup>
    <button class="primary" on.click={@is_inviting = true}>"Invite someone"</button>
  </header>
  <data_table.Table table={@table} label="People">
    view cell(person, field) {
      match field {
        "role" => <RoleBadges person={person}/>
        "actions" => if person.may_change { <PersonMenu person={person}/> }
        else => "{@table.cell_text(person, field)}"
      }
    }
  </data_table.Table>
  if @is_inviting { <InviteDialog on.close={@is_inviting = false}/> }
}

view RoleBadges(person: Person) {
  <span class="row">
    if person.role is :director { "Director" } else { "Member" }
    if person.is_invited { <span class="badge warning">"Invited"</span> }
    if person.is_disabled { <span class="badge danger">"Disabled"</span> }
  </span>
}

view PersonMenu(person: Person) {
  live other_role: Role = if person.role is :director { :member } else { :director }

  <Menu class="ghost icon small" aria-label="Change {person.email}">
    view label() { <Icon name={icons.ellipsis}/> }
    <MenuItem on.click={report(await Server.people.set_role(person.id, @other_role))}>
      "Make a {@other_role.name}"
    </MenuItem>
    <MenuItem
      on.click={report(await Server.people.set_disabled(person.id, not person.is_disabled))}
    >
      if person.is_disabled { "Enable" } else { "Disable" }
    </MenuItem>
    if person.is_invited {
      <MenuItem on.click={await Server.people.withdraw(person.id)}>"Withdraw invitation"</MenuItem>
    }
  </Menu>
}

// Nothing else says who they were, so this stays until it's dismissed.
fn report(withdrawn: [Invitee]) {
  if withdrawn.is_empty() { return }
  listed = withdrawn.map(it => "{it.name} ({it.email})").join(", ")
  toasts.show(
    "These invitations to be a director were withdrawn: {listed}. You can invite them again.",
    kind: :warning,
    duration: 0s,
  )
}

view InviteDialog(on.close) {
  <FormDialog title="Invite someone" on.close={on.close()}>
    <form
      on.submit={
        await Server.people.invite(form)
        toasts.show("The invitation is on its way.", kind: :success)
        on.close()
      }
    >
      <Field label="Their name" name="name" required autocomplete="off"/>
      <Field label="Their email" name="email" type="email" required autocomplete="off"/>
      <label>
        "Their role"
        <select name="role">
          for role in Role.all { <option value={role}>{role.name}</option> }
        </select>
      </label>
      <p class="muted">"A director can demote or disable any other director, including you."</p>
      <FormButtons accept="Send invitation" on.cancel={on.close()}/>
    </form>
  </FormDialog>
}
