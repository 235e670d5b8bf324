// The director's forms for adding a group and editing one.
import editing { Draft }
import ../../share/refusals
import ../../src/groups { Details, ListedGroup }
import ../../src/people
import ../../src/rounds
import ./layout { Field, FormButtons, FormDialog }

pub view NewGroupDialog(on.close) {
  var draft = Draft<Details>.blank()

  <FormDialog title="Add a group" on.close={on.close()}>
    <form
      edits={edit @draft}
      key={1}
      on.submit={
        _ = await Server.groups.add(form)
        on.close()
      }
    >
      <GroupFields details={edit @draft}/>
      <FormButtons accept="Add" on.cancel={on.close()}/>
    </form>
  </FormDialog>
}

pub view EditGroupDialog(group: ListedGroup, on.close) {
  var draft = Draft.of(group.details)
  live current = Server.rounds.current()
  live has_bid = @current is some(some(detail))
    and detail.participants.any(it => it.group_id == group.id and it.placement is not none)

  <FormDialog title="Edit {group.details.name}" on.close={on.close()}>
    <form
      edits={edit @draft}
      key={group.id}
      on.submit={
        await Server.groups.update(group.id, form)
        on.close()
      }
    >
      <GroupFields details={edit @draft}/>
      if @has_bid {
        <p class="alert">{refusals.leader_is_kept(group.details.name)}</p>
      }
      <FormButtons accept="Save" on.cancel={on.close()}/>
    </form>
  </FormDialog>
}

view GroupFields(edit details: Draft<Details>) {
  live everyone = Server.people.list()

  <Field label="Name" value={edit @details.name} required autocomplete="off"/>
  if @everyone is some(everyone) {
    <label>
      "Leader"
      <select value={edit @details.leader_id}>
        <option value="">"Nobody yet"</option>
        for person in everyone if person.role is :member {
          // The address comes first, since two people may share a name, and anyone can take any.
          <option value={person.id} disabled={person.is_disabled}>
            "{person.email} ({person.name})"
          </option>
        }
      </select>
    </label>
  }
  <p class="muted">"Only the leader can bid for the group. Invite them under People first."</p>
}
