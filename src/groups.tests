import test_tabs { css }
import server/scenarios { anonymous, wait }
import ./account { UserName, signed_in }
import ./lab { fall, new_lab, start_round }
import ./ledger
import ./main { play }
import ./people { id_of, invited }
import ./rounds

test "a director adds a group and changes its leader, and members see it"
    with scenarios, test_tabs {
  play(() => {
    ((ann, _), _) = (invited("ann"), invited("bo"))
    (office, bench) = (signed_in("director").open_tab("/groups"), ann.open_tab("/groups"))
    expect bench.is_visible("There are no groups yet.") and not bench.is_visible("Add a group")
    office.click("Add a group")
    office.type("Name", "Etch")
    office.type("Leader", "ann@example.com (ann)")
    office.click("Add")
    wait(5s)
    expect bench.texts(css("td.leader")) == ["ann"]
    expect bench.texts(css(".who small")) == ["Leads Etch"]

    office.click("Etch")
    office.click("Edit name or leader")
    office.type("Leader", "bo@example.com (bo)")
    office.click("Save")
    wait(5s)
    expect bench.texts(css("td.leader")) == ["bo"]
    expect bench.texts(css(".who small")) == ["Member"]
  })
}

test "two people with the same name can be told apart as a leader is chosen"
    with scenarios, test_tabs {
  play(() => {
    director = signed_in("director")
    for email in ["kim1@example.com", "kim2@example.com"] {
      director.send(Server.people.invite("김민수", email, :member))
    }

    office = director.open_tab("/groups")
    office.click("Add a group")
    expect Set.of(office.texts(css("option"))).size == 3  // with "Nobody yet"
  })
}

// Anyone can choose their own name, but not their address. It has to come first, since a list may
// cut off the end of a long name.
test "a leader is chosen by their address, whatever someone else calls themselves"
    with scenarios, test_tabs {
  set_time_limit(2m)
  alias: UserName = each("ann", "ann@example.com", "ann@example.com (ann)", "ann (ann@example.com)")
  is_new_group = each(true, false)
  play(() => {
    (director, (eve, _), (ann, _)) = (signed_in("director"), invited("eve"), invited("ann"))
    _ = eve.send(Server.account.rename(Edit.of("eve", alias)))
    etch = director.send(Server.groups.add(Details { name: "Etch", leader_id: none }))
    office = director.open_tab(if is_new_group { "/groups" } else { "/groups/{etch}" })
    office.click(if is_new_group { "Add a group" } else { "Edit name or leader" })
    office.type("Name", "Optics")
    hers = office.texts(css("option")).filter(label => label.starts_with("ann@example.com"))
    expect hers.size == 1
    office.type("Leader", hers[0])
    office.click(if is_new_group { "Add" } else { "Save" })
    expect ann.send(Server.account.profile()).group?.name == "Optics"
  })
}

test "a group needs a name of its own, and a leader who is free to lead it" with scenarios {
  play(() => {
    (director, (_, ann_id)) = (signed_in("director"), invited("ann"))
    _ = director.send(Server.groups.add(Details { name: "Etch", leader_id: ann_id }))
    (_, bo_id) = invited("bo")
    _ = director.send(Server.people.set_disabled(bo_id, true))
    mistakes: List<(Details, Text)> = [
      (Details { name: "Optics", leader_id: bo_id }, "The account of bo is disabled."),
      (Details { name: " etch", leader_id: none }, "There's already a group with that name."),
      (Details { name: "Optics", leader_id: ann_id }, "ann already leads Etch."),
      (Details { name: "Optics", leader_id: "nobody" }, "That person is no longer in the lab."),
      (
        Details { name: "Optics", leader_id: id_of(director, "director") },
        "A director can't lead a group.",
      ),
    ]

    for (details, message) in mistakes {
      expect director.send(Server.groups.add(details)) fails e and e.message == message
    }

    expect director.send(Server.people.set_role(ann_id, :director)) fails e
      and e.message == "ann leads Etch. Give that group another leader first."
  })
}

test "a member can't change a group, and a visitor can't see one" with scenarios {
  play(() => {
    (ann, ann_id) = invited("ann")
    (etch, taken) =
      (Details { name: "Etch", leader_id: none }, Details { name: "Mine", leader_id: ann_id })
    id = signed_in("director").send(Server.groups.add(etch))
    expect ann.send(Server.groups.add(taken)) fails e and e.kind is :forbidden
    expect ann.send(Server.groups.update(id, Edit.of(etch, taken))) fails e and e.kind is :forbidden
    expect anonymous().send(Server.groups.list()) fails e and e.kind is :signed_out
  })
}

test "a retired group keeps its credits, but gets no more and doesn't bid"
    with scenarios, test_tabs {
  play(() => {
    lab = new_lab()
    (etch, optics) = (lab.ann.group_id, lab.bo.group_id)
    expect lab.bo.client.send(Server.groups.set_retired(etch, true)) fails e
      and e.kind is :forbidden
    office = lab.director.open_tab("/groups/{etch}")
    office.click("Retire")
    office.click("Retire it")
    expect office.is_visible("This group is retired.")
    lab.director.send(Server.ledger.give_allowance(fall, 5))
    expect lab.balances() == [1_000, 1_005, 1_005]

    id = start_round(lab.director)
    expect lab.ann.bid(id, [1, 0, 0]) fails e and e.kind is :forbidden
    expect lab.director.send(Server.rounds.one(id)).participants.size == 2
    expect lab.director.send(Server.groups.set_retired(optics, true)) fails e
      and e.message == "A group can't be retired while a round is open."
    office.click("Bring back")
    expect office.is_visible("It has no leader, so it can't bid.")
  })
}

test "a retired group can only be given a leader once it's brought back" with scenarios {
  play(() => {
    lab = new_lab()
    memory = lab.cy.group_id
    lab.director.send(Server.groups.set_retired(memory, true))
    expect lab.set_leader(memory, lab.cy.user_id) fails e
      and e.message == "Bring this group back before you give it a leader."

    lab.director.send(Server.groups.set_retired(memory, false))
    expect lab.balances() == [1_000, 1_000, 1_000] and lab.details_of(memory).leader_id is none
    lab.set_leader(memory, lab.cy.user_id)
    expect lab.details_of(memory).leader_id == lab.cy.user_id
  })
}
