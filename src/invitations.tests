// What becomes of an invitation that's waiting, as when a director is disabled or demoted.
import test_tabs { css }
import server/scenarios { TestClient, anonymous, checkpoint, kill, start, wait }
import ./account { signed_in }
import ./groups { Details }
import ./lab { new_lab }
import ./mailbox { mail_since }
import ./main { play }
import ./people { accept, id_of, invited, send_invitation }
import ./reset
import ./roles { Role }

// Accepts an invitation, and returns the role that it gives, or none if its link doesn't work.
fn role_from_link(name: Str, code: Str) -> Role? {
  client = accept(name, code) catch e {
    expect e.message.contains("This link has been used or has expired.")
    return none
  }

  if client.send(Server.account.profile()).is_director { :director } else { :member }
}

test "removing a director withdraws the invitations for directors, and says which"
    with scenarios, test_tabs {
  set_time_limit(2m)
  (choice, is_reply_lost) = (each("Disable", "Make a member"), each(false, true))
  play(() => {
    (first, (second, second_id)) = (signed_in("director"), invited("di", :director))
    x = send_invitation(second, "x", :director)
    (y, z) = (send_invitation(second, "y", :member), send_invitation(second, "z", :member))
    _ = second.send(Server.people.set_role(id_of(second, "y"), :director))

    office = first.open_tab("/people")
    office.click("Change di@example.com")
    if is_reply_lost { office.set_network(:lost_reply(1)) }
    office.click(choice)
    wait(1m)
    expect role_from_link("x", x) is none and role_from_link("y", y) is none
    expect office.is_visible(
      "These invitations to be a director were withdrawn: x (x@example.com), y (y@example.com). You can invite them again."
    )

    kill()
    start([])
    _ = first.send(Server.people.set_disabled(second_id, false))
    _ = first.send(Server.people.set_role(second_id, :director))
    expect role_from_link("x", x) is none and role_from_link("y", y) is none

    since = checkpoint()
    for name in ["x", "y"] {
      anonymous().send(Server.reset.send_link("{name}@example.com"))
    }

    wait(1m)
    expect mail_since(since).is_empty()

    expect role_from_link("z", z) == :member
    again = send_invitation(first, "x", :director)
    expect role_from_link("x", x) is none and role_from_link("x", again) == :director
  })
}

test "a long address that was withdrawn can be read on a phone" with scenarios, test_tabs {
  play(() => {
    (first, _) = (signed_in("director"), invited("di", :director))
    _ = send_invitation(first, "m".repeat(60), :director)
    office = first.open_tab("/people")
    office.click("Change di@example.com")
    office.click("Disable")
    office.resize(390, 800)
    expect not office.overflows_horizontally(css(".toast-list [data-kind=warning]"))
  })
}

test "disabling a member withdraws nothing" with scenarios, test_tabs {
  play(() => {
    (first, _) = (signed_in("director"), invited("ann"))
    (x, office) = (send_invitation(first, "x", :director), first.open_tab("/people"))
    office.click("Change ann@example.com")
    office.click("Disable")
    expect office.is_visible("Disabled") and not office.screen().contains("withdrawn")
    expect role_from_link("x", x) == :director
  })
}

data Account { name: Text, role: Role, is_invited: Bool, is_disabled: Bool }

fn others_of(director: TestClient) -> List<Account> {
  director.send(Server.people.list()).filter(it => it.may_change).map(it => Account {
    name: it.name,
    role: it.role,
    is_invited: it.is_invited,
    is_disabled: it.is_disabled,
  })
}

// Those who have joined come first, since disabling one of them may withdraw the others.
fn add_every_kind_of_account(director: TestClient) {
  for progress in ["joined", "invited"] {
    for role in Role.all {
      for standing in ["enabled", "disabled"] {
        name = "{progress}-{standing}-{role.name}"
        code = send_invitation(director, name, role)
        if progress == "joined" { expect role_from_link(name, code) == role }
        _ = director.send(Server.people.set_disabled(id_of(director, name), standing == "disabled"))
      }
    }
  }
}

type Change = disable | enable | demote | promote

test "of all changes to any account, only removing a director who has joined affects another"
    with scenarios {
  set_time_limit(2m)
  play(() => {
    director = signed_in("director")
    add_every_kind_of_account(director)
    var expected = others_of(director)
    expect expected.size == 8

    (who, change) = (each(0..8), Change.all[each(0..4)])
    was = copy expected[who]
    id = id_of(director, was.name)
    told = if change is :disable | :enable {
      expected[who].is_disabled = change is :disable
      director.send(Server.people.set_disabled(id, change is :disable))
    } else {
      expected[who].role = if change is :promote { :director } else { :member }
      director.send(Server.people.set_role(id, expected[who].role))
    }

    if was.role is :director and not was.is_invited and change is :disable | :demote {
      expected.retain(it => it.role is :member or not it.is_invited)
      expect told.map(it => it.name) == ["invited-enabled-director", "invited-disabled-director"]
    } else {
      expect told.is_empty()
    }

    expect others_of(director) == expected
  })
}

test "an invitation isn't withdrawn while its holder leads a group" with scenarios {
  play(() => {
    lab = new_lab()
    (code, x_id) = (send_invitation(lab.director, "x", :member), id_of(lab.director, "x"))
    packaging = lab.director.send(Server.groups.add(Details { name: "Packaging", leader_id: x_id }))
    expect lab.director.send(Server.people.withdraw(x_id)) fails e
      and e.message == "x leads Packaging. Give that group another leader first."

    lab.set_leader(packaging, none)
    lab.director.send(Server.people.withdraw(x_id))
    expect others_of(lab.director).map(it => it.name) == ["ann", "bo", "cy"]
    expect accept("x", code) fails e and e.message == "This link has been used or has expired."
  })
}

test "inviting an address again replaces its invitation, but never demotes a director who has joined"
    with scenarios {
  play(() => {
    (first, _) = (signed_in("director"), invited("di", :director))
    _ = send_invitation(first, "y", :director)
    di = Account { name: "di", role: :director, is_invited: false, is_disabled: false }
    y = Account { ..di, name: "y", is_invited: true }
    expect first.send(Server.people.invite("di", "di@example.com", :member)) fails e
      and e.message == "That name or email address already has an account."
    expect others_of(first) == [di, y]

    first.send(Server.people.invite("y2", "y@example.com", :member))
    expect others_of(first) == [di, Account { ..y, name: "y2", role: :member }]
  })
}
