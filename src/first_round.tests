// Follows "Your first round" in README.md, press by press. If this has to change, so does that.
import test_tabs { BrowserTab, css, open_tab }
import server/scenarios { checkpoint, wait }
import ./account { mailed_code, sign_in_by_form }
import ./main { play }

data Group { leader: Text, name: Text, bids: List<Int> }

const groups: List<Group> = [
  Group { leader: "ann", name: "Etch", bids: [600, 0, 50] },
  Group { leader: "bo", name: "Optics", bids: [50, 550, 200] },
  Group { leader: "cy", name: "Memory", bids: [50, 300, 200] },
]

fn set_up_the_lab(office: BrowserTab) {
  office.click("People")
  for group in groups {
    office.click("Invite someone")
    office.type("Their name", group.leader)
    office.type("Their email", "{group.leader}@example.com")
    office.click("Send invitation")
  }

  office.click("Groups")
  for group in groups {
    office.click("Add a group")
    office.type("Name", group.name)
    office.type("Leader", "{group.leader}@example.com ({group.leader})")
    office.click("Add")
  }

  office.click("Give an allowance")
  office.click("Give to every group")
}

fn open_the_bidding(office: BrowserTab) {
  office.click("Rounds")
  office.click("Prepare a round")
  office.click("Add a candidate")
  office.type("Instrument A", "ALD")
  office.type("Instrument B", "SEM")
  office.type("Instrument C", "Prober")
  office.click("Save the draft")
  office.click("Open the bidding")
  office.click("Open")
}

// Every leader uses the same private window in turn.
fn join_and_bid(group: Group, code: Str) {
  tab = open_tab("/reset#{code}", browser: "private")
  tab.type("Password", "a-long-password")
  tab.click("Set password")
  tab.click("Sign in with it")
  sign_in_by_form(tab, group.leader, "a-long-password")
  for i, candidate in ["ALD", "SEM", "Prober"] {
    tab.type("Bid for {candidate}", "{group.bids[i]}")
  }

  tab.click("Seal the bid")
  tab.close()
}

test "the round in README.md goes as it says" with scenarios, test_tabs {
  set_time_limit(2m)
  play(() => {
    (office, since) = (open_tab("/"), checkpoint())
    sign_in_by_form(office, "director", "a-password")
    set_up_the_lab(office)
    codes = groups.map(group => mailed_code(group.leader, since))
    open_the_bidding(office)
    for i, group in groups { join_and_bid(group, codes[i]) }
    wait(5s)
    office.click("Close now")
    office.click("Close and decide")

    expect office.texts(css(".winner-card h2")) == ["SEM"]
    expect office.is_visible("Optics and Memory tipped it, and paid 450 credits in all.")
    expect office.texts(css(".totals .total")) == ["700", "850", "450"]
    expect office.texts(css("td.paid")) == ["0", "350", "100"]
    expect office.texts(css("td.left")) == ["1,000", "650", "900"]
    office.click("Groups")
    office.click("Optics")
    expect office.texts(css("td.change")) == ["−350", "+1,000"]
  })
}
