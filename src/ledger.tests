import test_tabs { css }
import server/scenarios { kill, start, wait }
import ./account { signed_in }
import ./lab { fall, give_credits, new_lab, new_leader, spring, take_credits }
import ./main { play }

test "allowances and adjustments add up on a group's statement" with scenarios, test_tabs {
  play(() => {
    lab = new_lab()
    office = lab.director.open_tab("/groups")
    office.click("Give an allowance")
    office.type("Term", "Fall 2027")
    office.type("Credits for each group", "250")
    office.click("Give to every group")
    office.click("Optics")
    office.click("Adjust credits")
    office.type("Change", "Take credits back")
    office.type("Credits", "40")
    office.type("Reason", "Lent to Etch")
    office.click("Adjust")

    bench = lab.ann.client.open_tab("/groups")
    expect bench.texts(css("td.credits")) == ["1,250", "1,210", "1,250"]
    bench.click("Optics")
    expect bench.texts(css("td.reason"))
      == ["Adjusted: Lent to Etch", "Allowance for Fall 2027", "Allowance for Spring 2027"]
    expect bench.texts(css("td.change")) == ["−40", "+250", "+1,000"]
    expect bench.texts(css("td.balance")) == ["1,210", "1,250", "1,000"]
    expect bench.texts(css(".stats dd"))[0] == "1,210" and not bench.is_visible("Adjust credits")
  })
}

test "a term's allowance is given once, and lasts through a restart" with scenarios {
  play(() => {
    lab = new_lab()
    kill()
    start([])
    expect lab.director.send(Server.ledger.give_allowance(spring, 5)) fails e
      and e.message == "The allowance for Spring 2027 has already been given."
    expect lab.balances() == [1_000, 1_000, 1_000]
  })
}

test "an allowance that's given meanwhile doesn't move an open form on to the next term"
    with scenarios, test_tabs {
  play(() => {
    lab = new_lab()
    office = lab.director.open_tab("/groups")
    office.click("Give an allowance")
    lab.director.send(Server.ledger.give_allowance(fall, 700))
    wait(5s)
    office.click("Give to every group")
    expect lab.balances() == [1_700, 1_700, 1_700]
    expect office.is_visible("The allowance for Fall 2027 has already been given.")
  })
}

test "an allowance isn't used up on a lab with no groups" with scenarios {
  play(() => {
    director = signed_in("director")
    expect director.send(Server.ledger.give_allowance(spring, 5)) fails e
      and e.message == "Add the groups first."
    _ = new_leader("ann", "Etch")
    director.send(Server.ledger.give_allowance(spring, 5))
  })
}

test "credits stay between zero and a billion, and only a director changes them" with scenarios {
  play(() => {
    lab = new_lab()
    ann = lab.ann.client
    expect take_credits(lab.director, lab.ann, 1_001) fails e
      and e.message == "Etch has only 1,000."
    take_credits(lab.director, lab.ann, 1_000)

    // Etch has room for this, but the others don't, so nobody gets it.
    expect lab.director.send(Server.ledger.give_allowance(fall, 1_000_000_000)) fails e
      and e.message == "A group can't hold more than a billion credits."
    expect give_credits(ann, lab.ann, 5) fails e and e.kind is :forbidden
    expect ann.send(Server.ledger.give_allowance(fall, 5)) fails e and e.kind is :forbidden
    expect lab.balances() == [0, 1_000, 1_000]
  })
}
