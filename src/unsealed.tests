// Amounts that a leader has typed and not sealed.
import test_tabs { BrowserTab, css }
import server/scenarios { wait }
import ./lab { march, new_lab, six_pm, start_round }
import ./main { play }
import ./schedule
import ./scrolling { amounts_in }

fn type_unsealed(tab: BrowserTab) {
  tab.type("Bid for ALD", "777")
  tab.type("Bid for SEM", "55")
}

// This reads the notices too, but not the fields.
fn is_quoted(tab: BrowserTab) -> Bool {
  ["777", "55", "432"].any(it => tab.has_text(css("body"), it))
}

test "after a leader leaves the screen, it shows only what's sealed" with scenarios, test_tabs {
  set_time_limit(2m)
  (has_sealed, goes_back) = (each(false, true), each(true, false))
  play(() => {
    lab = new_lab()
    id = start_round(lab.director)
    if has_sealed { lab.ann.bid(id, [600, 0, 50]) }
    tab = lab.ann.client.open_tab("/")
    type_unsealed(tab)
    tab.click("Groups")
    tab.click("Rounds")
    if goes_back {
      for _ in 0..2 { tab.back() }
    } else {
      tab.click("This round")
    }

    wait(5s)
    expect amounts_in(tab) == if has_sealed { ["600", "0", "50"] } else { ["0", "0", "0"] }
    expect not is_quoted(tab)
  })
}

test "what's typed isn't quoted when the round ends" with scenarios, test_tabs {
  set_time_limit(2m)
  is_canceled = each(true, false)
  play(() => {
    lab = new_lab()
    id = start_round(lab.director, last_day: march(2))
    scenarios.move_clock(24h - 1m)
    tab = lab.ann.client.open_tab("/")
    tab.type("Bid for ALD", "432")
    if is_canceled { lab.director.send(Server.schedule.cancel(id, "No budget")) }
    wait(2m)
    expect tab.is_visible(if is_canceled { "Canceled" } else { "No bids" }) and not is_quoted(tab)
    tab.click("Groups")
    expect not is_quoted(tab)
  })
}

test "what's typed stays while the leader does, and can be sealed" with scenarios, test_tabs {
  play(() => {
    lab = new_lab()
    id = start_round(lab.director)
    tab = lab.ann.client.open_tab("/")
    type_unsealed(tab)
    lab.bo.bid(id, [50, 550, 200])
    lab.director.send(Server.schedule.extend(id, march(9), six_pm))
    wait(5s)
    expect tab.is_visible("1 of 3 groups sealed") and tab.is_visible("Tue, Mar 9, 2027, 18:00 KST")
    expect amounts_in(tab) == ["777", "55", "0"]
    tab.click("Seal the bid")
    expect lab.ann.sealed() == [777, 55, 0]
  })
}

type Entry = typed | slid | mistyped | refused | sent_offline
type Exit = link_and_back | two_links | back_and_forward | reload | new_page | cancel | handover

// Returns what the bid's fields hold afterward, and whether any screen on the way quoted an amount.
fn left_behind(entry: Entry, exit: Exit) -> (List<Text>, Bool) {
  lab = new_lab()
  id = start_round(lab.director)
  tab = lab.ann.client.open_tab("/rounds")
  tab.click("Spring 2027")
  if entry is :slid { tab.type("Slider for ALD", "777") } else { type_unsealed(tab) }
  if entry is :mistyped { tab.type("Bid for Prober", "432x") }
  if entry is :refused { tab.type("Bid for Prober", "4320") }
  if entry is :sent_offline { tab.set_network(:offline) }
  if entry is :mistyped | :refused | :sent_offline { tab.click("Seal the bid") }
  wait(1m)  // The page gives up on the seal in this time.
  tab.set_network(:ok)
  wait(5s)
  expect tab.value("Bid for ALD") == "777" and lab.ann.sealed() == [0, 0, 0]

  tab.set_allowed(:dialogs, true)
  match exit {
    :link_and_back | :two_links => tab.click("Rounds")
    :back_and_forward => tab.back()
    :reload => tab.reload()
    :new_page => tab.visit("/groups")
    :cancel => lab.director.send(Server.schedule.cancel(id, "No budget"))
    :handover => lab.set_leader(lab.ann.group_id, none)
  }

  wait(20s)
  was_quoted = is_quoted(tab)
  match exit {
    :link_and_back | :new_page => tab.back()
    :two_links => tab.click("Spring 2027")
    :back_and_forward => tab.forward()
    :reload => {}
    :cancel => {
      _ = start_round(lab.director)
      tab.click("This round")
    }
    :handover => lab.set_leader(lab.ann.group_id, lab.ann.user_id)
  }

  wait(20s)
  (amounts_in(tab), was_quoted or is_quoted(tab))
}

test "however amounts were entered, and however their form went, they're never shown again"
    with scenarios, test_tabs {
  set_time_limit(5m)
  (entry, exit) = (Entry.all[each(0..Entry.all.size)], Exit.all[each(0..Exit.all.size)])
  play(() => { expect left_behind(entry, exit) == (["0", "0", "0"], false) })
}

test "a seal that's still on its way as the form goes isn't quoted when it fails"
    with scenarios, test_tabs {
  set_time_limit(2m)
  (is_lost, leaves) = (each(false, true), each(false, true))
  play(() => {
    lab = new_lab()
    id = start_round(lab.director)
    tab = lab.ann.client.open_tab("/")
    type_unsealed(tab)
    tab.set_network(
      if is_lost { :lost_request(100) } else { :late_request(5s) },
      only: "bids/place",
    )
    tab.click("Seal the bid")
    if leaves { tab.click("Groups") }
    lab.director.send(Server.schedule.cancel(id, "No budget"))
    always(() => tab.is_visible("Seal the bid") or not is_quoted(tab), () => wait(1m))
    expect not tab.is_visible("Seal the bid")
  })
}

test "a bid that's sealed on another device doesn't get this one's typing quoted"
    with scenarios, test_tabs {
  play(() => {
    lab = new_lab()
    id = start_round(lab.director)
    tab = lab.ann.client.open_tab("/")
    type_unsealed(tab)
    lab.ann.bid(id, [600, 0, 50])
    wait(5s)
    tab.click("Replace the bid")
    expect amounts_in(tab) == ["777", "55", "0"] and lab.ann.sealed() == [600, 0, 50]
    tab.click("Groups")
    expect not is_quoted(tab)
    tab.back()
    wait(5s)
    expect amounts_in(tab) == ["600", "0", "50"] and not is_quoted(tab)
  })
}
