// Amounts that a leader has typed and not sealed.
import test_tabs { BrowserTab }
import server/scenarios { wait }
import ./lab { march, new_lab, six_pm }
import ./main { play }
import ./schedule
import ./scrolling { amounts_in }

fn type_unsealed(tab: BrowserTab) {
  tab.type("Bid for ALD", "777")
  tab.type("Bid for SEM", "55")
}

// This reads the notices too, but not the fields.
fn is_quoted(tab: BrowserTab) -> Bool { ["777", "55", "432"].any(it => tab.screen().contains(it)) }

test "after a leader leaves the screen, it shows only what's sealed" with scenarios, test_tabs {
  set_time_limit(2m)
  (has_sealed, goes_back) = (each(false, true), each(true, false))
  play(() => {
    lab = new_lab()
    id = lab.open_round()
    if has_sealed { lab.ann.bid(id, [600, 0, 50]) }
    tab = lab.ann.client.open_tab("/")
    type_unsealed(tab)
    tab.click("Groups")
    tab.click("Rounds")
    if goes_back {
      for _ in 0..2 { tab.back() }
    } else {
      tab.click("This round")
    }

    wait(5s)
    expect amounts_in(tab) == if has_sealed { ["600", "0", "50"] } else { ["0", "0", "0"] }
    expect not is_quoted(tab)
  })
}

test "what's typed isn't quoted when the round ends" with scenarios, test_tabs {
  set_time_limit(2m)
  is_canceled = each(true, false)
  play(() => {
    lab = new_lab()
    id = lab.open_round(last_day: march(2))
    scenarios.move_clock(24h - 1m)
    tab = lab.ann.client.open_tab("/")
    tab.type("Bid for ALD", "432")
    if is_canceled { lab.director.send(Server.schedule.cancel(id, "No budget")) }
    wait(2m)
    expect tab.is_visible(if is_canceled { "Canceled" } else { "No bids" }) and not is_quoted(tab)
    tab.click("Groups")
    expect not is_quoted(tab)
  })
}

test "what's typed stays while the leader does, and can be sealed" with scenarios, test_tabs {
  play(() => {
    lab = new_lab()
    id = lab.open_round()
    tab = lab.ann.client.open_tab("/")
    type_unsealed(tab)
    lab.bo.bid(id, [50, 550, 200])
    lab.director.send(Server.schedule.extend(id, march(9), six_pm))
    wait(5s)
    expect tab.is_visible("1 of 3 groups sealed") and tab.is_visible("Tue, Mar 9, 2027, 18:00 KST")
    expect amounts_in(tab) == ["777", "55", "0"]
    tab.click("Seal the bid")
    expect lab.ann.sealed() == [777, 55, 0]
  })
}
