// Scrolling never changes a bid.
import test_tabs { BrowserTab, css, open_blank_tab }
import server/scenarios { wait }
import ./account { sign_in_by_form }
import ./lab { new_lab }
import ./main { play }

const names: List<Text> = ["ALD", "SEM", "Prober"]
const typed: List<Text> = ["600", "0", "50"]

// Returns Ann's screen, with her amounts typed and not sealed.
fn typed_on_a_phone() -> BrowserTab {
  tab = open_blank_tab()
  tab.add_touch_screen()
  tab.resize(390, 700)
  tab.visit("/")
  sign_in_by_form(tab, "ann", "a-password")
  for i, name in names { tab.type("Bid for {name}", typed[i]) }
  tab
}

// Swipes from a point of the target, and expects the page to follow the finger.
fn swipe(tab: BrowserTab, target: Str, x: F64, y: F64, down_by: F64) {
  tab.finger_down(target, x, y)
  top = tab.bounding_box(target).y
  tab.finger_move(target, x, y + down_by)
  tab.finger_up()
  wait(1s)
  expect (tab.bounding_box(target).y - top) * down_by > 0.0
}

test "a swipe from under a bid's field scrolls, and what was typed is sealed"
    with scenarios, test_tabs {
  play(() => {
    lab = new_lab()
    id = lab.open_round()
    lab.bo.bid(id, [50, 550, 200])
    lab.cy.bid(id, [50, 300, 200])
    tab = typed_on_a_phone()
    ald = css("li:first-child .amount")
    box = tab.bounding_box(ald)
    swipe(tab, ald, box.width * 0.9, box.height - 8.0, -150.0)
    tab.click("Seal the bid")
    expect lab.ann.sealed() == [600, 0, 50]
    lab.close(id)
    expect lab.standing(id).winner == 1 and lab.balances() == [1_000, 650, 900]
  })
}
