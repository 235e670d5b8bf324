// Scrolling never changes a bid.
import test_tabs { BrowserTab, css, open_blank_tab }
import server/scenarios { wait }
import ./account { sign_in_by_form }
import ./lab { new_lab, start_round }
import ./main { play }

const names: List<Text> = ["ALD", "SEM", "Prober"]
const typed: List<Text> = ["600", "0", "50"]

// A laptop tells the page that it has a mouse, and can still be touched.
type Device = phone | tablet | laptop

// Returns Ann's screen, with her amounts typed and not sealed. It's short enough to scroll.
fn typed_on(device: Device) -> BrowserTab {
  tab = open_blank_tab()
  if device is not :laptop { tab.add_touch_screen() }
  if device is :phone { tab.resize(390, 700) } else { tab.resize(1280, 360) }
  tab.visit("/")
  sign_in_by_form(tab, "ann", "a-password")
  for i, name in names { tab.type("Bid for {name}", typed[i]) }
  tab
}

pub fn amounts_in(tab: BrowserTab) -> List<Text> { names.map(name => tab.value("Bid for {name}")) }

// Swipes from a point of the target, and expects the page to follow the finger.
fn swipe(tab: BrowserTab, target: Str, x: F64, y: F64, down_by: F64) {
  tab.finger_down(target, x, y)
  top = tab.bounding_box(target).y
  tab.finger_move(target, x, y + down_by)
  tab.finger_up()
  wait(1s)
  expect (tab.bounding_box(target).y - top) * down_by > 0.0
}

test "a swipe from under a bid's field scrolls, and what was typed is sealed"
    with scenarios, test_tabs {
  play(() => {
    lab = new_lab()
    id = start_round(lab.director)
    lab.bo.bid(id, [50, 550, 200])
    lab.cy.bid(id, [50, 300, 200])
    tab = typed_on(:phone)
    ald = css("li:first-child .amount")
    box = tab.bounding_box(ald)
    swipe(tab, ald, box.width * 0.9, box.height - 8.0, -150.0)
    tab.click("Seal the bid")
    expect lab.ann.sealed() == [600, 0, 50]
    lab.close(id)
    expect lab.standing(id).winner == 1 and lab.balances() == [1_000, 650, 900]
  })
}

test "no swipe changes an amount, on any device and wherever it begins" with scenarios, test_tabs {
  set_time_limit(5m)
  device: Device = each(:phone, :tablet, :laptop)
  play(() => {
    lab = new_lab()
    _ = start_round(lab.director)
    tab = typed_on(device)
    for row in 1..=3 {
      area = css("li:nth-child({row}) .amount")
      tab.hover(area)
      box = tab.bounding_box(area)
      tab.scroll_by(area, 0.0, box.y - 160.0)  // so that the finger has room both ways

      // These are on the field and on any slider, and the first two are on its knob for some row.
      for y in [8.0, box.height - 8.0] {
        for across in [0.04, 0.6, 0.9] {
          for down_by in [-60.0, 60.0] {
            swipe(tab, area, box.width * across, y, down_by)
            expect amounts_in(tab) == typed
          }
        }
      }
    }

    if device is :laptop {
      expect names.map(name => tab.value("Slider for {name}")) == typed
    }

    tab.click("Seal the bid")
    expect lab.ann.sealed() == [600, 0, 50]
  })
}

test "a mouse drags a slider, and scrolling by the wheel or a key then leaves it alone"
    with scenarios, test_tabs {
  set_time_limit(2m)
  play(() => {
    _ = start_round(new_lab().director)
    (tab, slider) = (typed_on(:laptop), "Slider for SEM")
    box = tab.bounding_box(slider)
    swipe(tab, slider, 8.0, 8.0, -60.0)
    tab.point_at(slider, 8.0, 8.0)
    tab.pointer_down()
    tab.point_at(slider, box.width / 2.0, 8.0)
    tab.pointer_up()
    expect amounts_in(tab) == ["600", "500", "50"]

    tab.scroll_by(slider, 0.0, 40.0)
    for key in ["PageDown", "PageUp", "ArrowDown", "ArrowUp", "End", "Home"] {
      tab.press(key)
      expect amounts_in(tab) == ["600", "500", "50"]
    }
  })
}
