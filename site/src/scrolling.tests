// Scrolling the page does nothing else.
import test_tabs { BrowserTab, css }
import ./page_helpers { ledger, open_phone, ringing, waters }

with test_tabs

const major: List<Int> = [778, 643, 464, 383, 288, 253]
const first_slider = "Water in bowl 1"

fn scrolled(tab: BrowserTab) -> F64 { -tab.bounding_box(css("main")).y }

// Scrolls to a target, with room to go on either way, and gives a point part of the way along it.
fn reach(tab: BrowserTab, target: Str, part: F64) -> (F64, F64) {
  box = tab.bounding_box(target)
  tab.scroll_by(css("main"), 0.0, box.y - 640.0)
  (part * box.width, box.height / 2.0)
}

fn swipe(tab: BrowserTab, target: Str, part: F64, across: F64, down: F64) {
  (x, y) = reach(tab, target, part)
  before = scrolled(tab)
  tab.finger_down(target, x, y)
  tab.finger_move(target, x + across, y + down)
  tab.finger_up()
  expect scrolled(tab) != before
}

test "a swipe from a bowl's slider scrolls, and leaves the tuning as it was" {
  set_time_limit(2m)
  tab = open_phone()
  swipe(tab, first_slider, each(0.05, 0.95), 0.0, each(-120.0, 120.0))
  expect ringing(tab).is_empty()
  for _ in 0..2 {
    expect waters(tab) == major and tab.value(first_slider) == "778"
    expect ledger(tab) == "2,809 in bowls + 0 in the air + 0 on the tray = 2,809 ml"
    expect tab.texts(css("#chord")) == ["D major"]
    tab.reload()
  }
}

test "a swipe from Strength or Speed scrolls, and leaves the tray still" {
  set_time_limit(2m)
  tab = open_phone()
  for slider in ["Strength", "Speed"] {
    for (part, down) in [(0.95, -120.0), (0.05, -120.0), (0.95, 120.0)] {
      swipe(tab, slider, part, 0.0, down)
      expect tab.texts(css("output")) == ["60%", "63/min"]
      expect [tab.value("Strength"), tab.value("Speed")] == ["60", "63"]
      expect tab.texts(css(".swaying [aria-pressed=true]")) == ["Still"]
    }
  }
}

test "a finger that drags a knob sets the slider as it goes, right to its end" {
  tab = open_phone()
  (x, y) = reach(tab, first_slider, 0.44)
  tab.finger_down(first_slider, x, y)
  tab.finger_move(first_slider, -30.0, y)
  expect waters(tab)[0] == 0
  tab.finger_up()
  expect ledger(tab) == "2,031 in bowls + 0 in the air + 778 on the tray = 2,809 ml"
}

test "a tap sets a slider just as a click does" {
  set_time_limit(2m)
  slider = each("Water in bowl 1", "Strength", "Speed")
  tab = open_phone()
  (x, y) = reach(tab, slider, 0.8)
  before = tab.value(slider)
  tab.finger_down(slider, x, y)
  tab.finger_up()
  tapped = tab.value(slider)
  expect tapped != before
    and (waters(tab) != major or tab.texts(css("output")) != ["60%", "63/min"])

  tab.type(slider, before)
  tab.point_at(slider, x, y)
  tab.pointer_down()
  tab.pointer_up()
  expect tab.value(slider) == tapped
}
