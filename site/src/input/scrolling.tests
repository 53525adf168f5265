// Scrolling the page does nothing else.
import random
import test_tabs { BrowserTab, css, wait }
import ../page_helpers {
  canvas, chord, ledger, major, open_page, open_phone, pixel, record_layer, ringing, saved, state,
  waters,
}
import ./tools { Tool }

with test_tabs

const first_slider = "Water in bowl 1"

fn scrolled(tab: BrowserTab) -> F64 { -tab.bounding_box(css("main")).y }

// Scrolls to a target, with room to go on either way, and gives a point part of the way along it.
fn reach(tab: BrowserTab, target: Str, part: F64) -> (F64, F64) {
  box = tab.bounding_box(target)
  tab.scroll_by(css("main"), 0.0, box.y - 640.0)
  (part * box.width, box.height / 2.0)
}

fn swipe(tab: BrowserTab, target: Str, part: F64, across: F64, down: F64) {
  (x, y) = reach(tab, target, part)
  before = scrolled(tab)
  tab.finger_down(target, x, y)
  tab.finger_move(target, x + across, y + down)
  tab.finger_up()
  expect scrolled(tab) != before
}

test "a swipe from a bowl's slider scrolls, and leaves the tuning as it was" {
  set_time_limit(2m)
  tab = open_phone()
  swipe(tab, first_slider, each(0.05, 0.95), 0.0, each(-120.0, 120.0))
  expect ringing(tab).is_empty()
  for _ in 0..2 {
    expect waters(tab) == major and tab.value(first_slider) == "778"
    expect ledger(tab) == "2,809 in bowls + 0 in the air + 0 on the tray = 2,809 ml"
    expect chord(tab) == "D major"
    tab.reload()
  }
}

test "a swipe from Strength or Speed scrolls, and leaves the tray still" {
  set_time_limit(2m)
  tab = open_phone()
  for slider in ["Strength", "Speed"] {
    for (part, down) in [(0.95, -120.0), (0.05, -120.0), (0.95, 120.0)] {
      swipe(tab, slider, part, 0.0, down)
      expect tab.texts(css("output")) == ["60%", "63/min"]
      expect [tab.value("Strength"), tab.value("Speed")] == ["60", "63"]
      expect tab.texts(css(".swaying [aria-pressed=true]")) == ["Still"]
    }
  }
}

test "a finger that drags a knob sets the slider as it goes, right to its end" {
  tab = open_phone()
  (x, y) = reach(tab, first_slider, 0.44)
  tab.finger_down(first_slider, x, y)
  tab.finger_move(first_slider, -30.0, y)
  expect waters(tab)[0] == 0
  tab.finger_up()
  expect ledger(tab) == "2,031 in bowls + 0 in the air + 778 on the tray = 2,809 ml"
}

test "a tap sets a slider just as a click does" {
  set_time_limit(2m)
  slider = each("Water in bowl 1", "Strength", "Speed")
  tab = open_phone()
  (x, y) = reach(tab, slider, 0.8)
  before = tab.value(slider)
  tab.finger_down(slider, x, y)
  tab.finger_up()
  tapped = tab.value(slider)
  expect tapped != before
    and (waters(tab) != major or tab.texts(css("output")) != ["60%", "63/min"])

  tab.type(slider, before)
  tab.point_at(slider, x, y)
  tab.pointer_down()
  tab.pointer_up()
  expect tab.value(slider) == tapped
}

// The controls are found on the page, so one that's added later is tried too. A finger seldom goes
// straight, so each swipe slants, and some begin with a slip sideways.
test "a swipe that scrolls changes nothing, whichever control it starts on" {
  set_time_limit(4m)
  tab = open_phone()
  record_layer(tab, "1")
  tab.press("k")
  tab.reload()
  page = css("main")
  (before, controls) = (state(tab), tab.bounding_boxes(css("input, button")))
  var rng = random.new(each(0..2))
  for box in controls {
    tab.scroll_by(page, 0.0, box.y - 400.0 - scrolled(tab))
    (x, y) = (box.x + box.width * (0.25 + 0.5 * rng.float()), box.y + box.height / 2.0)
    start = scrolled(tab)
    down = if start < 200.0 or (start < 800.0 and rng.chance(0.5)) {
      -min(y, 120.0)
    } else {
      min(start + 799.0 - y, 120.0)
    }

    tab.finger_down(page, x, y)
    tab.finger_move(page, x + 16.0 * (rng.float() - 0.5), y)
    tab.finger_move(page, (x + 0.8 * down * (rng.float() - 0.5)).clamp(1.0, 389.0), y + down)
    tab.finger_up()
    expect scrolled(tab) != start and state(tab) == before
  }
}

// Records a press on the tray, with a drag or without, and turns the wheel before it's let go.
fn saved_after_wheel(tool: Tool, start: F64, drag: F64, turn: F64) -> Text? {
  tab = open_page(browser: "turned by {turn}")
  tab.resize(800, 600)
  tab.click(tool.label)
  tab.scroll_by(css("main"), 0.0, -1000.0)
  tab.press("l")
  (x, y) = pixel(tab, 0.0, start, 0.0)
  tab.point_at(canvas(), x, y)
  tab.pointer_down()
  tab.point_at(canvas(), x + drag, y)
  wait(500ms)
  tab.scroll_by(canvas(), 0.0, turn)
  expect scrolled(tab) == turn
  tab.point_at(canvas(), x + drag, y + turn)
  wait(500ms)
  tab.pointer_up()
  tab.press("l")
  text = saved(tab)
  tab.close()
  text
}

test "whatever the pointer is holding, the wheel neither tilts the tray nor changes the tuning" {
  set_time_limit(4m)
  tool = Tool.all[each(0..Tool.all.size)]
  (start, drag) = each((0.0, 20.0), (220.0, 20.0), (220.0, 0.0))
  expect saved_after_wheel(tool, start, drag, 40.0) == saved_after_wheel(tool, start, drag, 0.0)
}

test "a finger that brushes a slider while another is scrolling doesn't set it" {
  tab = open_phone()
  tab.finger_down(css("main"), 5.0, 700.0)
  tab.finger_move(css("main"), 5.0, 500.0)
  tab.finger_down("Strength", 20.0, 12.0, finger: 2)
  tab.finger_up(finger: 2)
  expect scrolled(tab) > 0.0 and tab.texts(css("output")) == ["60%", "63/min"]
}
