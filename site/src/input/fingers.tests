import test_tabs { BrowserTab, css, role, wait }
import ../page_helpers {
  canvas, chord, linked_loop, loop_status, no_loop, open_phone, pixel, record_layer, recording,
  state,
}

with test_tabs

// Drags the tray 30 pixels to the right with the first finger, and keeps it there.
fn hold_tray(tab: BrowserTab) {
  (x, y) = pixel(tab, 0.0, 220.0, 0.0)
  tab.finger_down(canvas(), x, y)
  tab.finger_move(canvas(), x + 30.0, y)
}

fn tap_with_second(tab: BrowserTab, button: Str) {
  tab.finger_down(button, 12.0, 12.0, finger: 2)
  tab.finger_up(finger: 2)
}

// At this size, 30 pixels are 52 of the 150 mm that make a full tilt. That's 10 steps, or "cS".
test "a second finger starts, plays and closes a loop while the first holds a tilt" {
  tab = open_phone()
  hold_tray(tab)
  tap_with_second(tab, "Record")
  expect loop_status(tab) == recording
  wait(500ms)
  tap_with_second(tab, "Strike them all")
  wait(1500ms)
  tap_with_second(tab, "Record")
  tab.finger_up()
  expect tab.name_of(css(".strip")) == "Layer 1: 6 blows on bowls 1, 2, 3, 4, 5, 6, with tilts"
  expect linked_loop(tab)?.cut('.').1 == "{"cS".repeat(40)}_2000"
}

// The buttons are found on the page, so one that's added later is tried too. One tab has them
// clicked and the other has them tapped, while a finger holds the same tilt in both.
test "a second finger's tap does just what a click does, on every button" {
  set_time_limit(4m)
  (clicked, tapped) = (open_phone(browser: "mouse"), open_phone())
  for tab in [clicked, tapped] {
    tab.resize(1280, 800)
    tab.type("Water in bowl 6", "452")
    for key in ["1", "2"] { record_layer(tab, key) }
    hold_tray(tab)
  }

  var at = 0
  while clicked.bounding_boxes(css("button")).get(at) is some(box) {
    (x, y) = (box.x + box.width / 2.0, box.y + box.height / 2.0)
    clicked.point_at(css("main"), x, y)
    clicked.pointer_down()
    clicked.pointer_up()
    tapped.finger_down(css("main"), x, y, finger: 2)
    tapped.finger_up(finger: 2)
    expect state(tapped) == state(clicked)
    for tab in [clicked, tapped] { tab.press("escape") }
    wait(250ms)
    at += 1
  }

  expect at > 30
}

// Play for me would be stopped again by a second press.
test "a tap presses a button once, in whatever order the fingers land and lift" {
  set_time_limit(2m)
  tab = open_phone()
  for step in each("bB", "tbBT", "tbTB", "btBT", "btTB", "tTbB").chars {
    match step {
      'b' => tab.finger_down("Play for me", 12.0, 12.0, finger: 2)
      'B' => tab.finger_up(finger: 2)
      't' => tab.finger_down(canvas(), 20.0, 20.0)
      else => tab.finger_up()
    }
  }

  expect tab.is_visible("Stop")
}

test "a second finger that swipes, or is interrupted, presses nothing" {
  tab = open_phone()
  hold_tray(tab)
  tab.finger_down("Record", 12.0, 12.0, finger: 2)
  if each(true, false) {
    tab.finger_move("Record", 60.0, 12.0, finger: 2)
    tab.finger_up(finger: 2)
  } else {
    tab.cancel_touch()
  }

  expect loop_status(tab) == no_loop
}

test "what a second finger has opened can be used by either finger" {
  set_time_limit(2m)
  is_held = each(true, false)
  tab = open_phone()
  for (opener, choice) in [
    (css("#chord"), role(:option, "A minor")),
    ("Help", "Back to the bowls"),
  ] {
    hold_tray(tab)
    tap_with_second(tab, opener)
    if not is_held { tab.finger_up() }
    tab.focus(choice)
    tap_with_second(tab, choice)
    if is_held { tab.finger_up() }
  }

  expect chord(tab) == "A minor" and not tab.is_visible(role(:dialog))
}

test "a second finger's tap sets a slider" {
  tab = open_phone()
  tab.resize(390, 1000)
  hold_tray(tab)
  tab.finger_down("Strength", 2.0, 12.0, finger: 2)
  tab.finger_up(finger: 2)
  expect tab.is_visible("10%")
}

test "a second finger's drag doesn't take the tray from the first" {
  tab = open_phone()
  hold_tray(tab)
  (x, y) = pixel(tab, 60.0, 220.0, 0.0)
  tab.finger_down(canvas(), x, y, finger: 2)
  tab.finger_move(canvas(), x - 60.0, y, finger: 2)
  tab.press("l")
  wait(1s)
  tab.press("l")
  expect linked_loop(tab) == "p.{"cS".repeat(20)}_1000"
}
