import test_tabs { BrowserTab, css, wait }
import ./page_helpers { canvas, linked_loop, loop_status, open_phone, pixel }

with test_tabs

// Drags the tray 30 pixels to the right with the first finger, and keeps it there.
fn hold_tray(tab: BrowserTab) {
  (x, y) = pixel(tab, 0.0, 220.0, 0.0)
  tab.finger_down(canvas(), x, y)
  tab.finger_move(canvas(), x + 30.0, y)
}

fn tap_with_second(tab: BrowserTab, button: Str) {
  tab.finger_down(button, 12.0, 12.0, finger: 2)
  tab.finger_up(finger: 2)
}

// At this size, 30 pixels are 52 of the 150 mm that make a full tilt. That's 10 steps, or "cS".
test "a second finger starts, plays and closes a loop while the first holds a tilt" {
  tab = open_phone()
  hold_tray(tab)
  tap_with_second(tab, "Record")
  expect loop_status(tab) == "Recording. Press again to close the loop."
  wait(500ms)
  tap_with_second(tab, "Strike them all")
  wait(1500ms)
  tap_with_second(tab, "Record")
  tab.finger_up()
  expect tab.name_of(css(".strip")) == "Layer 1: 6 blows on bowls 1, 2, 3, 4, 5, 6, with tilts"
  expect linked_loop(tab)?.cut('.').1 == "{"cS".repeat(40)}_2000"
}
