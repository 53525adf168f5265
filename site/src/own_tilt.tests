// A drag tilts the tray by the hand's own movement, whatever else is moving it.
import test_tabs { BrowserTab, wait }
import ./page_helpers { canvas, linked_loop, open_page, pixel }

with test_tabs

// Presses beside the bowls, drags by this many pixels, and holds the tray there.
fn drag(tab: BrowserTab, across: F64, down: F64) {
  (x, y) = pixel(tab, 0.0, 220.0, 0.0)
  tab.point_at(canvas(), x, y)
  tab.pointer_down()
  tab.point_at(canvas(), x + across, y + down)
}

// Records a second of such a drag, and gives the text of the new layer.
fn record_drag(tab: BrowserTab, across: F64, down: F64) -> Text {
  tab.press("l")
  drag(tab, across, down)
  wait(1s)
  tab.press("l")
  tab.pointer_up()
  parts = (linked_loop(tab) else panic("a loop was recorded")).split('_').list()
  parts[parts.size - 2]
}

// "TS" is 1 step to the right, and 0 toward the player.
test "a drag of 8 pixels during a full swirl records one step to the right" {
  set_time_limit(2m)
  tab = open_page()
  tab.click("Swirl")
  tab.type("Strength", "100")
  wait(2s)
  expect record_drag(tab, 8.0, 0.0) == "p.{"TS".repeat(20)}"
}
