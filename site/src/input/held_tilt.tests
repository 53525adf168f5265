// The tray is tilted by the hand's own movement, whatever else is moving it.
import random
import test_tabs { BrowserTab, wait }
import ../page_helpers { canvas, is_far_wall_wet, linked_loop, open_page, pixel }

with test_tabs

// Presses beside the bowls, drags by this many pixels, and holds the tray there.
fn drag(tab: BrowserTab, across: F64, down: F64) {
  (x, y) = pixel(tab, 0.0, 220.0, 0.0)
  tab.point_at(canvas(), x, y)
  tab.pointer_down()
  tab.point_at(canvas(), x + across, y + down)
}

// Records a second of such a drag, and gives the text of the new layer.
fn record_drag(tab: BrowserTab, across: F64, down: F64) -> Text {
  tab.press("l")
  drag(tab, across, down)
  wait(1s)
  tab.press("l")
  tab.pointer_up()
  parts = (linked_loop(tab) else panic("a loop was recorded")).split('_').list()
  parts[parts.size - 2]
}

// "TS" is 1 step to the right, and 0 toward the player.
test "a drag of 8 pixels during a full swirl records one step to the right" {
  set_time_limit(2m)
  tab = open_page()
  tab.click("Swirl")
  tab.type("Strength", "100")
  wait(2s)
  expect record_drag(tab, 8.0, 0.0) == "p.{"TS".repeat(20)}"
}

type Mover = rock | swirl | play_for_me | looped | own_swing

fn set_moving(tab: BrowserTab, mover: Mover) {
  match mover {
    :rock => tab.click("Rock")
    :swirl => tab.click("Swirl")
    :play_for_me => tab.click("Play for me")
    :looped | :own_swing => {
      if mover == :looped { tab.press("l") }
      tab.key_down("left")
      wait(1s)
      if mover == :looped { tab.press("l") }
      tab.key_up("left")
    }
  }
}

test "a drag records what it would on a still tray, whatever is moving this one" {
  set_time_limit(4m)
  at = each(0..Mover.all.size)
  var rng = random.new(at)
  (across, down) = (F64(8 + rng.below(60)), F64(-rng.below(60)))
  still = open_page(browser: "still")
  wanted = record_drag(still, across, down)
  still.close()

  tab = open_page()
  set_moving(tab, Mover.all[at])
  wait(250ms * (1 + rng.below(8)))
  expect record_drag(tab, across, down) == wanted
}

// Both are the player's own. "MS" is 6 steps to the left.
test "a drag goes on from the tilt that the arrow keys hold" {
  tab = open_page()
  tab.click("Swirl")
  for key in ["shift", "left"] { tab.key_down(key) }
  wait(1s)
  drag(tab, 8.0, 0.0)
  tab.press("l")
  wait(1s)
  tab.press("l")
  tab.pointer_up()
  expect linked_loop(tab) == "p.{"MS".repeat(20)}_1000"
}

test "leaving the page lets go of a key that's held" {
  set_time_limit(2m)
  tab = open_page()
  tab.key_down("up")
  wait(4s)
  expect is_far_wall_wet(tab)
  tab.hide()
  tab.show()
  wait(12s)
  expect not is_far_wall_wet(tab)
}
