import test_tabs { BrowserTab, css, wait }
import ./page_helpers {
  as_tuned, canvas, color_at, hold_key, is_far_wall_wet, is_middle_ringing, is_water, layer_names,
  ledger, let_wander, loop_status, major, open_page, paused, pixel, playing, record_layer,
  record_phrase, ringing, waters,
}

with test_tabs

test "the page opens on a tray of bowls whose water lies level" {
  tab = open_page()
  expect is_water(color_at(tab, 40.0, 0.0, 50.0)) and not is_far_wall_wet(tab)
}

test "the page fits a phone, with the tray and Play for me on its first screen" {
  tab = open_page()
  tab.type("Water in bowl 1", "1500")
  tab.resize(each(320, 390), 700)
  tab.reload()
  expect not tab.overflows_horizontally(css("html")) and not tab.overflows_horizontally(css("li"))
  play = tab.bounding_box("Play for me")
  expect tab.bounding_box(canvas()).width >= 300.0 and play.y + play.height < 700.0
}

test "random use never breaks the page" {
  set_time_limit(4m)
  open_page().run_random_steps(40)
}

// Looks for the pale blue of a drop above the bare wood in front of the middle bowl.
fn shows_drop(tab: BrowserTab) -> Bool {
  (x, y) = pixel(tab, -45.0, 130.0, 0.0)
  for i in 0..200 {
    color = tab.color_at(canvas(), x + 5.0 * F64(i % 20), y + 5.0 * F64(i / 20))
    if (color.r, color.g, color.b) == (143, 220, 245) { return true }
  }

  false
}

test "a spill is seen to fall as drops" {
  set_time_limit(2m)
  tab = open_page()
  tab.type("Water in bowl 1", "1796")
  tab.click(css("h1"))
  wait(500ms)
  expect not shows_drop(tab)
  tab.key_down("down")
  wait(750ms)
  expect shows_drop(tab)
}

test "after a pointer has picked from any menu, nothing keeps the arrow keys from the tray" {
  tab = open_page(address: "/?tray=0.19.0.0.778")
  menus = tab.texts(css("[aria-haspopup]"))
  tab.click(css("[aria-haspopup]", text: menus[each(0..menus.size)]))
  tab.click(css("[role=option]:nth-of-type(1), [role=menuitem]:nth-of-type(1)"))
  tab.key_down("left")
  wait(1s)
  expect color_at(tab, -200.0, 250.0).a == 255 and color_at(tab, 190.0, 200.0).a < 200
}

test "on a phone, either way up, Record and the whole tray are in view together" {
  tab = open_page()
  (width, height) = each((320, 568), (390, 700), (568, 320), (667, 375), (844, 390))
  tab.resize(width, height)
  for box in [tab.bounding_box("Record"), tab.bounding_box(canvas())] {
    expect box.y >= 0.0 and box.y + box.height <= F64(height) and box.x + box.width <= F64(width)
  }
}

test "adding layers moves neither Record nor the tray, and a notice doesn't cover Record" {
  set_time_limit(2m)
  tab = open_page()
  (width, height) = each((390, 700), (844, 390), (1280, 720))
  tab.resize(width, height)
  before = [tab.bounding_box("Record"), tab.bounding_box(canvas())]
  for key in ["1", "2", "3", "4", "5"] { record_layer(tab, key) }

  expect [tab.bounding_box("Record"), tab.bounding_box(canvas())] == before
  expect not tab.bounding_boxes(css(".toast")).any(box => box.overlaps(before[0]))
  expect not tab.overflows_horizontally(css("html"))
}

test "the README's example runs as it's shown" {
  set_time_limit(2m)
  tab = open_page()
  tab.press("1")
  wait(250ms)
  expect ringing(tab) == ["A3"] and is_middle_ringing(tab)
  hold_key(tab, "left", 2s)
  let_wander(tab, swirling: 10s, settling: 10s)
  expect tab.has_text(css("#drift"), "Wandered by up to") and ledger(tab).ends_with("= 2,809 ml")
  tab.press("r")
  expect tab.is_visible(as_tuned) and waters(tab) == major
  record_phrase(tab)
  expect loop_status(tab) == playing("2.0")
  expect layer_names(tab) == ["Layer 1: 3 blows on bowls 1, 3, 4"]
  tab.press("k")
  expect loop_status(tab) == paused("2.0")
}
