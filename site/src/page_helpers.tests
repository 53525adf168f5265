// Helpers for the page tests. They find things on the tray by their own sums, and not the camera's.
import test_tabs { BrowserTab, TestColor, css, open_blank_tab, role, wait }

pub fn canvas() -> Text { css("#tray") }

// Every frame has to be painted, so the tests ask for few of them.
pub fn open_page(address: Str = "/", browser: Str = "tab") -> BrowserTab {
  tab = open_blank_tab(browser: browser)
  tab.set_frame_rate(4)
  tab.visit(address)
  wait(500ms)
  tab
}

// A first visit on a touch screen of 390 by 800.
pub fn open_phone(browser: Str = "tab") -> BrowserTab {
  tab = open_blank_tab(browser: browser)
  tab.add_touch_screen()
  tab.resize(390, 800)
  tab.set_frame_rate(4)
  tab.visit("/")
  wait(500ms)
  tab
}

// Where a place on the level tray is in the picture, at a height above it. All are millimeters.
pub fn pixel(tab: BrowserTab, x: F64, y: F64, height: F64) -> (F64, F64) {
  box = tab.bounding_box(canvas())
  scale = min(box.width / 640.0, box.height / 560.0)
  (box.width / 2.0 + x * scale, box.height / 2.0 + (10.0 + 0.766 * y - 0.643 * height) * scale)
}

pub fn point_at(tab: BrowserTab, x: F64, y: F64, height: F64 = 0.0) {
  (across, down) = pixel(tab, x, y, height)
  tab.point_at(canvas(), across, down)
}

// Presses a place, and lets go after a while.
pub fn hold(tab: BrowserTab, x: F64, y: F64, height: F64, time: Duration) {
  point_at(tab, x, y, height: height)
  tab.pointer_down()
  wait(time)
  tab.pointer_up()
}

pub fn color_at(tab: BrowserTab, x: F64, y: F64, height: F64 = 0.0) -> TestColor {
  (across, down) = pixel(tab, x, y, height)
  tab.color_at(canvas(), across, down)
}

pub fn is_water(color: TestColor) -> Bool { color.b > color.r + 50 }

// The middle bowl's rim is steel, and glows coral while it rings.
pub fn is_middle_ringing(tab: BrowserTab) -> Bool {
  color = color_at(tab, 0.0, -95.0, 95.0)
  color.r > color.b + 40
}

// In the first chord, the middle bowl's far wall is bare at this height until the water climbs it.
pub fn is_far_wall_wet(tab: BrowserTab) -> Bool { is_water(color_at(tab, 0.0, -88.0, 66.0)) }

pub fn ledger(tab: BrowserTab) -> Text { tab.texts(css("#ledger")).join("") }

pub fn note_names(tab: BrowserTab) -> List<Text> { tab.texts(css(".strike strong")) }

pub fn choose_chord(tab: BrowserTab, label: Str) {
  tab.click(css("#chord"))
  tab.click(role(:option, label))
}

// The trays that the menu lists under the chords.
pub fn shelf(tab: BrowserTab) -> List<Text> {
  tab.click(css("#chord"))
  labels = tab.texts(role(:option))[7..].list()
  tab.press("escape")
  labels
}

// The part of the page's link that follows the site's address.
pub fn link(tab: BrowserTab) -> Text {
  tab.click("Copy a link to this tray")
  "/?{(tab.copied() else "").cut('?').1 else ""}"
}

pub fn linked_loop(tab: BrowserTab) -> Text? { link(tab).cut('~').1 }

// The milliliters that each card shows.
pub fn waters(tab: BrowserTab) -> List<Int> {
  tab.texts(css(".water")).filter_map(text => text.replace(",", "").replace(" ml", "").to_int())
}

pub fn ringing(tab: BrowserTab) -> List<Text> { tab.texts(css(".ringing strong")) }

pub fn loop_status(tab: BrowserTab) -> Text { tab.texts(css("#loop [role=status]")).join("") }

// Loops bowls 1, 3 and 4, half a second apart, in a round of two seconds.
pub fn record_phrase(tab: BrowserTab) {
  tab.press("l")
  for (key, rest) in [("1", 500ms), ("3", 500ms), ("4", 1s)] {
    tab.press(key)
    wait(rest)
  }

  tab.press("l")
}

// Adds a layer of one blow.
pub fn record_layer(tab: BrowserTab, key: Str) {
  for pressed in ["l", key, "l"] { tab.press(pressed) }
}
