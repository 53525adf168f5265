// Helpers for the page tests. They find things on the tray by their own sums, and not the camera's.
import test_tabs { BrowserTab, TestColor, css, open_blank_tab, role, wait }

// The water in D major, which a first visit opens on.
pub const major: List<Int> = [778, 643, 464, 383, 288, 253]

pub const as_tuned = "Every bowl is as you tuned it"

pub fn canvas() -> Text { css("#tray") }

pub fn open_page(address: Str = "/", browser: Str = "tab") -> BrowserTab {
  load(open_blank_tab(browser: browser), address)
}

// A first visit on a touch screen of 390 by 800.
pub fn open_phone(browser: Str = "tab") -> BrowserTab {
  tab = open_blank_tab(browser: browser)
  tab.add_touch_screen()
  tab.resize(390, 800)
  load(tab, "/")
}

// Every frame has to be painted, so the tests ask for few of them.
fn load(take tab: BrowserTab, address: Str) -> BrowserTab {
  tab.set_frame_rate(4)
  tab.visit(address)
  wait(500ms)
  tab
}

// Where a place on the level tray is in the picture, at a height above it. All are millimeters.
pub fn pixel(tab: BrowserTab, x: F64, y: F64, height: F64) -> (F64, F64) {
  box = tab.bounding_box(canvas())
  scale = min(box.width / 640.0, box.height / 560.0)
  (box.width / 2.0 + x * scale, box.height / 2.0 + (10.0 + 0.766 * y - 0.643 * height) * scale)
}

pub fn point_at(tab: BrowserTab, x: F64, y: F64, height: F64 = 0.0) {
  (across, down) = pixel(tab, x, y, height)
  tab.point_at(canvas(), across, down)
}

// Presses a place, and lets go after a while.
pub fn hold(tab: BrowserTab, x: F64, y: F64, height: F64, time: Duration) {
  point_at(tab, x, y, height: height)
  tab.pointer_down()
  wait(time)
  tab.pointer_up()
}

pub fn color_at(tab: BrowserTab, x: F64, y: F64, height: F64 = 0.0) -> TestColor {
  (across, down) = pixel(tab, x, y, height)
  tab.color_at(canvas(), across, down)
}

pub fn is_water(color: TestColor) -> Bool { color.b > color.r + 50 }

// The middle bowl's rim is steel, and glows coral while it rings.
pub fn is_middle_ringing(tab: BrowserTab) -> Bool {
  color = color_at(tab, 0.0, -95.0, 95.0)
  color.r > color.b + 40
}

// In the first chord, the middle bowl's far wall is bare at this height until the water climbs it.
pub fn is_far_wall_wet(tab: BrowserTab) -> Bool { is_water(color_at(tab, 0.0, -88.0, 66.0)) }

// Six pixels in a row along this note on the score, which is enough for a dot and a gap. While the
// first bowl has under 820 ml, the first chord's score runs from note 50 to 78.
pub fn inks_along(tab: BrowserTab, note: F64) -> List<TestColor> {
  y = tab.bounding_box(css("#score")).height * (78.0 - note) / 28.0
  List.filled_by(6, i => tab.color_at(css("#score"), 200.0 + F64(i), y))
}

// Whether the ink comes and goes along this note, as it does for dots, even under a line.
pub fn is_dotted(tab: BrowserTab, note: F64) -> Bool {
  opacities = inks_along(tab, note).map(ink => ink.a).sorted()
  opacities[5] - opacities[0] > 12
}

// Swirls the chord out of tune, and lets the water settle.
pub fn let_wander(tab: BrowserTab, swirling: Duration = 30s, settling: Duration = 20s) {
  tab.click("Swirl")
  wait(swirling)
  tab.click("Still")
  wait(settling)
}

// A quicker way to wander, which leaves the water moving.
pub fn spill(tab: BrowserTab) { hold_key(tab, "left", 1s) }

pub fn hold_key(tab: BrowserTab, key: Str, time: Duration) {
  tab.key_down(key)
  wait(time)
  tab.key_up(key)
}

pub fn ledger(tab: BrowserTab) -> Text { tab.texts(css("#ledger")).join("") }

pub fn note_names(tab: BrowserTab) -> List<Text> { tab.texts(css(".strike strong")) }

// What the chord menu's button says.
pub fn chord(tab: BrowserTab) -> Text { tab.texts(css("#chord")).join("") }

pub fn choose_chord(tab: BrowserTab, label: Str) {
  tab.click(css("#chord"))
  tab.click(role(:option, label))
}

// The trays that the menu lists under the chords.
pub fn shelf(tab: BrowserTab) -> List<Text> {
  tab.click(css("#chord"))
  labels = tab.texts(role(:option))[7..].list()
  tab.press("escape")
  labels
}

// The water in each tray that the page shows, or can bring back by Undo or from its menu.
pub fn trays_on_offer(tab: BrowserTab) -> List<List<Int>> {
  var found: List<List<Int>> = [waters(tab)]
  if tab.is_visible("Undo") {
    tab.click("Undo")
    found.push(waters(tab))
  }

  for label in shelf(tab) {
    choose_chord(tab, label)
    found.push(waters(tab))
  }

  found
}

// The part of the page's link that follows the site's address.
pub fn link(tab: BrowserTab) -> Text {
  tab.click("Copy a link to this tray")
  "/?{(tab.copied() else "").cut('?').1 else ""}"
}

pub fn linked_loop(tab: BrowserTab) -> Text? { link(tab).cut('~').1 }

// The milliliters that each card shows.
pub fn waters(tab: BrowserTab) -> List<Int> {
  tab.texts(css(".water")).filter_map(text => text.replace(",", "").replace(" ml", "").to_int())
}

pub fn ringing(tab: BrowserTab) -> List<Text> { tab.texts(css(".ringing strong")) }

// The tray and the shelf, as the JSON that the browser has saved.
pub fn saved(tab: BrowserTab) -> Text? { tab.stored(:local, "tray") }
pub fn saved_shelf(tab: BrowserTab) -> Text? { tab.stored(:local, "shelf") }

// All that the page shows, and all that it has saved, to compare two tabs or two moments.
pub data PageState {
  screen: Text,
  words: List<Text>,
  pressed: List<Text>,
  ringing: List<Text>,
  saved: Text?,
}

pub fn state(tab: BrowserTab) -> PageState {
  PageState {
    screen: tab.screen(),
    words: tab.texts(css("button, p")),
    pressed: tab.texts(css("[aria-pressed=true]")),
    ringing: ringing(tab),
    saved: saved(tab),
  }
}

// What the loop's status line can say.
pub const no_loop = "Record a phrase, and it goes round."
pub const waiting = "Waiting for your first blow or tilt…"
pub const recording = "Recording. Press again to close the loop."
pub fn playing(seconds: Str) -> Text { "Playing a loop of {seconds} seconds." }
pub fn paused(seconds: Str) -> Text { "Paused. The loop lasts {seconds} seconds." }

pub fn loop_status(tab: BrowserTab) -> Text { tab.texts(css("#loop [role=status]")).join("") }

// What a screen reader calls each layer's strip.
pub fn layer_names(tab: BrowserTab) -> List<Text> {
  List.filled_by(tab.count(css(".strip")), i => tab.name_of(css("li:nth-child({i + 1}) .strip")))
}

// Bowls 1, 3 and 4 at 0, 500 and 1000 milliseconds, in a round of 2000.
pub const phrase = "p0000H0842H0G83H._2000"

// Loops that phrase.
pub fn record_phrase(tab: BrowserTab) {
  tab.press("l")
  for (key, rest) in [("1", 500ms), ("3", 500ms), ("4", 1s)] {
    tab.press(key)
    wait(rest)
  }

  tab.press("l")
}

// Adds a layer of one blow, and closes it after `rest`.
pub fn record_layer(tab: BrowserTab, key: Str, rest: Duration? = none) {
  tab.press("l")
  tab.press(key)
  if rest is some(time) { wait(time) }

  tab.press("l")
}

// Loops half a second of each tilt, to the left and then to the right.
pub fn record_rocking(tab: BrowserTab) {
  tab.press("l")
  for key in ["left", "right"] { hold_key(tab, key, 500ms) }

  tab.press("l")
}

// Seven bowls with the longest text, and four layers that are full of blows and tilts.
pub fn fullest_link() -> Text {
  bowls = [
    "0.11.-150.-150.348", "1.11.-200.-10.348", "2.11.-150.150.348", "3.11.-10.-200.348",
    "4.11.150.-150.348", "5.11.150.150.348", "6.19.-10.-10.1796",
  ]
  layers = "p{"7nr6H".repeat(100)}.{"0u".repeat(600)}_".repeat(4)
  "/?tray={bowls.join("_")}~{layers}30000"
}
