import test_tabs { BrowserTab, TestColor, css, wait }
import ../page_helpers { inks_along, is_dotted, let_wander, open_page }

with test_tabs

// The first chord's score runs from D3, which is note 50, to F♯5, which is 78. This looks near its
// right edge for the color of the first bowl.
fn is_inked(tab: BrowserTab, note: F64) -> Bool {
  box = tab.bounding_box(css("#score"))
  color = tab.color_at(css("#score"), box.width - 43.0, box.height * (78.0 - note) / 28.0)
  color.a > 120 and is_coral(color)
}

fn is_coral(color: TestColor) -> Bool { color.r > color.b + 60 }

// A lean of 0.22 takes this bowl's tones 102 and 140 cents below A3.
test "the score draws a note as one line, and as two lower ones once the tray is tilted" {
  set_time_limit(2m)
  tab = open_page()
  tab.click("Strike bowl 1")
  wait(500ms)
  expect is_inked(tab, 57.0) and not is_inked(tab, 55.98) and not is_inked(tab, 55.6)

  tab.key_down("left")
  wait(10s)
  tab.click("Strike bowl 1")
  wait(500ms)
  expect is_inked(tab, 55.98) and is_inked(tab, 55.6)
  expect not is_inked(tab, 56.5) and not is_inked(tab, 55.79)
}

// With 694 ml, a 15 cm bowl is 986 cents below C5. The other two bowls are the first chord's lowest
// and highest.
test "a dotted line stays where a bowl was tuned, when a spill takes it sharp" {
  set_time_limit(2m)
  tab = open_page(address: "/?tray=0.15.0.0.694_1.19.0.-190.778_2.12.-190.-100.253")
  let_wander(tab, swirling: 6s, settling: 12s)
  expect tab.value("Water in bowl 1").to_int() is some(water) and water < 680
  expect is_dotted(tab, 62.14)

  // The dots are in the first bowl's color, with nothing between them.
  inks = inks_along(tab, 62.14)
  expect inks.any(ink => ink.a > 40 and is_coral(ink)) and inks.any(ink => ink.a < 20)
}
