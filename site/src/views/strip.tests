import test_tabs { BrowserTab, css, wait }
import ../page_helpers { hold_key, layer_names, open_page, record_phrase }

with test_tabs

// How far along a layer's strip each of these shapes begins and ends, in hundredths.
fn spans(tab: BrowserTab, number: Int, shape: Str) -> List<(Int, Int)> {
  row = "#loop li:nth-child({number})"
  strip = tab.bounding_box(css("{row} .strip"))
  tab.bounding_boxes(css("{row} {shape}")).map(box => {
    (hundredths(box.x - strip.x, strip.width), hundredths(box.x + box.width - strip.x, strip.width))
  })
}

fn hundredths(part: F64, whole: F64) -> Int { (100.0 * part / whole).round().to_int_clamped() }

fn middles(tab: BrowserTab, number: Int, shape: Str) -> List<Int> {
  spans(tab, number, shape).map(((from, to)) => (from + to) / 2)
}

test "a strip has each blow at its moment and in its bowl's color, and a mark that moves" {
  tab = open_page()
  record_phrase(tab)
  expect layer_names(tab) == ["Layer 1: 3 blows on bowls 1, 3, 4"]
  expect middles(tab, 1, ".blow") == [0, 25, 50]
  for i, hue in [12, 88, 165] {
    expect tab.attribute(css(".blow:nth-child({i + 1} of .blow)"), "style") == "--hue: {hue};"
  }

  for expected in [25, 50, 75, 0] {
    wait(500ms)
    expect middles(tab, 1, ".now") == [expected]
  }
}

test "a layer's tilt is drawn as it's recorded, and stays where it was held" {
  tab = open_page()
  record_phrase(tab)
  tab.press("l")
  wait(1200ms)
  hold_key(tab, "left", 500ms)
  expect layer_names(tab)[1] == "New layer: no blows, with tilts"
  wait(1550ms)
  expect layer_names(tab)[1] == "Layer 2: no blows, with tilts"
  expect tab.attribute(css("li:nth-child(2) .across"), "d")?.starts_with("M1200 4H") == true
  expect spans(tab, 2, ".across") == [(60, 85)]
}
