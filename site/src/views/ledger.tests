import test_tabs { css, wait }
import ../page_helpers { as_tuned, color_at, is_water, ledger, open_page, ringing, spill, waters }

with test_tabs

test "water that's taken from a bowl lies on the tray until it's mopped" {
  tab = open_page()
  expect ledger(tab) == "2,809 in bowls + 0 in the air + 0 on the tray = 2,809 ml"
  expect tab.is_disabled("Mop the tray") and not is_water(color_at(tab, 0.0, 255.0))

  tab.type("Water in bowl 1", "178")
  wait(500ms)
  expect ledger(tab) == "2,209 in bowls + 0 in the air + 600 on the tray = 2,809 ml"
  expect is_water(color_at(tab, 0.0, 255.0))

  tab.click("Mop the tray")
  wait(500ms)
  expect ledger(tab) == "2,209 in bowls + 0 in the air + 0 on the tray = 2,209 ml"
  expect not is_water(color_at(tab, 0.0, 255.0))
}

test "a spill loses no water but detunes the chord, and Retune brings it back" {
  set_time_limit(2m)
  tab = open_page()
  tab.type("Water in bowl 1", "1796")
  tuned = waters(tab)
  expect tab.is_visible(as_tuned) and tab.is_disabled("Retune")

  tab.click(css("h1"))
  tab.key_down("up")
  wait(1s)
  figures = tab.texts(css("#ledger b")).filter_map(text => text.replace(",", "").to_int())
  expect figures[0] == waters(tab).sum() and figures[1] > 0 and figures.sum() == 3827
  expect ledger(tab).ends_with("= 3,827 ml")
  tab.key_up("up")
  wait(12s)

  // The middle bowl spilled into the one behind it.
  spilled = waters(tab)
  expect spilled[0] < tuned[0] and spilled[3] > tuned[3]
  capacities = [1796.0, 1286.0, 1072.0, 884.0, 575.0, 452.0]
  var widest = 0.0
  for i, capacity in capacities {
    widest =
      max(widest, 1600.0 * (F64(spilled[i].pow(2) - tuned[i].pow(2)) / capacity.powi(2)).abs())
  }

  shown = tab.texts(css("#drift b"))[0].replace("¢", "").to_float() else panic("it's a number")
  expect shown.is_near(widest, 1.0)

  tab.click("Retune")
  expect waters(tab) == tuned and tab.is_visible(as_tuned)
}

test "retuning and putting a bowl back use its mark, and leave what was spilled on the tray" {
  set_time_limit(2m)
  tab = open_page(address: "/?tray=0.15.0.0.884")
  spill(tab)
  wait(12s)
  spilled = 884 - waters(tab)[0]
  expect spilled > 0

  if each(true, false) {
    tab.click("Retune")
    expect ledger(tab) == "884 in bowls + 0 in the air + {spilled} on the tray = {884 + spilled} ml"
  } else {
    tab.click("Take away bowl 1")
    tab.click("Put it back")
    expect ledger(tab) == "884 in bowls + 0 in the air + 884 on the tray = 1,768 ml"
  }
}

test "Keep and Retune stand side by side on any screen, and stay put as the words change" {
  set_time_limit(2m)
  tab = open_page(address: "/?tray=0.15.0.0.884")
  width = each(320, 360, 390, 667, 1280)
  tab.resize(width, 700)
  tab.key_down("left")
  wait(1s)
  (keep, retune) = (tab.bounding_box("Keep"), tab.bounding_box("Retune"))
  expect keep.y == retune.y and keep.x >= 0.0 and keep.x + keep.width + 8.0 <= retune.x
  expect retune.x + retune.width <= F64(width) and not tab.overflows_horizontally(css("html"))

  tab.press("c")
  expect tab.is_visible(as_tuned)
  expect (tab.bounding_box("Keep"), tab.bounding_box("Retune")) == (keep, retune)
}

test "the keys still work once Keep has been clicked, and so disabled under the focus" {
  tab = open_page(address: "/?tray=0.15.0.0.884")
  tab.key_down("left")
  wait(1s)
  tab.click("Keep")
  tab.press("1")
  expect tab.is_disabled("Keep") and ringing(tab).size == 1
}
