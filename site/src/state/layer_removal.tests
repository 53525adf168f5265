import test_tabs { css, wait }
import ../page_helpers {
  choose_chord, layer_names, linked_loop, loop_status, no_loop, open_page, paused, phrase, playing,
  record_layer, record_phrase, ringing, waiting,
}

with test_tabs

test "undoing the removal of a whole loop shelves one that was begun since" {
  set_time_limit(2m)
  tab = open_page()
  record_phrase(tab)
  tab.click("Remove layer 1")
  tab.press("l")
  tab.press("2")
  tab.click("Undo")
  expect loop_status(tab) == playing("2.0") and linked_loop(tab) == phrase
  choose_chord(tab, "Tuning 1: A3 D4 F♯4 A4 D5 E5, with a loop")
  expect linked_loop(tab) == "p0001H._1000"
}

test "a removed layer is on offer after a chord, but not in another tray's loop" {
  set_time_limit(2m)
  tab = open_page(address: "/?tray=0.15.0.0.221~{phrase}")
  choose_chord(tab, "A minor")
  expect tab.is_visible("Your tuning and its loop were put away, under the chords.")
  tab.click("Remove layer 1")
  choose_chord(tab, "D major")
  expect tab.is_visible("Layer 1 was removed.")
  choose_chord(tab, "Tuning 1: B4, with a loop")
  expect not tab.is_visible("Layer 1 was removed.")
}

test "a paused loop whose only layer is removed comes back paused" {
  set_time_limit(2m)
  tab = open_page()
  for key in ["l", "1"] { tab.press(key) }

  wait(300ms)
  tab.press("k")
  expect loop_status(tab) == paused("1.0")
  tab.press("l")
  expect loop_status(tab) == waiting
  tab.press("k")
  expect loop_status(tab) == paused("1.0") and layer_names(tab).size == 1

  // This lets the bowl fall silent, so that any new blow would show.
  wait(14s)
  tab.click("Remove layer 1")
  tab.click("Undo")
  wait(2s)
  expect loop_status(tab) == paused("1.0") and ringing(tab).is_empty()
  expect layer_names(tab) == ["Layer 1: 1 blow on bowl 1"]
}

test "removing the last layer leaves no loop, and can be undone for ten seconds" {
  set_time_limit(2m)
  tab = open_page()
  record_phrase(tab)
  tab.press_in("Remove layer 1", "enter")
  wait(9s)
  expect loop_status(tab) == no_loop
  tab.press("f8")
  tab.press("enter")
  expect loop_status(tab) == playing("2.0")
  tab.press_in("Remove layer 1", "enter")
  wait(11s)
  expect not tab.is_visible("Undo")
}

test "a removal stays on offer while there are four layers" {
  set_time_limit(2m)
  tab = open_page()
  for key in ["1", "2", "3", "4"] { record_layer(tab, key) }

  tab.click("Remove layer 2")
  record_layer(tab, "5")
  tab.click("Undo")
  expect tab.is_visible("Four layers is the most. Remove one to make room.")
  expect tab.is_visible("Undo") and tab.count(css("#loop li")) == 4
}

test "a layer whose removal is undone is back in its place" {
  tab = open_page()
  record_phrase(tab)
  for key in ["2", "5", "6"] { record_layer(tab, key) }

  before = layer_names(tab)
  tab.click("Remove layer 2")
  expect layer_names(tab)[1..] == ["Layer 2: 1 blow on bowl 5", "Layer 3: 1 blow on bowl 6"]
  tab.click("Undo")
  expect layer_names(tab) == before and before[1] == "Layer 2: 1 blow on bowl 2"
}
