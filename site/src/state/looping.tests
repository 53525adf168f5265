import test_tabs { wait }
import ../page_helpers {
  choose_chord, layer_names, link, linked_loop, loop_status, open_page, paused, phrase, playing,
  record_phrase, ringing, shelf, waiting,
}

with test_tabs

test "choosing a chord closes a recording, which then plays on the new bowls" {
  tab = open_page()
  tab.press("l")
  tab.press("1")
  wait(2s)
  choose_chord(tab, "A minor")
  wait(1s)
  expect loop_status(tab) == playing("2.0") and linked_loop(tab) == "p0000H._2000"
}

test "Undo brings its own loop or none, and shelves one that's still being recorded" {
  set_time_limit(2m)
  tab = open_page(address: "/?tray=0.15.0.0.221{each("", "~{phrase}")}")
  before = link(tab)
  choose_chord(tab, "Empty tray")
  tab.press("l")
  tab.key_down("left")
  tab.click("Undo")
  expect link(tab) == before and loop_status(tab) != playing("2.0")
  expect shelf(tab)[0] == "Tuning 2: no bowls, with a loop"
}

test "undoing the removal of a whole loop shelves one that was begun since" {
  set_time_limit(2m)
  tab = open_page()
  record_phrase(tab)
  tab.click("Remove layer 1")
  tab.press("l")
  tab.press("2")
  tab.click("Undo")
  expect loop_status(tab) == playing("2.0") and linked_loop(tab) == phrase
  choose_chord(tab, "Tuning 1: A3 D4 F♯4 A4 D5 E5, with a loop")
  expect linked_loop(tab) == "p0001H._1000"
}

test "a removed layer is on offer after a chord, but not in another tray's loop" {
  set_time_limit(2m)
  tab = open_page(address: "/?tray=0.15.0.0.221~{phrase}")
  choose_chord(tab, "A minor")
  expect tab.is_visible("Your tuning and its loop were put away, under the chords.")
  tab.click("Remove layer 1")
  choose_chord(tab, "D major")
  expect tab.is_visible("Layer 1 was removed.")
  choose_chord(tab, "Tuning 1: B4, with a loop")
  expect not tab.is_visible("Layer 1 was removed.")
}

test "a paused loop whose only layer is removed comes back paused" {
  set_time_limit(2m)
  tab = open_page()
  for key in ["l", "1"] { tab.press(key) }

  wait(300ms)
  tab.press("k")
  expect loop_status(tab) == paused("1.0")
  tab.press("l")
  expect loop_status(tab) == waiting
  tab.press("k")
  expect loop_status(tab) == paused("1.0") and layer_names(tab).size == 1

  // This lets the bowl fall silent, so that any new blow would show.
  wait(14s)
  tab.click("Remove layer 1")
  tab.click("Undo")
  wait(2s)
  expect loop_status(tab) == paused("1.0") and ringing(tab).is_empty()
  expect layer_names(tab) == ["Layer 1: 1 blow on bowl 1"]
}
