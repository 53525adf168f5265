import test_tabs { css, wait }
import ./page_helpers {
  choose_chord, chord, layer_names, link, linked_loop, loop_status, no_loop, note_names, open_page,
  paused, phrase, playing, record_layer, record_phrase, record_rocking, ringing, shelf, waiting,
  waters,
}

with test_tabs

test "a chord keeps the loop going, and a reload brings both back, paused" {
  set_time_limit(2m)
  tab = open_page()
  record_phrase(tab)
  wait(750ms)
  now = tab.attribute(css(".now"), "d")
  choose_chord(tab, "A minor")
  expect tab.attribute(css(".now"), "d") == now and loop_status(tab) == playing("2.0")
  wait(14s)
  expect ringing(tab) == ["A3", "E4", "A4"]
  expect chord(tab) == "A minor" and shelf(tab).is_empty()

  tab.reload()
  wait(1s)
  expect chord(tab) == "A minor" and loop_status(tab) == paused("2.0")
  expect ringing(tab).is_empty() and linked_loop(tab) == phrase
  tab.press("k")
  expect ringing(tab) == ["A3"]
}

test "a link shelves a chord that has a loop, and that comes back, and can be passed on" {
  set_time_limit(2m)
  tab = open_page()
  record_phrase(tab)
  choose_chord(tab, "A minor")
  tab.visit("/?tray=0.15.0.0.221")
  wait(500ms)
  expect note_names(tab) == ["B4"] and loop_status(tab) == no_loop
  expect tab.is_visible("Your loop was put away, under the chords.")
  expect shelf(tab) == ["Tuning 1: A3 C4 E4 A4 B4 E5, with a loop"]

  choose_chord(tab, "Tuning 1: A3 C4 E4 A4 B4 E5, with a loop")
  friend = open_page(address: link(tab), browser: "friend")
  for it in [tab, friend] {
    expect note_names(it) == ["A3", "C4", "E4", "A4", "B4", "E5"]
    expect loop_status(it) == paused("2.0") and linked_loop(it) == phrase
  }
}

test "mutes and tilts are kept, and playing doesn't change the link" {
  set_time_limit(2m)
  tab = open_page()
  record_rocking(tab)
  record_layer(tab, "a")
  tab.click("Mute layer 2")
  closed = link(tab)
  expect closed.ends_with("~p.{"0S".repeat(10)}{"uS".repeat(10)}_m0000E._1000")
  wait(20s)
  expect waters(tab)[1] < 643 and link(tab) == closed
  tab.reload()
  expect link(tab) == closed and tab.attribute("Mute layer 2", "aria-pressed") == "true"
}

test "choosing a chord closes a recording, which then plays on the new bowls" {
  tab = open_page()
  tab.press("l")
  tab.press("1")
  wait(2s)
  choose_chord(tab, "A minor")
  wait(1s)
  expect loop_status(tab) == playing("2.0") and linked_loop(tab) == "p0000H._2000"
}

test "Undo brings its own loop or none, and shelves one that's still being recorded" {
  set_time_limit(2m)
  tab = open_page(address: "/?tray=0.15.0.0.221{each("", "~{phrase}")}")
  before = link(tab)
  choose_chord(tab, "Empty tray")
  tab.press("l")
  tab.key_down("left")
  tab.click("Undo")
  expect link(tab) == before and loop_status(tab) != playing("2.0")
  expect shelf(tab)[0] == "Tuning 2: no bowls, with a loop"
}

test "undoing the removal of a whole loop shelves one that was begun since" {
  set_time_limit(2m)
  tab = open_page()
  record_phrase(tab)
  tab.click("Remove layer 1")
  tab.press("l")
  tab.press("2")
  tab.click("Undo")
  expect loop_status(tab) == playing("2.0") and linked_loop(tab) == phrase
  choose_chord(tab, "Tuning 1: A3 D4 F♯4 A4 D5 E5, with a loop")
  expect linked_loop(tab) == "p0001H._1000"
}

test "a removed layer is on offer after a chord, but not in another tray's loop" {
  set_time_limit(2m)
  tab = open_page(address: "/?tray=0.15.0.0.221~{phrase}")
  choose_chord(tab, "A minor")
  expect tab.is_visible("Your tuning and its loop were put away, under the chords.")
  tab.click("Remove layer 1")
  choose_chord(tab, "D major")
  expect tab.is_visible("Layer 1 was removed.")
  choose_chord(tab, "Tuning 1: B4, with a loop")
  expect not tab.is_visible("Layer 1 was removed.")
}

fn fullest_link() -> Text {
  bowls = [
    "0.11.-150.-150.348", "1.11.-200.-10.348", "2.11.-150.150.348", "3.11.-10.-200.348",
    "4.11.150.-150.348", "5.11.150.150.348", "6.19.-10.-10.1796",
  ]
  layers = "p{"7nr6H".repeat(100)}.{"0u".repeat(600)}_".repeat(4)
  "/?tray={bowls.join("_")}~{layers}30000"
}

test "the fullest loop, on seven bowls, fits a link and comes back from it" {
  set_time_limit(2m)
  fullest = fullest_link()
  tab = open_page(address: fullest)
  tab.reload()
  expect link(tab) == fullest and (tab.copied() else "").size <= 8000
}

test "Keep saves seven bowls with the fullest loop, and shelves what they were with it too" {
  set_time_limit(2m)
  tab = open_page(address: fullest_link())
  tab.press("k")
  wait(3s)
  held = waters(tab)
  tab.press("c")
  expect loop_status(tab) == playing("30.0")
  tab.reload()
  expect waters(tab) == held and held[6] < 1796 and linked_loop(tab) == fullest_link().cut('~').1
  choose_chord(tab, shelf(tab)[0])
  expect link(tab) == fullest_link()
}

test "a link that's opened during a recording closes it, and shelves it" {
  tab = open_page()
  tab.press("l")
  tab.press("1")
  wait(2s)
  tab.visit("/?tray=0.15.0.0.221")
  wait(500ms)
  choose_chord(tab, "Tuning 1: A3 D4 F♯4 A4 D5 E5, with a loop")
  expect linked_loop(tab) == "p0000H._2000"
}

test "a paused loop whose only layer is removed comes back paused" {
  set_time_limit(2m)
  tab = open_page()
  for key in ["l", "1"] { tab.press(key) }

  wait(300ms)
  tab.press("k")
  expect loop_status(tab) == paused("1.0")
  tab.press("l")
  expect loop_status(tab) == waiting
  tab.press("k")
  expect loop_status(tab) == paused("1.0") and layer_names(tab).size == 1

  // This lets the bowl fall silent, so that any new blow would show.
  wait(14s)
  tab.click("Remove layer 1")
  tab.click("Undo")
  wait(2s)
  expect loop_status(tab) == paused("1.0") and ringing(tab).is_empty()
  expect layer_names(tab) == ["Layer 1: 1 blow on bowl 1"]
}
