import test_tabs { wait }
import ../page_helpers {
  choose_chord, chord, link, linked_loop, loop_status, open_page, phrase, playing, shelf,
  trays_on_offer, waters,
}

with test_tabs

test "the player's own tuning can be brought back, even after trying two chords" {
  tab = open_page()
  tab.type("Water in bowl 2", "100")
  expect chord(tab) == "Your own tuning"
  choose_chord(tab, "A minor")
  choose_chord(tab, "Stacked fourths")
  tab.click("Undo")
  expect waters(tab) == [778, 100, 464, 383, 288, 253]
}

test "Undo doesn't lose what was tuned since" {
  tab = open_page()
  tab.type("Water in bowl 2", "100")
  choose_chord(tab, "D major")
  tab.type("Water in bowl 3", "7")
  tab.click("Undo")
  expect trays_on_offer(tab).has([778, 643, 7, 383, 288, 253])
}

test "choosing a chord closes a recording, which then plays on the new bowls" {
  tab = open_page()
  tab.press("l")
  tab.press("1")
  wait(2s)
  choose_chord(tab, "A minor")
  wait(1s)
  expect loop_status(tab) == playing("2.0") and linked_loop(tab) == "p0000H._2000"
}

test "Undo brings its own loop or none, and shelves one that's still being recorded" {
  set_time_limit(2m)
  tab = open_page(address: "/?tray=0.15.0.0.221{each("", "~{phrase}")}")
  before = link(tab)
  choose_chord(tab, "Empty tray")
  tab.press("l")
  tab.key_down("left")
  tab.click("Undo")
  expect link(tab) == before and loop_status(tab) != playing("2.0")
  expect shelf(tab)[0] == "Tuning 2: no bowls, with a loop"
}
