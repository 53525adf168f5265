import test_tabs { css, wait }
import ../page_helpers {
  choose_chord, chord, link, linked_loop, loop_status, open_page, paused, phrase, playing,
  record_layer, record_phrase, record_rocking, ringing, saved, saved_shelf, shelf, trays_on_offer,
  waters,
}

with test_tabs

test "the tray comes back after a reload, even an empty one" {
  tab = open_page()
  tab.type("Water in bowl 2", "100")
  tab.click("Take away bowl 6")
  tab.reload()
  expect waters(tab) == [778, 100, 464, 383, 288]
  choose_chord(tab, "Empty tray")
  tab.reload()
  expect waters(tab).is_empty() and tab.is_visible("Add a bowl")
}

test "a damaged link or a damaged save leaves a tray that can be played" {
  tab = open_page(address: "/?tray=0.15.0.0.9999")
  expect tab.is_visible("That link’s tray couldn’t be read.")
  expect chord(tab) == "D major"
  tab.store(:local, "tray", `"0.15.0"`)
  tab.reload()
  expect chord(tab) == "D major"
}

test "a tuning that can't be put away isn't overwritten, until there's room for it" {
  tab = open_page()
  tab.type("Water in bowl 2", "100")
  own = saved(tab)
  tab.set_storage_full(true)
  choose_chord(tab, "Empty tray")
  expect tab.is_visible("Your changes couldn't be saved on this device.")
  expect saved(tab) == own

  tab.set_storage_full(false)
  choose_chord(tab, "A minor")
  tab.reload()
  expect chord(tab) == "A minor"
  expect trays_on_offer(tab).has([778, 100, 464, 383, 288, 253])
}

test "a save that can't be read is kept, in case a later version can read it" {
  tab = open_page()
  tab.store(:local, "tray", `"0.25.0.0.9"`)
  tab.reload()
  expect trays_on_offer(tab).size == 1
  expect saved_shelf(tab) == `{"trays":["0.25.0.0.9"]}`
}

test "a tuning that there was no room for is saved with the next loop" {
  tab = open_page()
  tab.set_storage_full(true)
  tab.type("Water in bowl 1", "1000")
  tab.set_storage_full(false)
  record_layer(tab, "1")
  tab.reload()
  expect waters(tab)[0] == 1000 and linked_loop(tab) == "p0000H._1000" and shelf(tab).is_empty()
}

test "a chord keeps the loop going, and a reload brings both back, paused" {
  set_time_limit(2m)
  tab = open_page()
  record_phrase(tab)
  wait(750ms)
  now = tab.attribute(css(".now"), "d")
  choose_chord(tab, "A minor")
  expect tab.attribute(css(".now"), "d") == now and loop_status(tab) == playing("2.0")
  wait(14s)
  expect ringing(tab) == ["A3", "E4", "A4"]
  expect chord(tab) == "A minor" and shelf(tab).is_empty()

  tab.reload()
  wait(1s)
  expect chord(tab) == "A minor" and loop_status(tab) == paused("2.0")
  expect ringing(tab).is_empty() and linked_loop(tab) == phrase
  tab.press("k")
  expect ringing(tab) == ["A3"]
}

test "mutes and tilts are kept, and playing doesn't change the link" {
  set_time_limit(2m)
  tab = open_page()
  record_rocking(tab)
  record_layer(tab, "a")
  tab.click("Mute layer 2")
  closed = link(tab)
  expect closed.ends_with("~p.{"0S".repeat(10)}{"uS".repeat(10)}_m0000E._1000")
  wait(20s)
  expect waters(tab)[1] < 643 and link(tab) == closed
  tab.reload()
  expect link(tab) == closed and tab.attribute("Mute layer 2", "aria-pressed") == "true"
}
