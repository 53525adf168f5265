import test_tabs { css, wait }
import ./page_helpers {
  choose_chord, chord, layer_names, link, linked_loop, note_names, open_page, record_layer, saved,
  saved_shelf, shelf, trays_on_offer, waters,
}

with test_tabs

test "the tray comes back after a reload, even an empty one" {
  tab = open_page()
  tab.type("Water in bowl 2", "100")
  tab.click("Take away bowl 6")
  tab.reload()
  expect waters(tab) == [778, 100, 464, 383, 288]
  choose_chord(tab, "Empty tray")
  tab.reload()
  expect waters(tab).is_empty() and tab.is_visible("Add a bowl")
}

test "a link gives a friend the same tray" {
  tab = open_page()
  tab.type("Water in bowl 2", "100")
  address = link(tab)
  expect tab.is_visible("A link to this tray is on your clipboard.")
  friend = open_page(address: address, browser: "friend")
  expect waters(friend) == [778, 100, 464, 383, 288, 253]

  // What the friend does next isn't undone by a reload.
  friend.type("Water in bowl 1", "5")
  friend.reload()
  expect waters(friend) == [5, 100, 464, 383, 288, 253]
}

test "a link's tray can be undone, to get back one's own" {
  tab = open_page()
  tab.type("Water in bowl 2", "100")
  tab.visit("/?tray=3.15.0.0.221")
  wait(500ms)
  expect note_names(tab) == ["B4"]
  tab.click("Undo")
  tab.reload()
  expect waters(tab) == [778, 100, 464, 383, 288, 253]
}

test "a damaged link or a damaged save leaves a tray that can be played" {
  tab = open_page(address: "/?tray=0.15.0.0.9999")
  expect tab.is_visible("That link’s tray couldn’t be read.")
  expect chord(tab) == "D major"
  tab.store(:local, "tray", `"0.15.0"`)
  tab.reload()
  expect chord(tab) == "D major"
}

test "the player's tuning outlasts a link, and whatever comes after it" {
  tab = open_page()
  tab.type("Water in bowl 2", "100")
  tab.visit("/?tray=3.15.0.0.221")
  wait(500ms)
  match each("wait", "reload", "chord") {
    "wait" => wait(11s)
    "reload" => tab.reload()
    else => choose_chord(tab, "A minor")
  }

  expect trays_on_offer(tab).has([778, 100, 464, 383, 288, 253])
}

test "Undo doesn't lose what was tuned since" {
  tab = open_page()
  tab.type("Water in bowl 2", "100")
  choose_chord(tab, "D major")
  tab.type("Water in bowl 3", "7")
  tab.click("Undo")
  expect trays_on_offer(tab).has([778, 643, 7, 383, 288, 253])
}

test "each tuning that's put away is listed once under the chords, newest first" {
  tab = open_page()
  tab.type("Water in bowl 1", "0")
  tab.visit("/?tray=3.15.0.0.221")
  choose_chord(tab, "A minor")
  choose_chord(tab, "Tuning 1: C4 D4 F♯4 A4 D5 E5")
  expect waters(tab) == [0, 643, 464, 383, 288, 253]
  choose_chord(tab, "D major")
  expect shelf(tab) == ["Tuning 2: B4", "Tuning 1: C4 D4 F♯4 A4 D5 E5"]
}

test "a tuning that can't be put away isn't overwritten, until there's room for it" {
  tab = open_page()
  tab.type("Water in bowl 2", "100")
  own = saved(tab)
  tab.set_storage_full(true)
  choose_chord(tab, "Empty tray")
  expect tab.is_visible("Your changes couldn't be saved on this device.")
  expect saved(tab) == own

  tab.set_storage_full(false)
  choose_chord(tab, "A minor")
  tab.reload()
  expect chord(tab) == "A minor"
  expect trays_on_offer(tab).has([778, 100, 464, 383, 288, 253])
}

test "a save that can't be read is kept, in case a later version can read it" {
  tab = open_page()
  tab.store(:local, "tray", `"0.25.0.0.9"`)
  tab.reload()
  expect trays_on_offer(tab).size == 1
  expect saved_shelf(tab) == `{"trays":["0.25.0.0.9"]}`
}

test "a tab's own link changes nothing, and nor does one whose loop can't be read" {
  set_time_limit(2m)
  tab = open_page()
  tab.type("Water in bowl 2", "100")
  record_layer(tab, "1")
  own = link(tab)
  for (address, notices) in [(own, 0), ("/?tray=0.15.0.0.221~p0000H._999", 1)] {
    tab.visit(address)
    wait(500ms)
    expect tab.count(css(".toast")) == notices and not tab.address().contains("?")
    expect tab.is_visible("That link’s tray couldn’t be read.") == (notices == 1)
    expect waters(tab) == [778, 100, 464, 383, 288, 253] and link(tab) == own
    expect layer_names(tab) == ["Layer 1: 1 blow on bowl 1"] and shelf(tab).is_empty()
  }
}

test "a tuning that there was no room for is saved with the next loop" {
  tab = open_page()
  tab.set_storage_full(true)
  tab.type("Water in bowl 1", "1000")
  tab.set_storage_full(false)
  record_layer(tab, "1")
  tab.reload()
  expect waters(tab)[0] == 1000 and linked_loop(tab) == "p0000H._1000" and shelf(tab).is_empty()
}
