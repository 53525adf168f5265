import test_tabs { css, wait }
import ../page_helpers {
  choose_chord, fullest_link, layer_names, link, linked_loop, loop_status, no_loop, note_names,
  open_page, paused, phrase, record_layer, record_phrase, shelf, trays_on_offer, waters,
}

with test_tabs

test "a link gives a friend the same tray" {
  tab = open_page()
  tab.type("Water in bowl 2", "100")
  address = link(tab)
  expect tab.is_visible("A link to this tray is on your clipboard.")
  friend = open_page(address: address, browser: "friend")
  expect waters(friend) == [778, 100, 464, 383, 288, 253]

  // What the friend does next isn't undone by a reload.
  friend.type("Water in bowl 1", "5")
  friend.reload()
  expect waters(friend) == [5, 100, 464, 383, 288, 253]
}

test "a link's tray can be undone, to get back one's own" {
  tab = open_page()
  tab.type("Water in bowl 2", "100")
  tab.visit("/?tray=3.15.0.0.221")
  wait(500ms)
  expect note_names(tab) == ["B4"]
  tab.click("Undo")
  tab.reload()
  expect waters(tab) == [778, 100, 464, 383, 288, 253]
}

test "the player's tuning outlasts a link, and whatever comes after it" {
  tab = open_page()
  tab.type("Water in bowl 2", "100")
  tab.visit("/?tray=3.15.0.0.221")
  wait(500ms)
  match each("wait", "reload", "chord") {
    "wait" => wait(11s)
    "reload" => tab.reload()
    else => choose_chord(tab, "A minor")
  }

  expect trays_on_offer(tab).has([778, 100, 464, 383, 288, 253])
}

test "a tab's own link changes nothing, and nor does one whose loop can't be read" {
  set_time_limit(2m)
  tab = open_page()
  tab.type("Water in bowl 2", "100")
  record_layer(tab, "1")
  own = link(tab)
  for (address, notices) in [(own, 0), ("/?tray=0.15.0.0.221~p0000H._999", 1)] {
    tab.visit(address)
    wait(500ms)
    expect tab.count(css(".toast")) == notices and not tab.address().contains("?")
    expect tab.is_visible("That link’s tray couldn’t be read.") == (notices == 1)
    expect waters(tab) == [778, 100, 464, 383, 288, 253] and link(tab) == own
    expect layer_names(tab) == ["Layer 1: 1 blow on bowl 1"] and shelf(tab).is_empty()
  }
}

test "a link shelves a chord that has a loop, and that comes back, and can be passed on" {
  set_time_limit(2m)
  tab = open_page()
  record_phrase(tab)
  choose_chord(tab, "A minor")
  tab.visit("/?tray=0.15.0.0.221")
  wait(500ms)
  expect note_names(tab) == ["B4"] and loop_status(tab) == no_loop
  expect tab.is_visible("Your loop was put away, under the chords.")
  expect shelf(tab) == ["Tuning 1: A3 C4 E4 A4 B4 E5, with a loop"]

  choose_chord(tab, "Tuning 1: A3 C4 E4 A4 B4 E5, with a loop")
  friend = open_page(address: link(tab), browser: "friend")
  for it in [tab, friend] {
    expect note_names(it) == ["A3", "C4", "E4", "A4", "B4", "E5"]
    expect loop_status(it) == paused("2.0") and linked_loop(it) == phrase
  }
}

test "a link that's opened during a recording closes it, and shelves it" {
  tab = open_page()
  tab.press("l")
  tab.press("1")
  wait(2s)
  tab.visit("/?tray=0.15.0.0.221")
  wait(500ms)
  choose_chord(tab, "Tuning 1: A3 D4 F♯4 A4 D5 E5, with a loop")
  expect linked_loop(tab) == "p0000H._2000"
}

test "the fullest loop, on seven bowls, fits a link and comes back from it" {
  set_time_limit(2m)
  fullest = fullest_link()
  tab = open_page(address: fullest)
  tab.reload()
  expect link(tab) == fullest and (tab.copied() else "").size <= 8000
}
