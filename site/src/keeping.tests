import test_tabs { css, wait }
import ./page_helpers { choose_chord, note_names, open_page, waters }

with test_tabs

test "the tray comes back after a reload, even an empty one" {
  tab = open_page()
  tab.type("Water in bowl 2", "100")
  tab.click("Take away bowl 6")
  tab.reload()
  expect waters(tab) == [778, 100, 464, 383, 288]
  choose_chord(tab, "Empty tray")
  tab.reload()
  expect waters(tab).is_empty() and tab.is_visible("Add a bowl")
}

test "a link gives a friend the same tray" {
  tab = open_page()
  tab.type("Water in bowl 2", "100")
  tab.click("Copy a link to this tray")
  expect tab.is_visible("A link to this tray is on your clipboard.")
  (_, query) = (tab.copied() else "").cut('?')
  friend = open_page(address: "/?{query else ""}", browser: "friend")
  expect waters(friend) == [778, 100, 464, 383, 288, 253]

  // What the friend does next isn't undone by a reload.
  friend.type("Water in bowl 1", "5")
  friend.reload()
  expect waters(friend) == [5, 100, 464, 383, 288, 253]
}

test "a link's tray can be undone, to get back one's own" {
  tab = open_page()
  tab.type("Water in bowl 2", "100")
  tab.visit("/?tray=3.15.0.0.221")
  wait(500ms)
  expect note_names(tab) == ["B4"]
  tab.click("Undo")
  tab.reload()
  expect waters(tab) == [778, 100, 464, 383, 288, 253]
}

test "a damaged link or a damaged save leaves a tray that can be played" {
  tab = open_page(address: "/?tray=0.15.0.0.9999")
  expect tab.is_visible("That link’s tray couldn’t be read.")
  expect tab.texts(css("#chord")) == ["D major"]
  tab.store(:local, "tray", `"0.15.0"`)
  tab.reload()
  expect tab.texts(css("#chord")) == ["D major"]
}

test "a second tab that's only opened doesn't overwrite the first's changes" {
  first = open_page()
  second = open_page()
  first.type("Water in bowl 2", "100")
  wait(1s)
  second.reload()
  expect waters(second)[1] == 100
}
