import random
import test_tabs { BrowserTab, css, wait }
import ./page_helpers {
  choose_chord, chord, layer_names, link, note_names, open_page, record_layer, saved, shelf, waters,
}

with test_tabs

test "the tray comes back after a reload, even an empty one" {
  tab = open_page()
  tab.type("Water in bowl 2", "100")
  tab.click("Take away bowl 6")
  tab.reload()
  expect waters(tab) == [778, 100, 464, 383, 288]
  choose_chord(tab, "Empty tray")
  tab.reload()
  expect waters(tab).is_empty() and tab.is_visible("Add a bowl")
}

test "a link gives a friend the same tray" {
  tab = open_page()
  tab.type("Water in bowl 2", "100")
  address = link(tab)
  expect tab.is_visible("A link to this tray is on your clipboard.")
  friend = open_page(address: address, browser: "friend")
  expect waters(friend) == [778, 100, 464, 383, 288, 253]

  // What the friend does next isn't undone by a reload.
  friend.type("Water in bowl 1", "5")
  friend.reload()
  expect waters(friend) == [5, 100, 464, 383, 288, 253]
}

test "a link's tray can be undone, to get back one's own" {
  tab = open_page()
  tab.type("Water in bowl 2", "100")
  tab.visit("/?tray=3.15.0.0.221")
  wait(500ms)
  expect note_names(tab) == ["B4"]
  tab.click("Undo")
  tab.reload()
  expect waters(tab) == [778, 100, 464, 383, 288, 253]
}

test "a damaged link or a damaged save leaves a tray that can be played" {
  tab = open_page(address: "/?tray=0.15.0.0.9999")
  expect tab.is_visible("That link’s tray couldn’t be read.")
  expect chord(tab) == "D major"
  tab.store(:local, "tray", `"0.15.0"`)
  tab.reload()
  expect chord(tab) == "D major"
}

test "a second tab that's only opened doesn't overwrite the first's changes" {
  first = open_page()
  second = open_page()
  first.type("Water in bowl 2", "100")
  wait(1s)
  second.reload()
  expect waters(second)[1] == 100
}

// The water in each tray that the page shows, or can bring back by Undo or from its menu.
fn trays_on_offer(tab: BrowserTab) -> List<List<Int>> {
  var found: List<List<Int>> = [waters(tab)]
  if tab.is_visible("Undo") {
    tab.click("Undo")
    found.push(waters(tab))
  }

  for label in shelf(tab) {
    choose_chord(tab, label)
    found.push(waters(tab))
  }

  found
}

test "the player's tuning outlasts a link, and whatever comes after it" {
  tab = open_page()
  tab.type("Water in bowl 2", "100")
  tab.visit("/?tray=3.15.0.0.221")
  wait(500ms)
  match each("wait", "reload", "chord") {
    "wait" => wait(11s)
    "reload" => tab.reload()
    else => choose_chord(tab, "A minor")
  }

  expect trays_on_offer(tab).has([778, 100, 464, 383, 288, 253])
}

test "Undo doesn't lose what was tuned since" {
  tab = open_page()
  tab.type("Water in bowl 2", "100")
  choose_chord(tab, "D major")
  tab.type("Water in bowl 3", "7")
  tab.click("Undo")
  expect trays_on_offer(tab).has([778, 643, 7, 383, 288, 253])
}

test "a change in a tab that was left open doesn't lose what was tuned in another" {
  (first, second) = (open_page(), open_page())
  first.type("Water in bowl 2", "100")
  first.close()
  second.type("Water in bowl 3", "7")
  expect trays_on_offer(open_page()).has([778, 100, 464, 383, 288, 253])
}

type Step = tune | chord | link | undo | reload | linger

// Each step is taken in one of two tabs. The only way to give up a tuning is to change it. A run
// takes seconds, so this draws from a few seeds, where a parameter would ask for a hundred runs.
test "whatever the player has tuned is on offer at their next visit" {
  set_time_limit(4m)
  tabs = [open_page(), open_page()]
  for tab in tabs { tab.set_frame_rate(1) }

  var rng = random.new(each(0..5)), tuned = List<List<Int>>()
  for i in 0..16 {
    tab = tabs[rng.below(2)]
    match if rng.chance(0.25) { Step.tune } else { Step.all[rng.below(Step.all.size)] } {
      :tune => {
        changed = waters(tab)
        tab.type("Water in bowl 1", "{10 + i}")
        tuned = tuned.filter(tuning => tuning != changed) + [waters(tab)]
      }
      :chord => choose_chord(tab, "A minor")
      :link => tab.visit("/?tray=0.15.0.0.{200 + i}")
      :undo => if tab.is_visible("Undo") { tab.click("Undo") }
      :reload => tab.reload()
      :linger => wait(11s)
    }

    wait(250ms)
  }

  for tab in tabs { tab.close() }

  offered = trays_on_offer(open_page())
  expect tuned.filter(tuning => not offered.has(tuning)).is_empty()
}

test "each tuning that's put away is listed once under the chords, newest first" {
  tab = open_page()
  tab.type("Water in bowl 1", "0")
  tab.visit("/?tray=3.15.0.0.221")
  choose_chord(tab, "A minor")
  choose_chord(tab, "Tuning 1: C4 D4 F♯4 A4 D5 E5")
  expect waters(tab) == [0, 643, 464, 383, 288, 253]
  choose_chord(tab, "D major")
  expect shelf(tab) == ["Tuning 2: B4", "Tuning 1: C4 D4 F♯4 A4 D5 E5"]
}

test "tuning in one tab, or opening another, puts nothing away" {
  tab = open_page()
  tab.type("Water in bowl 1", "5")
  _ = open_page()
  tab.type("Water in bowl 1", "6")
  tab.reload()
  tab.type("Water in bowl 1", "7")
  expect trays_on_offer(tab) == [[7, 643, 464, 383, 288, 253]]
}

test "a tab that slept through another's save doesn't lose it" {
  tab = open_page()
  tab.store(:local, "tray", `"3.15.0.0.221"`, is_heard: false)
  tab.type("Water in bowl 1", "5")
  expect trays_on_offer(open_page()).has([221])
}

test "a tuning that can't be put away isn't overwritten, until there's room for it" {
  tab = open_page()
  tab.type("Water in bowl 2", "100")
  own = saved(tab)
  tab.set_storage_full(true)
  choose_chord(tab, "Empty tray")
  expect tab.is_visible("Your changes couldn't be saved on this device.")
  expect saved(tab) == own

  tab.set_storage_full(false)
  choose_chord(tab, "A minor")
  tab.reload()
  expect chord(tab) == "A minor"
  expect trays_on_offer(tab).has([778, 100, 464, 383, 288, 253])
}

test "a save that can't be read is kept, in case a later version can read it" {
  tab = open_page()
  tab.store(:local, "tray", `"0.25.0.0.9"`)
  tab.reload()
  expect trays_on_offer(tab).size == 1
  expect tab.stored(:local, "shelf") == `{"trays":["0.25.0.0.9"]}`
}

test "a tab's own link changes nothing, and nor does one whose loop can't be read" {
  set_time_limit(2m)
  tab = open_page()
  tab.type("Water in bowl 2", "100")
  record_layer(tab, "1")
  own = link(tab)
  for (address, notices) in [(own, 0), ("/?tray=0.15.0.0.221~p0000H._999", 1)] {
    tab.visit(address)
    wait(500ms)
    expect tab.count(css(".toast")) == notices and not tab.address().contains("?")
    expect tab.is_visible("That link’s tray couldn’t be read.") == (notices == 1)
    expect waters(tab) == [778, 100, 464, 383, 288, 253] and link(tab) == own
    expect layer_names(tab) == ["Layer 1: 1 blow on bowl 1"] and shelf(tab).is_empty()
  }
}
