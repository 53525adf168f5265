// What's saved when the page is open in more than one tab.
import test_tabs { wait }
import ./page_helpers {
  choose_chord, chord, layer_names, let_wander, linked_loop, loop_status, major, open_page, paused,
  phrase, playing, record_layer, record_phrase, saved_shelf, shelf, spill, trays_on_offer, waters,
}

with test_tabs

test "a loop in an older tab is saved with the kept chord, until that tab is tuned" {
  set_time_limit(4m)
  (first, second) = (open_page(), open_page())
  let_wander(first)
  first.click("Keep")
  kept = waters(first)

  record_layer(second, "1", rest: 2s)
  expect kept != major and waters(second) == major and chord(second) == "D major"
  expect loop_status(second) == playing("2.0")
  first.reload()
  expect waters(first) == kept and loop_status(first) == paused("2.0")

  second.click("Mute layer 1")
  first.reload()
  expect waters(first) == kept and linked_loop(first) == "m0000H._2000" and shelf(first).is_empty()

  second.type("Water in bowl 6", "200")
  first.reload()
  expect waters(first) == [778, 643, 464, 383, 288, 200] and linked_loop(first) == "m0000H._2000"
  choose_chord(first, shelf(first)[0])
  expect waters(first) == kept
}

test "choosing the chord that an older tab already shows saves it, and shelves the other's tuning" {
  (first, second) = (open_page(), open_page())
  first.type("Water in bowl 1", "5")
  choose_chord(second, "D major")
  first.reload()
  expect waters(first) == major and shelf(first) == ["Tuning 1: C4 D4 F♯4 A4 D5 E5"]
}

test "in an older tab, Undo of a change to the loop leaves the saved tuning too" {
  set_time_limit(2m)
  (first, second) = (open_page(), open_page())
  first.type("Water in bowl 1", "5")
  record_layer(second, "1")
  second.click("Remove layer 1")
  record_layer(second, "2")

  // The first brings back the removed loop, and the second the one that it replaced.
  for looped in ["p0000H._1000", "p0001H._1000"] {
    second.click("Undo")
    first.reload()
    expect waters(first)[0] == 5 and linked_loop(first) == looped
  }
}

test "a loop that there was no room for doesn't make an older tab save its tuning" {
  (first, second) = (open_page(), open_page())
  first.type("Water in bowl 1", "5")
  second.set_storage_full(true)
  record_layer(second, "1")
  second.set_storage_full(false)
  second.click("Mute layer 1")
  first.reload()
  expect waters(first)[0] == 5 and linked_loop(first) == "m0000H._1000"
}

test "a loop isn't saved with a tuning that can't be read, and that's shelved" {
  tab = open_page()
  tab.store(:local, "tray", `"0.25.0.0.9"`)
  record_layer(tab, "1")
  tab.reload()
  expect waters(tab) == major and linked_loop(tab) == "p0000H._1000"
  expect saved_shelf(tab) == `{"trays":["0.25.0.0.9"]}`
}

test "a loop in an older tab replaces the other's loop, which is shelved with its tuning" {
  set_time_limit(2m)
  (first, second) = (open_page(), open_page())
  first.type("Water in bowl 1", "0")
  record_layer(first, "1")
  record_layer(second, "2")
  expect chord(second) == "D major"
  first.reload()
  expect waters(first)[0] == 0 and layer_names(first) == ["Layer 1: 1 blow on bowl 2"]
  expect shelf(first) == ["Tuning 1: C4 D4 F♯4 A4 D5 E5, with a loop"]
  choose_chord(first, shelf(first)[0])
  expect waters(first)[0] == 0 and layer_names(first) == ["Layer 1: 1 blow on bowl 1"]
  expect shelf(first).size == 2
}

test "a second tab that's only opened doesn't overwrite the first's changes" {
  first = open_page()
  second = open_page()
  first.type("Water in bowl 2", "100")
  wait(1s)
  second.reload()
  expect waters(second)[1] == 100
}

test "a change in a tab that was left open doesn't lose what was tuned in another" {
  (first, second) = (open_page(), open_page())
  first.type("Water in bowl 2", "100")
  first.close()
  second.type("Water in bowl 3", "7")
  expect trays_on_offer(open_page()).has([778, 100, 464, 383, 288, 253])
}

test "tuning in one tab, or opening another, puts nothing away" {
  tab = open_page()
  tab.type("Water in bowl 1", "5")
  _ = open_page()
  tab.type("Water in bowl 1", "6")
  tab.reload()
  tab.type("Water in bowl 1", "7")
  expect trays_on_offer(tab) == [[7, 643, 464, 383, 288, 253]]
}

test "a tab that slept through another's save doesn't lose it" {
  tab = open_page()
  tab.store(:local, "tray", `"3.15.0.0.221"`, is_heard: false)
  tab.type("Water in bowl 1", "5")
  expect trays_on_offer(open_page()).has([221])
}

test "a loop that another tab replaces goes on the shelf, even with a plain chord" {
  set_time_limit(2m)
  (first, second) = (open_page(), open_page())
  record_phrase(first)
  first.close()
  if each(true, false) { record_layer(second, "2") } else { choose_chord(second, "A minor") }

  later = open_page()
  choose_chord(later, "Tuning 1: A3 D4 F♯4 A4 D5 E5, with a loop")
  expect linked_loop(later) == phrase
}

test "when two tabs keep a chord at once, both chords and the tuning before them are on offer" {
  set_time_limit(2m)
  tabs = [open_page(address: "/?tray=0.15.0.0.884"), open_page()]
  spill(tabs[0])
  wait(2s)
  spill(tabs[1])
  held = tabs.map(tab => waters(tab)[0])
  for tab in tabs { tab.press("c") }

  later = open_page()
  var offered = waters(later)
  for label in shelf(later) {
    choose_chord(later, label)
    offered.extend(waters(later))
  }

  expect held[0] != held[1] and offered.sorted() == (held + [884]).sorted()
}
