// What's saved when the page is open in more than one tab.
import random
import test_tabs { BrowserTab, css, wait }
import ./page_helpers {
  choose_chord, chord, layer_names, let_wander, link, linked_loop, loop_status, major, open_page,
  paused, playing, record_layer, shelf, waters,
}
import ./setup

with test_tabs

test "a loop in an older tab is saved with the kept chord, until that tab is tuned" {
  set_time_limit(4m)
  (first, second) = (open_page(), open_page())
  let_wander(first)
  first.click("Keep")
  kept = waters(first)

  record_layer(second, "1", rest: 2s)
  expect kept != major and waters(second) == major and chord(second) == "D major"
  expect loop_status(second) == playing("2.0")
  first.reload()
  expect waters(first) == kept and loop_status(first) == paused("2.0")

  second.click("Mute layer 1")
  first.reload()
  expect waters(first) == kept and linked_loop(first) == "m0000H._2000" and shelf(first).is_empty()

  second.type("Water in bowl 6", "200")
  first.reload()
  expect waters(first) == [778, 643, 464, 383, 288, 200] and linked_loop(first) == "m0000H._2000"
  choose_chord(first, shelf(first)[0])
  expect waters(first) == kept
}

fn stored(tab: BrowserTab, key: Str) -> Text { tab.stored(:local, key) else "" }

// The tuning and the loop that a tab is playing, and those that a reload would give.
fn played(tab: BrowserTab) -> (Text, Text?) { split(link(tab).replace("/?tray=", "")) }
fn last_saved(tab: BrowserTab) -> (Text, Text?) { split(stored(tab, "tray").replace("\"", "")) }

fn split(text: Str) -> (Text, Text?) {
  (tuning, looped) = text.cut('~')
  (tuning, looped)
}

type Step = tune | keep | chord | record | mute | remove | reload

// Returns false if the step had nothing to work on.
fn take_step(tab: BrowserTab, step: Step, count: Int) -> Bool {
  layers = tab.count(css(".strip"))
  match step {
    :tune => tab.type("Water in bowl 1", "{1700 + count}")
    :keep => {
      let_wander(tab, swirling: 2s, settling: 0s)
      if tab.is_disabled("Keep") { return false }
      tab.press("c")
    }
    :chord => choose_chord(tab, "D major")
    :record if layers < 4 => {
      for key in ["l", "1"] { tab.press(key) }
      wait(10ms * (count + 1))
      for key in ["2", "l"] { tab.press(key) }
    }
    :mute if layers > 0 => tab.click("Mute layer 1")
    :remove if layers > 0 => tab.click("Remove layer 1")
    else => return false
  }

  true
}

// Each step is taken in one of two tabs. The player gives up a tuning or a loop only by changing
// it.
test "a reload gives the tuning that was set last, and nothing is lost, after every step" {
  set_time_limit(4m)
  tabs = [open_page(), open_page()]
  for tab in tabs { tab.set_frame_rate(1) }

  var rng = random.new(each(0..4)), last_set = last_saved(tabs[0]).0
  var tunings = List<Text>(), loops = List<Text>()
  for count in 0..20 {
    (tab, step) = (tabs[rng.below(2)], Step.all[rng.below(Step.all.size)])
    if step == :reload { tab.reload() }

    before = played(tab)
    if take_step(tab, step, count) {
      after = played(tab)
      if step == :tune { tunings.retain(it => it != before.0) }
      if step is :tune | :keep | :chord {
        last_set = after.0
        if setup.chord_written_as(after.0) is none { tunings.push(after.0) }
      } else {
        loops.retain(it => it != before.1)
        if after.1 is some(made) { loops.push(made) }
        expect after.0 == before.0
      }

      expect last_saved(tab).1 == after.1
    }

    expect last_saved(tab).0 == last_set
    kept = stored(tab, "tray") + stored(tab, "shelf")
    expect tunings.all(it => kept.contains("\"{it}\"") or kept.contains("\"{it}~"))
    expect loops.all(it => kept.contains("~{it}\""))
  }
}

test "choosing the chord that an older tab already shows saves it, and shelves the other's tuning" {
  (first, second) = (open_page(), open_page())
  first.type("Water in bowl 1", "5")
  choose_chord(second, "D major")
  first.reload()
  expect waters(first) == major and shelf(first) == ["Tuning 1: C4 D4 F♯4 A4 D5 E5"]
}

test "in an older tab, Undo of a change to the loop leaves the saved tuning too" {
  set_time_limit(2m)
  (first, second) = (open_page(), open_page())
  first.type("Water in bowl 1", "5")
  record_layer(second, "1")
  second.click("Remove layer 1")
  record_layer(second, "2")

  // The first brings back the removed loop, and the second the one that it replaced.
  for looped in ["p0000H._1000", "p0001H._1000"] {
    second.click("Undo")
    first.reload()
    expect waters(first)[0] == 5 and linked_loop(first) == looped
  }
}

test "a tuning that there was no room for is saved with the next loop" {
  tab = open_page()
  tab.set_storage_full(true)
  tab.type("Water in bowl 1", "1000")
  tab.set_storage_full(false)
  record_layer(tab, "1")
  tab.reload()
  expect waters(tab)[0] == 1000 and linked_loop(tab) == "p0000H._1000" and shelf(tab).is_empty()
}

test "a loop that there was no room for doesn't make an older tab save its tuning" {
  (first, second) = (open_page(), open_page())
  first.type("Water in bowl 1", "5")
  second.set_storage_full(true)
  record_layer(second, "1")
  second.set_storage_full(false)
  second.click("Mute layer 1")
  first.reload()
  expect waters(first)[0] == 5 and linked_loop(first) == "m0000H._1000"
}

test "a loop isn't saved with a tuning that can't be read, and that's shelved" {
  tab = open_page()
  tab.store(:local, "tray", `"0.25.0.0.9"`)
  record_layer(tab, "1")
  tab.reload()
  expect waters(tab) == major and linked_loop(tab) == "p0000H._1000"
  expect stored(tab, "shelf") == `{"trays":["0.25.0.0.9"]}`
}

test "a loop in an older tab replaces the other's loop, which is shelved with its tuning" {
  set_time_limit(2m)
  (first, second) = (open_page(), open_page())
  first.type("Water in bowl 1", "0")
  record_layer(first, "1")
  record_layer(second, "2")
  expect chord(second) == "D major"
  first.reload()
  expect waters(first)[0] == 0 and layer_names(first) == ["Layer 1: 1 blow on bowl 2"]
  expect shelf(first) == ["Tuning 1: C4 D4 F♯4 A4 D5 E5, with a loop"]
  choose_chord(first, shelf(first)[0])
  expect waters(first)[0] == 0 and layer_names(first) == ["Layer 1: 1 blow on bowl 1"]
  expect shelf(first).size == 2
}
