// Keep, as the player meets it on the page.
import test_tabs { BrowserTab, becomes_true, css, wait }
import ../page_helpers {
  as_tuned, choose_chord, chord, fullest_link, is_dotted, ledger, let_wander, link, linked_loop,
  loop_status, major, open_page, playing, record_rocking, ringing, shelf, spill, waiting, waters,
}

with test_tabs

fn cards(tab: BrowserTab) -> List<Text> { tab.texts(css("#cards li")) }
fn has_water_in_air(tab: BrowserTab) -> Bool { tab.texts(css(".air")) != ["0"] }

test "until a bowl has wandered, Keep is disabled and C does nothing" {
  tab = open_page()
  expect tab.is_disabled("Keep")
  tab.press("c")
  expect waters(tab) == major and chord(tab) == "D major"

  tab.type("Water in bowl 2", "100")
  tab.press("c")
  expect tab.is_disabled("Keep") and shelf(tab).is_empty()
}

test "Keep changes no card and no count, and Retune then goes back to what was kept" {
  set_time_limit(4m)
  tab = open_page()
  let_wander(tab)
  (held, read, counted) = (waters(tab), cards(tab), ledger(tab))
  expect held != major and chord(tab) == "D major" and not tab.is_visible(as_tuned)

  tab.click("Keep")
  wait(1s)
  expect cards(tab) == read and ledger(tab) == counted and counted.ends_with("= 2,809 ml")
  expect ringing(tab).is_empty() and tab.is_visible(as_tuned)
  expect tab.is_disabled("Keep") and tab.is_disabled("Retune") and chord(tab) == "Your own tuning"

  tab.type("Strength", "100")
  let_wander(tab)
  expect waters(tab) != held
  tab.click("Retune")
  expect waters(tab) == held
}

// The first chord's notes with this much water, by hand: a full bowl sags 16 semitones, and the sag
// goes by the square of how full it is.
fn notes_with(water: [Int]) -> List<F64> {
  bowls = [(60, 1796), (66, 1286), (69, 1072), (72, 884), (78, 575), (81, 452)]
  List.filled_by(6, i => F64(bowls[i].0) - 16.0 * (F64(water[i]) / F64(bowls[i].1)).powi(2))
}

test "Keep moves each dotted line to its bowl's present note" {
  set_time_limit(4m)
  tab = open_page()
  let_wander(tab)
  (tuned, present) = (notes_with(major), notes_with(waters(tab)))
  expect tuned.all(note => is_dotted(tab, note))

  // The last two bowls have hardly wandered.
  expect not present[..4].any(note => is_dotted(tab, note))
  tab.click("Keep")
  wait(500ms)
  expect present.all(note => is_dotted(tab, note))
  expect not tuned[..4].any(note => is_dotted(tab, note))
}

test "a reload and a link give each bowl what was kept, on a dry tray" {
  set_time_limit(4m)
  tab = open_page()
  let_wander(tab)
  held = waters(tab)
  tab.click("Keep")
  friend = open_page(address: link(tab), browser: "friend")
  tab.reload()
  total = held.sum().with_commas()
  for it in [tab, friend] {
    expect waters(it) == held and held.sum() < 2809
    expect ledger(it) == "{total} in bowls + 0 in the air + 0 on the tray = {total} ml"
  }
}

test "C works with water in the air, and the loop goes on from where it was" {
  set_time_limit(4m)
  tab = open_page()
  record_rocking(tab)
  wait(10s)
  expect becomes_true(2s, () => has_water_in_air(tab))
  (held, counted, now) = (waters(tab), ledger(tab), tab.attribute(css(".now"), "d"))
  tab.press("c")
  expect ledger(tab) == counted and tab.is_visible(as_tuned)
  expect tab.attribute(css(".now"), "d") == now
  expect loop_status(tab) == playing("1.0")

  wait(5s)
  expect tab.has_text(css("#drift"), "Wandered by up to")
  tab.press("k")
  wait(20s)
  tab.click("Retune")
  expect waters(tab) == held
  tab.reload()
  expect waters(tab) == held
}

// The next two start from a chord, which isn't put away, and from a tuning, which is.
const starts = ["/", "/?tray=0.19.0.0.1700_2.16.0.190.464"]

test "Record is still waiting after C" {
  set_time_limit(4m)
  tab = open_page(address: starts[each(0, 1)])
  let_wander(tab)
  tab.press("l")
  tab.press("c")
  expect tab.is_visible(as_tuned) and loop_status(tab) == waiting
  tab.press("1")
  wait(2s)
  tab.press("l")
  expect linked_loop(tab) == "p0000H._2000"
}

test "a recording runs on through C, and so does a note that's ringing" {
  set_time_limit(4m)
  tab = open_page(address: starts[each(0, 1)])
  let_wander(tab)
  tab.press("l")
  tab.press("1")
  wait(500ms)
  tab.press("c")
  wait(500ms)
  expect tab.is_visible(as_tuned) and ringing(tab).size == 1
  tab.press("3")
  wait(1s)
  tab.press("l")

  // That's one layer, with bowls 1 and 3 at 0 and 1000 milliseconds, in a round of 2000.
  expect linked_loop(tab) == "p0000H0G82H._2000"
}

test "Rock, Swirl and Play for me go on as they would have without C" {
  set_time_limit(4m)
  button = each("Rock", "Swirl", "Play for me")
  tabs = ["keeper", "other"].map(name => open_page(address: "/?tray=0.15.0.0.884", browser: name))
  for tab in tabs { tab.click(button) }

  wait(4s)
  held = waters(tabs[0])
  tabs[0].press("c")
  expect tabs[0].is_visible(as_tuned) and not tabs[1].is_visible(as_tuned)
  wait(8s)
  expect waters(tabs[0]) != held and ledger(tabs[0]) == ledger(tabs[1])
  expect tabs[0].is_visible("Stop") == (button == "Play for me")
}

test "a tuning of the player's own that Keep replaces is put on the shelf" {
  set_time_limit(2m)
  tab = open_page(address: "/?tray=0.15.0.0.884")
  spill(tab)
  held = waters(tab)
  if each(true, false) { tab.click("Keep") } else { tab.press("c") }

  expect tab.is_visible("Your earlier tuning was put away, under the chords.")
  tab.reload()
  expect waters(tab) == held and held != [884] and shelf(tab) == ["Tuning 1: A♭3"]
  choose_chord(tab, "Tuning 1: A♭3")
  expect waters(tab) == [884]
}

test "Undo brings back the tuning that Keep replaced, and shelves the one that was kept" {
  set_time_limit(2m)
  tab = open_page(address: "/?tray=0.15.0.0.884")
  spill(tab)
  (held, counted) = (waters(tab), ledger(tab))
  tab.press("c")
  tab.click("Undo")
  expect ledger(tab) == counted
  tab.click("Retune")
  expect waters(tab) == [884]
  choose_chord(tab, shelf(tab)[0])
  expect waters(tab) == held
}

test "a plain chord isn't put away, and a bowl can still be put back after Keep" {
  set_time_limit(2m)
  tab = open_page()
  spill(tab)
  tab.press("c")
  expect chord(tab) == "Your own tuning" and shelf(tab).is_empty()

  sixth = waters(tab)[5]
  tab.click("Take away bowl 6")
  spill(tab)
  tab.click("Keep")
  tab.click("Put it back")
  expect waters(tab)[5] == sixth
}

test "copying with the keyboard doesn't keep the chord" {
  tab = open_page()
  spill(tab)
  tab.press(each("control+c", "meta+c"))
  expect chord(tab) == "D major" and not tab.is_disabled("Keep")
}

test "Keep saves seven bowls with the fullest loop, and shelves what they were with it too" {
  set_time_limit(2m)
  tab = open_page(address: fullest_link())
  tab.press("k")
  wait(3s)
  held = waters(tab)
  tab.press("c")
  expect loop_status(tab) == playing("30.0")
  tab.reload()
  expect waters(tab) == held and held[6] < 1796 and linked_loop(tab) == fullest_link().cut('~').1
  choose_chord(tab, shelf(tab)[0])
  expect link(tab) == fullest_link()
}
