// What's saved when the page is open in more than one tab.
import test_tabs { BrowserTab, css, wait }
import ./page_helpers { choose_chord, linked_loop, loop_status, open_page, shelf, waters }

with test_tabs

const major: List<Int> = [778, 643, 464, 383, 288, 253]

fn record_blow(tab: BrowserTab, key: Str) {
  tab.press("l")
  tab.press(key)
  wait(2s)
  tab.press("l")
}

test "a loop in an older tab is saved with the kept chord, until that tab is tuned" {
  set_time_limit(4m)
  (first, second) = (open_page(), open_page())
  first.click("Swirl")
  wait(30s)
  first.click("Still")
  wait(20s)
  first.click("Keep")
  kept = waters(first)

  record_blow(second, "1")
  expect kept != major and waters(second) == major and second.texts(css("#chord")) == ["D major"]
  expect loop_status(second) == "Playing a loop of 2.0 seconds."
  first.reload()
  expect waters(first) == kept and loop_status(first) == "Paused. The loop lasts 2.0 seconds."

  second.click("Mute layer 1")
  first.reload()
  expect waters(first) == kept and linked_loop(first) == "m0000H._2000" and shelf(first).is_empty()

  second.type("Water in bowl 6", "200")
  first.reload()
  expect waters(first) == [778, 643, 464, 383, 288, 200] and linked_loop(first) == "m0000H._2000"
  choose_chord(first, shelf(first)[0])
  expect waters(first) == kept
}
