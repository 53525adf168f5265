import test_tabs { wait }
import ../page_helpers {
  choose_chord, hold, is_far_wall_wet, loop_status, no_loop, open_page, paused, playing, point_at,
  record_layer, record_phrase, recording, ringing, waiting,
}

with test_tabs

test "Record waits, records and plays, and the loop can be paused, by keys or by buttons" {
  set_time_limit(2m)
  tab = open_page()
  is_keyed = each(true, false)
  expect loop_status(tab) == no_loop and tab.is_disabled("Play loop")
  if is_keyed { tab.press("l") } else { tab.click("Record") }

  wait(3s)
  expect loop_status(tab) == waiting
  tab.press("6")
  expect loop_status(tab) == recording

  // This falls between two frames.
  wait(2100ms)
  if is_keyed { tab.press("l") } else { tab.click("Record") }

  expect loop_status(tab) == playing("2.1")
  wait(10s)
  expect ringing(tab) == ["E5"]
  if is_keyed { tab.press("k") } else { tab.click("Pause") }

  wait(10s)
  expect loop_status(tab) == paused("2.1") and ringing(tab).is_empty()
  if is_keyed { tab.press("k") } else { tab.click("Play loop") }

  expect ringing(tab) == ["E5"]
}

test "a second press before anything is played leaves no loop" {
  tab = open_page()
  tab.press("l")
  tab.press("l")
  tab.press("1")
  expect loop_status(tab) == no_loop
}

test "a blow by tap, key, card or Strike them all starts a recording" {
  tab = open_page()
  tab.press("l")
  match each("tap", "key", "card", "all by key", "all by button") {
    "tap" => hold(tab, 0.0, 0.0, 95.0, 0s)
    "key" => tab.press("1")
    "card" => tab.click("Strike bowl 1")
    "all by key" => tab.press("a")
    else => tab.click("Strike them all")
  }

  expect loop_status(tab) == recording
}

test "nothing else starts one" {
  set_time_limit(2m)
  tab = open_page()
  tab.press("l")
  tab.click("Lower bowl 1 to the next note")
  tab.type("Water in bowl 2", "100")
  tab.click("Jug")
  hold(tab, 0.0, 0.0, 95.0, 250ms)
  tab.press("7")
  tab.click("Swirl")
  wait(1s)
  tab.click("Play for me")
  wait(10s)
  expect loop_status(tab) == waiting

  tab.click("Stop")
  tab.press("2")
  wait(300ms)
  tab.press("l")
  expect loop_status(tab) == playing("1.0")
}

test "the roll that comes with a chord isn't recorded" {
  tab = open_page()
  choose_chord(tab, "A minor")
  tab.press("l")
  wait(1s)
  expect loop_status(tab) == waiting and ringing(tab).size == 6
}

test "the loop waits in a hidden tab, and goes on from where it was" {
  set_time_limit(2m)
  tab = open_page()
  record_phrase(tab)
  tab.press("k")
  wait(14s)
  tab.press("k")
  tab.hide()
  wait(1m)
  tab.show()
  wait(250ms)
  expect not ringing(tab).has("A4")
  wait(750ms)
  expect ringing(tab) == ["A3", "F♯4", "A4"]
}

test "a tilt that's held by a drag or an arrow is looped, and the pause lets go of it" {
  set_time_limit(2m)
  tab = open_page()
  is_dragged = each(true, false)
  tab.press("l")
  if is_dragged {
    point_at(tab, 0.0, 220.0)
    tab.pointer_down()
    point_at(tab, 0.0, 0.0)
  } else {
    tab.key_down("up")
  }

  expect loop_status(tab) == recording
  wait(1s)
  tab.press("l")
  if is_dragged { tab.pointer_up() } else { tab.key_up("up") }

  wait(12s)
  expect is_far_wall_wet(tab)
  tab.press("k")
  wait(12s)
  expect not is_far_wall_wet(tab)
}

test "a muted layer falls silent, by the keyboard too" {
  set_time_limit(2m)
  tab = open_page()
  record_layer(tab, "5")
  record_layer(tab, "6")
  tab.press_in("Mute layer 1", "enter")
  wait(10s)
  expect ringing(tab) == ["E5"] and tab.attribute("Mute layer 1", "aria-pressed") == "true"
  tab.press("space")
  wait(1s)
  expect ringing(tab) == ["D5", "E5"]
}
