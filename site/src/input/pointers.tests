import test_tabs { wait }
import ../page_helpers {
  canvas, color_at, hold, is_far_wall_wet, is_middle_ringing, is_water, ledger, loop_status, major,
  note_names, open_page, pixel, point_at, ringing, waiting, waters,
}

with test_tabs

test "the jug pours into the bowl that's held, until it's let go" {
  tab = open_page()
  tab.click("Jug")
  expect tab.is_visible("Hold a bowl to pour water in, and lower its note.")
  hold(tab, 0.0, 0.0, 95.0, 0s)
  expect waters(tab) == [779, 643, 464, 383, 288, 253]

  // The four frames of this second pour 0.088 of a bowl, which is 158 ml, after the press's one.
  hold(tab, 0.0, 0.0, 95.0, 1s)
  wait(1s)
  expect waters(tab) == [938, 643, 464, 383, 288, 253]
  expect note_names(tab)[0] == "A♭3"
}

test "the jug overflows a full bowl onto the tray" {
  tab = open_page()
  tab.type("Water in bowl 1", "1796")
  tab.click("Jug")
  hold(tab, 0.0, 0.0, 95.0, 0s)
  expect ledger(tab) == "3,827 in bowls + 0 in the air + 1 on the tray = 3,828 ml"
}

test "the siphon drains a bowl onto the tray, and stops when it's dry" {
  set_time_limit(2m)
  tab = open_page()
  tab.click("Siphon")
  hold(tab, 0.0, 0.0, 95.0, 4s)
  expect ledger(tab) == "2,031 in bowls + 0 in the air + 778 on the tray = 2,809 ml"
}

test "two fingers pour into two bowls, and an interruption stops both" {
  tab = open_page()
  tab.click("Jug")
  (middle, behind) = (pixel(tab, 0.0, 0.0, 95.0), pixel(tab, 0.0, -175.0, 75.0))
  tab.finger_down(canvas(), middle.0, middle.1)
  tab.finger_down(canvas(), behind.0, behind.1, finger: 2)
  wait(1s)
  tab.cancel_touch()
  poured = waters(tab)
  wait(1s)
  expect poured[0] > 778 and poured[3] > 383 and waters(tab) == poured
}

test "a bowl is moved with its water, and stops at the tray's edge" {
  tab = open_page()
  tab.click("Move")
  expect not is_water(color_at(tab, 40.0, 190.0, 50.0))
  point_at(tab, 0.0, 0.0, height: 95.0)
  tab.pointer_down()
  point_at(tab, 40.0, 400.0, height: 95.0)
  tab.pointer_up()
  wait(500ms)
  expect is_water(color_at(tab, 70.0, 185.0, 50.0)) and not is_water(color_at(tab, 40.0, 0.0, 50.0))
  expect waters(tab) == major
}

test "a bowl that's taken away under the jug gets no more water" {
  tab = open_page()
  tab.click("Jug")
  (x, y) = pixel(tab, 0.0, 0.0, 95.0)
  tab.finger_down(canvas(), x, y)
  tab.press_in("Take away bowl 1", "enter")
  wait(1s)
  tab.finger_up()
  expect ledger(tab) == "2,031 in bowls + 0 in the air + 779 on the tray = 2,810 ml"
}

test "a press that strikes a bowl goes on to tilt the tray" {
  set_time_limit(2m)
  tab = open_page()
  point_at(tab, 0.0, 40.0, height: 95.0)
  tab.pointer_down()
  expect ringing(tab) == ["A3"]
  point_at(tab, 0.0, -180.0, height: 95.0)
  wait(4s)
  expect is_far_wall_wet(tab)
}

test "an arrow with Alt, and the right mouse button, play nothing" {
  tab = open_page()
  tab.press("l")
  tab.press("alt+down")
  point_at(tab, 0.0, 0.0, height: 95.0)
  tab.right_click(canvas())
  expect ringing(tab).is_empty() and loop_status(tab) == waiting
}

test "dragging the tray away sends the water up the far wall, until it's let go" {
  set_time_limit(2m)
  tab = open_page()
  point_at(tab, 0.0, 220.0)
  tab.pointer_down()
  point_at(tab, 0.0, 0.0)
  wait(4s)
  expect is_far_wall_wet(tab)
  tab.pointer_up()
  wait(12s)
  expect not is_far_wall_wet(tab)
}

test "a touch that's interrupted lets go of the tray" {
  set_time_limit(2m)
  tab = open_page()
  (x, y) = pixel(tab, 0.0, 220.0, 0.0)
  tab.finger_down(canvas(), x, y)
  tab.finger_move(canvas(), x, y - 250.0)
  wait(4s)
  expect is_far_wall_wet(tab)
  tab.cancel_touch()
  wait(12s)
  expect not is_far_wall_wet(tab)
}

test "a bowl rings when it's tapped, and not when its neighbor or the tray is" {
  tab = open_page()
  for (x, y, height) in [(0.0, 220.0, 0.0), (150.0, 80.0, 60.0), (0.0, 0.0, 95.0)] {
    expect not is_middle_ringing(tab)
    point_at(tab, x, y, height: height)
    tab.pointer_down()
    tab.pointer_up()
    wait(1s)
  }

  expect is_middle_ringing(tab)
}
