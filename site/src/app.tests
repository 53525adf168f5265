import test_tabs { css, wait }
import ./page_helpers {
  canvas, color_at, is_far_wall_wet, is_middle_ringing, is_water, open_page, pixel, point_at,
}

with test_tabs

test "the page opens on a tray of bowls whose water lies level" {
  tab = open_page()
  expect is_water(color_at(tab, 40.0, 0.0, 50.0)) and not is_far_wall_wet(tab)
}

test "dragging the tray away sends the water up the far wall, until it's let go" {
  tab = open_page()
  point_at(tab, 0.0, 220.0)
  tab.pointer_down()
  point_at(tab, 0.0, 0.0)
  wait(4s)
  expect is_far_wall_wet(tab)
  tab.pointer_up()
  wait(12s)
  expect not is_far_wall_wet(tab)
}

test "an arrow key tilts the tray for as long as it's held" {
  tab = open_page()
  tab.key_down("up")
  wait(4s)
  expect is_far_wall_wet(tab)
  tab.key_up("up")
  wait(12s)
  expect not is_far_wall_wet(tab)
}

test "a touch that's interrupted lets go of the tray" {
  tab = open_page()
  (x, y) = pixel(tab, 0.0, 220.0, 0.0)
  tab.finger_down(canvas(), x, y)
  tab.finger_move(canvas(), x, y - 250.0)
  wait(4s)
  expect is_far_wall_wet(tab)
  tab.cancel_touch()
  wait(12s)
  expect not is_far_wall_wet(tab)
}

test "a bowl rings when it's tapped, and not when its neighbor or the tray is" {
  tab = open_page()
  for (x, y, height) in [(0.0, 220.0, 0.0), (150.0, 80.0, 60.0), (0.0, 0.0, 95.0)] {
    expect not is_middle_ringing(tab)
    point_at(tab, x, y, height: height)
    tab.pointer_down()
    tab.pointer_up()
    wait(1s)
  }

  expect is_middle_ringing(tab)
}

test "the page fits a phone, with the tray and Play for me on its first screen" {
  tab = open_page()
  tab.type("Water in bowl 1", "1500")
  tab.resize(each(320, 390), 700)
  tab.reload()
  expect not tab.overflows_horizontally(css("html")) and not tab.overflows_horizontally(css("li"))
  play = tab.bounding_box("Play for me")
  expect tab.bounding_box(canvas()).width >= 300.0 and play.y + play.height < 700.0
}

test "random use never breaks the page" {
  set_time_limit(4m)
  open_page().run_random_steps(40)
}
