import test_tabs { css, open_tab, wait }

with test_tabs

test "the page opens on a tray of bowls with water in them" {
  tab = open_tab("/")
  wait(100ms)
  box = tab.bounding_box(css("#tray"))
  water = tab.color_at(css("#tray"), box.width / 2.0 + 30.0, box.height / 2.0)
  expect water.b > water.r + 60
}
