import test_tabs { css, wait }
import ../page_helpers { is_middle_ringing, major, open_page, ringing, waters }

with test_tabs

test "Strike them all reaches every bowl" {
  tab = open_page()
  tab.click("Strike them all")
  wait(1s)
  expect is_middle_ringing(tab) and ringing(tab).size == 6
}

test "Play for me strikes the bowls and rocks the tray, and Stop ends both" {
  set_time_limit(2m)
  tab = open_page()
  tab.click("Play for me")
  wait(1s)
  expect is_middle_ringing(tab) and tab.texts(css(".swaying [aria-pressed=true]")) == ["Rock"]
  tab.click("Stop")
  expect tab.texts(css(".swaying [aria-pressed=true]")) == ["Still"]
  wait(12s)
  expect ringing(tab).is_empty()
}

test "rocking at a bowl's own rate makes it spill, and leaves a slower bowl its water" {
  set_time_limit(2m)
  tab = open_page()

  // The fifth bowl sloshes 78 times a minute, which is 63% of the way from 40 to 100.
  expect tab.attribute(css(".rates i:nth-child(5)"), "style")?.contains("left: 63%") == true
  tab.type("Speed", "78")
  expect tab.is_visible("78/min") and tab.texts(css(".swaying [aria-pressed=true]")) == ["Rock"]
  wait(8s)
  expect waters(tab)[4] < 280 and waters(tab)[1] == 643
}

test "a weak swirl spills nothing, and a strong one does" {
  set_time_limit(2m)
  tab = open_page()
  tab.click("Swirl")
  tab.type("Strength", "20")
  wait(5s)
  expect waters(tab) == major
  tab.type("Strength", "100")
  wait(3s)
  expect waters(tab)[2] < 464 and tab.texts(css(".swaying [aria-pressed=true]")) == ["Swirl"]
}

test "the music waits while the tab is hidden" {
  set_time_limit(2m)
  tab = open_page()
  tab.click("Play for me")
  tab.hide()
  wait(2s)
  expect ringing(tab).size == 1
  tab.show()
  wait(1s)
  expect ringing(tab).size == 6
}
