import test_tabs { css }
import ../page_helpers { loop_status, open_page, playing, record_layer, record_phrase }

with test_tabs

test "the page says that four layers is the most" {
  set_time_limit(2m)
  tab = open_page()
  record_phrase(tab)
  for key in ["2", "5", "6"] { record_layer(tab, key) }

  expect tab.count(css(".toast")) == 0
  tab.press("l")
  expect tab.is_visible("Four layers is the most. Remove one to make room.")
  expect loop_status(tab) == playing("2.0")
}

test "the page says when a layer has its hundred blows" {
  set_time_limit(2m)
  tab = open_page()
  tab.press("l")
  for _ in 0..99 { tab.press("1") }

  expect tab.count(css(".toast")) == 0
  for _ in 0..2 {
    tab.press("1")
    expect tab.is_visible("This layer is full. It keeps its first 100 blows.")
    expect tab.count(css(".toast")) == 1
  }
}
