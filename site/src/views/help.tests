import test_tabs { css, role }
import ../page_helpers { open_page }

with test_tabs

test "the help explains the loop, and lists its keys" {
  tab = open_page()
  tab.press("?")
  for words in ["Loop what you play", "Record a loop or a layer", "Pause or play the loop"] {
    expect tab.has_text(role(:dialog), words)
  }
}

test "the help says what Keep does, and lists its key" {
  tab = open_page()
  tab.press("?")
  expect tab.has_text(role(:dialog), "Keep makes the chord as it stands your tuning")
  at = tab.texts(css(".keys dt")).find("Keep this chord") else panic("it's listed")
  expect tab.texts(css(".keys dd"))[at] == "C"
}
