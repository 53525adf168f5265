import test_tabs { css, wait }
import ../page_helpers { is_far_wall_wet, is_middle_ringing, note_names, open_page }

with test_tabs

// At rest, a bowl sags by 1,600 cents times the square of how full it is. So the 19 cm bowl needs
// 1,796 × √(3/16) = 778 ml to fall from C4 to A3.
test "the cards read each bowl of the first chord" {
  tab = open_page()
  expect note_names(tab) == ["A3", "D4", "F♯4", "A4", "D5", "E5"]
  expect tab.texts(css(".water")) == ["778 ml", "643 ml", "464 ml", "383 ml", "288 ml", "253 ml"]
  expect tab.texts(css(".rate"))[0] == "sloshes 53/min"
}

test "a card strikes its own bowl" {
  tab = open_page()
  tab.click("Strike bowl 2")
  wait(1s)
  expect not is_middle_ringing(tab)
  tab.click("Strike bowl 1")
  wait(1s)
  expect is_middle_ringing(tab)
}

// 1,000 ml is a sag of 496 cents.
test "adding water lowers the note, and taking it all out gives the dry note" {
  tab = open_page()
  tab.type("Water in bowl 1", "1000")
  expect note_names(tab)[0] == "G3" and tab.texts(css(".cents"))[0] == "+4¢"
  tab.type("Water in bowl 1", "0")
  expect note_names(tab)[0] == "C4" and tab.texts(css(".cents"))[0] == "±0¢"
  expect tab.is_disabled("Raise bowl 1 to the next note")
}

test "the buttons beside the slider step by a note" {
  tab = open_page()
  tab.click("Lower bowl 2 to the next note")
  tab.click("Raise bowl 3 to the next note")
  expect note_names(tab) == ["A3", "C♯4", "G4", "A4", "D5", "E5"]
  expect tab.value("Water in bowl 2") == "719"
}

test "an arrow key in a slider moves the slider, and not the tray" {
  set_time_limit(2m)
  tab = open_page()
  tab.focus("Water in bowl 2")
  tab.key_down("up")
  wait(4s)
  expect tab.value("Water in bowl 2") == "644" and not is_far_wall_wet(tab)
}

test "the arrow keys tilt the tray straight after a bowl is added with the pointer" {
  set_time_limit(2m)
  tab = open_page(address: "/?tray=0.19.0.0.778")
  tab.click("Add a bowl")
  tab.click("11 cm, tuned to A♭5")
  tab.key_down("up")
  wait(4s)
  expect is_far_wall_wet(tab)
}
