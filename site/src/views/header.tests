import test_tabs { wait }
import ../page_helpers {
  choose_chord, chord, is_far_wall_wet, note_names, open_page, ringing, shelf, waters,
}

with test_tabs

test "choosing a chord lays it out and strikes it" {
  tab = open_page()
  expect chord(tab) == "D major"
  choose_chord(tab, "Pentatonic")
  wait(1s)
  expect note_names(tab) == ["C4", "D4", "E4", "G4", "A4", "C5", "E5"]
  expect chord(tab) == "Pentatonic" and ringing(tab).size == 7
  expect not tab.is_visible("Add a bowl") and not tab.is_visible("Undo")
}

test "the arrow keys tilt the tray straight after a chord is clicked" {
  set_time_limit(2m)
  tab = open_page()
  choose_chord(tab, "A minor")
  tab.key_down("up")
  wait(4s)
  expect is_far_wall_wet(tab)
}

test "each tuning that's put away is listed once under the chords, newest first" {
  tab = open_page()
  tab.type("Water in bowl 1", "0")
  tab.visit("/?tray=3.15.0.0.221")
  choose_chord(tab, "A minor")
  choose_chord(tab, "Tuning 1: C4 D4 F♯4 A4 D5 E5")
  expect waters(tab) == [0, 643, 464, 383, 288, 253]
  choose_chord(tab, "D major")
  expect shelf(tab) == ["Tuning 2: B4", "Tuning 1: C4 D4 F♯4 A4 D5 E5"]
}
