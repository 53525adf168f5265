import random
import test_tabs { BrowserTab, css, wait }
import ../page_helpers { choose_chord, chord, ledger, major, note_names, open_page, waters }

with test_tabs

test "a bowl that's taken away leaves its water on the tray, and can be put back" {
  tab = open_page()
  tab.click("Take away bowl 3")
  expect note_names(tab) == ["A3", "D4", "A4", "D5", "E5"]
  expect ledger(tab) == "2,345 in bowls + 0 in the air + 464 on the tray = 2,809 ml"
  tab.click("Put it back")
  expect waters(tab) == major and chord(tab) == "D major"
}

test "an empty tray says what to do, and can be played and filled" {
  set_time_limit(2m)
  tab = open_page()
  choose_chord(tab, "Empty tray")
  tab.click("Play for me")
  wait(4s)
  expect tab.is_visible("The tray is empty. Add a bowl, or choose a chord.")
  tab.click("Add a bowl")
  tab.click("15 cm, tuned to A♭4")
  expect note_names(tab) == ["A♭4"] and waters(tab) == [442]
}

test "a bowl that has no room is refused, with a reason" {
  tab = open_page()
  choose_chord(tab, "Empty tray")
  for _ in 0..7 {
    tab.click("Add a bowl")
    tab.click("19 cm, tuned to A♭3")
    if tab.count(css(".toast")) > 0 { break }
  }

  expect tab.is_visible("There’s no room for that bowl. Move the others, or take one away.")
  expect waters(tab).size < 7
}

test "a bowl that's put back has its own number, even if an earlier one is free" {
  tab = open_page(address: "/?tray=2.15.0.0.221")
  tab.click("Take away bowl 3")
  tab.click("Put it back")
  expect tab.texts(css(".strike kbd")) == ["3"]
}

test "a bowl isn't put back on a tray that it never stood on" {
  tab = open_page()
  tab.click("Take away bowl 6")
  expect tab.is_visible("Put it back")
  choose_chord(tab, "A minor")
  expect not tab.is_visible("Put it back")
}

test "a bowl that can't be put back yet is still on offer once there's room" {
  tab = open_page()
  choose_chord(tab, "All on one note")
  tab.type("Water in bowl 7", "5")
  tab.click("Take away bowl 7")
  tab.click("Add a bowl")
  tab.click("11 cm, tuned to A♭5")
  tab.click("Put it back")
  expect tab.is_visible("There’s no room for that bowl. Move the others, or take one away.")
  expect tab.is_visible("Put it back")
  tab.click("Take away bowl 1")
  put_back(tab, 7)
  expect waters(tab)[0] == 5
}

fn put_back(tab: BrowserTab, number: Int) {
  at = tab.texts(css(".toast")).find_where(text => text.starts_with("Bowl {number} "))
    else panic("it's on offer")
  tab.click(css(".toast:nth-child({at + 1} of .toast) button", text: "Put it back"))
}

// Putting a bowl back undoes taking it away, whatever has been taken or put back in between.
test "the cards are always those of the bowls that haven't been taken away, or were put back" {
  set_time_limit(2m)
  tab = open_page()
  var rng = random.new(each(0..3)), cards = tab.texts(css(".strike")), taken = Set<Int>()
  for _ in 0..20 {
    number = 1 + rng.below(cards.size)
    if rng.chance(0.1) {
      choose_chord(tab, ["A minor", "Stacked fourths"][rng.below(2)])
      cards = tab.texts(css(".strike"))
      taken = Set<Int>()
    } else if taken.has(number) {
      put_back(tab, number)
      taken.swap_remove(number)
    } else {
      tab.click("Take away bowl {number}")
      taken.add(number)
    }

    expect tab.texts(css(".strike"))
      == cards.filter(card => not taken.any(gone => card.starts_with("{gone} ")))
    expect tab.count(css("button", text: "Put it back")) == taken.size
  }
}

test "a bowl whose number has been taken comes back with the first that's free" {
  tab = open_page()
  for number in [3, 5] { tab.click("Take away bowl {number}") }

  tab.click("Add a bowl")
  tab.click("11 cm, tuned to A♭5")
  for number in [3, 5] { put_back(tab, number) }

  expect waters(tab) == [778, 643, 174, 383, 464, 253, 288]
  expect ledger(tab) == "2,983 in bowls + 0 in the air + 752 on the tray = 3,735 ml"
}
