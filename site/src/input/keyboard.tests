import test_tabs { css, role, wait }
import widgets/shortcuts
import ../page_helpers {
  color_at, is_far_wall_wet, linked_loop, loop_status, note_names, open_page, paused, recording,
  ringing, saved, state, waters,
}

with test_tabs

test "a number strikes its own bowl, even once an earlier one has been taken away" {
  tab = open_page()
  tab.click("Take away bowl 1")
  tab.press("1")
  tab.press("7")
  tab.press("3")
  expect ringing(tab) == ["F♯4"]
  tab.press("a")
  wait(1s)
  expect ringing(tab) == note_names(tab)
}

test "letters pick up the tools, and a held P starts the music only once" {
  tab = open_page()
  for (key, tool) in [("j", "Jug"), ("s", "Siphon"), ("v", "Move"), ("m", "Mallet")] {
    tab.press(key)
    expect tab.texts(css(".tools [aria-pressed=true]")) == [tool]
  }

  tab.key_down("p")
  tab.key_repeat("p")
  tab.key_up("p")
  expect tab.is_visible("Stop")
}

test "the help opens and closes, and lets go of an arrow key that was held" {
  set_time_limit(2m)
  tab = open_page()
  tab.key_down("up")
  wait(4s)
  expect is_far_wall_wet(tab)
  tab.press("?")
  expect tab.is_visible(role(:dialog, "Why the bowls wobble"))
  tab.key_up("up")
  tab.click("Back to the bowls")
  wait(12s)
  expect not tab.is_visible(role(:dialog)) and not is_far_wall_wet(tab)
}

test "R retunes" {
  tab = open_page(address: "/?tray=0.15.0.0.884")
  tab.key_down("left")
  wait(1s)
  expect waters(tab) != [884]
  tab.press("r")
  expect waters(tab) == [884]
}

test "a bowl is moved by its number and the arrow keys" {
  tab = open_page(address: "/?tray=2.15.0.0.221")
  tab.press("v")
  tab.press("3")
  tab.key_down("right")
  tab.key_repeat("right")
  tab.key_up("right")
  tab.press("up")
  tab.press("shift+left")
  expect saved(tab) == `"2.15.9.-5.221"`
}

// A full tilt throws this bowl's water over its rim, and a quarter of one doesn't.
test "Shift and an arrow hold the tray at a slight tilt" {
  set_time_limit(2m)
  tab = open_page(address: "/?tray=0.15.0.0.640")
  tab.key_down("shift")
  tab.key_down("left")
  wait(3s)
  expect waters(tab) == [640]
  tab.key_up("shift")
  wait(3s)
  expect waters(tab)[0] < 640
}

test "a bowl takes the arrows from a slider, and gives them to the tray when it's put down" {
  set_time_limit(2m)
  tab = open_page(address: "/?tray=0.19.0.0.778")
  tab.focus("Water in bowl 1")
  for key in ["v", "1", "right"] { tab.press(key) }

  expect tab.is_visible("The arrow keys move bowl 1. Press M to put it down.")
  tab.press("m")
  tab.key_down("up")
  wait(4s)
  expect is_far_wall_wet(tab) and saved(tab) == `"0.19.5.0.778"`
}

test "the keys play while Shift and an arrow hold a slight tilt" {
  tab = open_page()
  tab.key_down("shift")
  tab.key_down("left")
  tab.press("1")
  expect ringing(tab) == ["A3"]
  tab.press("l")
  expect loop_status(tab) == recording
  tab.press("3")
  wait(2s)
  tab.press("l")
  tab.press("k")
  expect loop_status(tab) == paused("2.0")

  // That's a blow on bowl 3, and 7 steps to the left in every slot.
  expect linked_loop(tab) == "p0002H.{"LS".repeat(40)}_2000"
  tab.press("/")
  expect tab.is_visible(role(:dialog))
}

// The keys come from the list of commands, so one that's added later is tried too. The tray swirls,
// and the jug is in hand, so that Keep, Retune and Mallet have something to do.
test "with Shift held, every key does what it does without" {
  set_time_limit(4m)
  (plain, shifted) = (open_page(), open_page(browser: "shifted"))
  for tab in [plain, shifted] {
    tab.click("Add a bowl")
    tab.click(role(:menuitem, "11 cm, tuned to A♭5"))
    tab.type("Water in bowl 1", "1796")
    tab.type("Strength", "100")
    tab.click("Swirl")
    tab.click("Jug")
  }

  wait(10s)
  shifted.key_down("shift")
  for command in strikes + general {
    wait(1s)
    before = state(plain)
    for tab in [plain, shifted] { tab.press(command.keys) }
    after = state(plain)
    expect after.screen != before.screen or after.ringing != before.ringing
    expect state(shifted) == after

    // Each tab would go on to make up its own tune.
    if command.id == :play {
      for tab in [plain, shifted] {
        tab.press(command.keys)
        tab.click("Swirl")
      }
    }
  }
}

test "Shift is read rightly on other keyboards" {
  (key, code, meant) = each(
    ("1", "Digit1", "1"),     // French, which needs Shift for its digits.
    ("?", "KeyM", "?"),       // French.
    ("Q", "KeyA", "q"),       // French.
    ("/", "Digit7", "7"),     // German.
    ("?", "Digit7", "?"),     // Russian.
    ("7", "Digit2", "7"),     // Programmer Dvorak.
    ("Dead", "Digit6", "6"),  // US International.
    ("l", "KeyL", "l"),       // Caps Lock.
  )

  expect shortcuts.keys_of(without_shift(KeyEvent { key, code, shift: true })) == meant
}

test "the browser keeps its own shortcuts that have Shift" {
  tab = open_page()
  tab.press(each("control+shift+j", "meta+shift+j", "alt+shift+j"))
  expect tab.texts(css(".tools [aria-pressed=true]")) == ["Mallet"]
}

// "00" is 28 steps to the left and 28 away, and "SS" is level.
test "two arrows add up, and hold the tray even when they cancel out" {
  (other, steps) = each(("up", "00"), ("right", "SS"))
  tab = open_page()
  for key in ["left", other] { tab.key_down(key) }

  tab.press("l")
  expect loop_status(tab) == recording
  wait(1s)
  tab.press("l")
  expect linked_loop(tab) == "p.{steps.repeat(20)}_1000"
}

test "an arrow key tilts the tray for as long as it's held" {
  set_time_limit(2m)
  tab = open_page()
  tab.key_down("up")
  wait(4s)
  expect is_far_wall_wet(tab)
  tab.key_up("up")
  wait(12s)
  expect not is_far_wall_wet(tab)
}

test "the left arrow dips the tray's left side" {
  tab = open_page()
  expect color_at(tab, -200.0, 250.0).a < 200 and color_at(tab, 190.0, 200.0).a == 255
  tab.key_down("left")
  wait(1s)
  expect color_at(tab, -200.0, 250.0).a == 255 and color_at(tab, 190.0, 200.0).a < 200
}
