import ./arrangement

test "a bowl goes where it's wished, or else beside whatever is there" {
  var on = Tray()
  expect add_bowl(edit on, :cm15, Vector { x: 30.0, y: -20.0 }) == 0
  expect on.bowls[0].spot == Spot { x: 30, y: -20 }
  expect add_bowl(edit on, :cm11, Vector { x: 60.0, y: -20.0 }) == 1
  expect (on.bowls[1].spot.vector() - Vector { x: 160.0, y: -20.0 }).length() <= 4.0
}

test "a wish that's off the tray ends at its edge" {
  expect room_near(Tray(), 0, :cm15, Vector { y: 5000.0 }) == Spot { x: 0, y: 210 }
}

test "the tray takes seven small bowls, and no more" {
  var on = Tray()
  for seat in 0..7 { expect add_bowl(edit on, :cm11, Vector {}) == seat }

  expect add_bowl(edit on, :cm11, Vector {}) is none
}

test "a bowl is refused when the others leave no gap for it" {
  var on = Tray()
  for corner in [(95, 95), (95, -95), (-95, 95), (-95, -95)] {
    expect add_bowl(edit on, :cm19, Spot { x: corner.0, y: corner.1 }.vector()) is not none
  }

  expect add_bowl(edit on, :cm19, Vector {}) is none and on.bowls.size == 4
}

// A 16 cm bowl fits at (197, 56), in a gap that the rings round the front of the tray step over.
test "a bowl is found a gap that only just fits it" {
  var on = arrangement.read_back(
    "0.16.40.25.0_1.19.-44.-137.0_2.18.142.-116.0_3.19.-30.187.0_4.19.-139.31.0"
  ) else panic("this is a fair tray")
  expect on.has_room(5, :cm16, Spot { x: 197, y: 56 })
  expect add_bowl(edit on, :cm16, Vector { y: 170.0 }) == 5
}

test "a bowl is pushed up to its neighbor, then over it, and stops at the tray's edge" {
  var on = arrangement.read_back("0.11.-113.0.0_1.11.0.0.0") else panic("this is a fair tray")
  for (from, to) in [(-118, -113), (-113, -110), (-110, 110), (228, 230)] {
    on.slide(0, Spot { x: from, y: 0 })
    expect room_along(on, 0, Vector { x: 1.0 }, 5) == Spot { x: to, y: 0 }
  }

  on.slide(0, Spot { x: 230, y: 0 })
  expect room_along(on, 0, Vector { x: 1.0 }, 5) is none
}
