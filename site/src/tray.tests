// Two bowls of 15 cm, which hold 884 ml each, stand side by side and touching.
fn pair() -> Tray {
  var tray = Tray()
  expect tray.set_down(0, :cm15, Spot { x: -75, y: 0 })
  expect tray.set_down(1, :cm15, Spot { x: 75, y: 0 })
  tray
}

test "a bowl isn't set on another, over the edge, or in a seat that's taken" {
  var tray = pair()
  expect not tray.set_down(2, :cm11, Spot { x: 204, y: 0 })
  expect not tray.set_down(2, :cm11, Spot { x: 0, y: 231 })
  expect not tray.set_down(1, :cm11, Spot { x: 0, y: 230 })
  expect tray.set_down(2, :cm11, Spot { x: 205, y: 0 })
  expect tray.set_down(3, :cm11, Spot { x: 0, y: 230 })
  expect tray.seats() == [0, 1, 2, 3] and tray.free_seat() == 4
}

test "a bowl slides only to where there's room, which may be partly where it stood" {
  var tray = pair()
  tray.slide(0, Spot { x: -74, y: 0 })
  expect tray.bowls[0].spot == Spot { x: -75, y: 0 }
  tray.slide(0, Spot { x: -80, y: 5 })
  expect tray.bowls[0].spot == Spot { x: -80, y: 5 }
}

test "what's poured past the brim runs onto the tray" {
  var tray = pair()
  tray.pour(0, 900)
  expect (tray.water_in(0), tray.water_in(1), tray.puddle, tray.total) == (884, 0, 16, 900)
}

test "ladling and taking a bowl away leave its water on the tray, until that's mopped" {
  var tray = pair()
  tray.pour(0, 300)
  tray.pour(1, 200)
  tray.ladle(0, 40)
  tray.take_away(1)
  expect (tray.in_bowls(), tray.puddle, tray.total) == (260, 240, 500)
  tray.mop()
  expect (tray.in_bowls(), tray.puddle, tray.total) == (260, 0, 260)
  expect tray.free_seat() == 1
}

test "filling to a line pours or ladles, and stops at the brim" {
  var tray = pair()
  tray.fill_to(0, 5000)
  expect (tray.water_in(0), tray.puddle) == (884, 0)
  tray.fill_to(0, 800)
  expect (tray.water_in(0), tray.puddle) == (800, 84)
}

test "nothing is poured for a seat that has no bowl" {
  var tray = pair()
  tray.pour(5, 100)
  tray.fill_to(5, 100)
  expect tray.total == 0
}
