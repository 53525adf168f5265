import ./bowl { Spot }

// At this size a millimeter is a pixel, and the middle of a level tray is at (320, 290).
fn camera(tilt: Vector) -> Camera { Camera(640.0, 560.0, tilt) }

fn is_near(a: Vector, b: Vector) -> Bool { (a - b).length() < 0.1 }

// The sine of 50° is 0.766, and its cosine is 0.643.
test "depth and height are foreshortened" {
  point = camera(Vector {}).point(Vector { x: 50.0, y: 100.0 }, 10.0)
  expect is_near(point, Vector { x: 370.0, y: 290.0 + 76.6 - 6.43 })
}

test "the side that the tray tilts to is drawn lower" {
  tilted = camera(Vector { x: 1.0 })
  expect tilted.point(Vector { x: 200.0 }, 0.0).y > tilted.point(Vector { x: -200.0 }, 0.0).y + 30.0
}

test "a place is found again from its point" (x: i8, y: i8, height: u8, tilt: (i8, i8)) {
  tilted = camera(Vector { x: F64(tilt.0), y: F64(tilt.1) } / 128.0)
  place = Vector { x: F64(x), y: F64(y) } * 2.0
  expect is_near(tilted.place_at(tilted.point(place, F64(height)), F64(height)), place)
}

test "a full bowl's surface is its rim, and a quarter full it's 45° up the wall" {
  var bowl = Bowl(:cm15, Spot { x: 0, y: 0 })
  level = camera(Vector {})
  _ = bowl.fill(221)
  expect is_near(level.surface_of(bowl).edge(0.0), level.point(Vector { x: 53.03 }, 75.0 - 53.03))
  _ = bowl.fill(663)
  expect is_near(level.surface_of(bowl).edge(1.0), level.rim_of(bowl).edge(1.0))
}

// The crest is at 0.5 + 0.22 of the wall's 90°, which is 64.8°.
test "the drawn crest is where the pitch has it" {
  var bowl = Bowl(:cm15, Spot { x: 0, y: 0 })
  _ = bowl.fill(221)
  for _ in 0..3000 { bowl.advance(0.01, Vector { x: -1.0 }) }

  level = camera(Vector {})
  expect is_near(level.surface_of(bowl).edge(0.0), level.point(Vector { x: -67.86 }, 75.0 - 31.93))
}

test "where a bowl hides the one behind, the nearer is picked" {
  var on = Tray()
  expect on.set_down(0, :cm19, Spot { x: 0, y: 50 })
    and on.set_down(1, :cm11, Spot { x: 0, y: -100 })
  level = camera(Vector {})
  expect level.seat_at(on, Vector { x: 320.0, y: 200.0 }) == 0
  expect level.seat_at(on, Vector { x: 320.0, y: 180.0 }) == 1
  expect level.seat_at(on, Vector { x: 320.0, y: 360.0 }) == 0
  expect level.seat_at(on, Vector { x: 320.0, y: 365.0 }) is none
}
