// Turns places on the tilting tray into points of the picture, and back. The view is from the
// front and above, with no perspective, so every circle is an ellipse and a sphere is a circle.
import math { pi }
import ./bowl { Bowl }
import ./pitch { rim }
import ./tray { Seat, Tray }
import ./vector { Vector }

const elevation = 50.0.to_radians()
const steepest_tilt = 9.0.to_radians()

// How far the tray swings aside at its steepest, and the room that it needs, in millimeters.
const widest_swing = 14.0
const frame_width = 640.0
const frame_height = 560.0

// `right`, `toward` and `up` are what a millimeter along each of the tray's axes is in the picture.
pub data Camera { middle: Vector, right: Vector, toward: Vector, up: Vector, scale: F64 }

// A circle as it's seen, by its middle and two radii that were at right angles.
pub data Disc { middle: Vector, across: Vector, along: Vector }

pub fn Disc.scaled(self, by_factor: F64) -> Disc {
  Disc { middle: @middle, across: @across * by_factor, along: @along * by_factor }
}

pub fn Disc.edge(self, angle: F64) -> Vector {
  @middle + @across * angle.cos() + @along * angle.sin()
}

pub fn Camera.new(width: F64, height: F64, tilt: Vector) -> Camera {
  scale = min(width / frame_width, height / frame_height)
  swung = seen(tilt * widest_swing, 0.0, Vector {})
  Camera {
    middle: Vector { x: width / 2.0, y: height / 2.0 } + (swung + Vector { y: 10.0 }) * scale,
    right: seen(Vector { x: 1.0 }, 0.0, tilt) * scale,
    toward: seen(Vector { y: 1.0 }, 0.0, tilt) * scale,
    up: seen(Vector {}, 1.0, tilt) * scale,
    scale,
  }
}

// Tips a point with the tray, and then flattens it into the picture.
fn seen(place: Vector, height: F64, tilt: Vector) -> Vector {
  angle = tilt.length() * steepest_tilt
  low_side = Vector.polar(1.0, tilt.angle())
  downhill = place.x * low_side.x + place.y * low_side.y
  moved = place + low_side * (downhill * (angle.cos() - 1.0) + height * angle.sin())
  raised = height * angle.cos() - downhill * angle.sin()
  Vector { x: moved.x, y: moved.y * elevation.sin() - raised * elevation.cos() }
}

fn Camera.offset(self, place: Vector, height: F64) -> Vector {
  @right * place.x + @toward * place.y + @up * height
}

pub fn Camera.point(self, place: Vector, height: F64) -> Vector { @middle + @offset(place, height) }

// The place on the tray that's seen at this point, if what's seen there is at this height.
pub fn Camera.place_at(self, point: Vector, height: F64) -> Vector {
  gap = point - @middle - @up * height
  area = @right.x * @toward.y - @right.y * @toward.x
  Vector { x: gap.x * @toward.y - gap.y * @toward.x, y: gap.y * @right.x - gap.x * @right.y } / area
}

// A circle that lies flat on the tray, or above it.
pub fn Camera.disc(self, place: Vector, height: F64, radius: F64) -> Disc {
  Disc { middle: @point(place, height), across: @right * radius, along: @toward * radius }
}

pub fn Camera.rim_of(self, bowl: Bowl) -> Disc {
  @disc(bowl.spot.vector(), F64(bowl.size.radius), F64(bowl.size.radius))
}

// In a round bowl, sloshing water turns as one piece, so its surface is always a circle. The
// disc's `across` points to the crest.
pub fn Camera.surface_of(self, bowl: Bowl) -> Disc {
  radius = F64(bowl.size.radius)
  line = bowl.waterline()
  (level, lean) = (wall_angle(line.sides), wall_angle(line.crest - line.sides))
  (depth, width) = (radius * level.cos(), radius * level.sin())
  crestward = Vector.polar(1.0, bowl.slosh.position.angle())
  Disc {
    middle: @point(
      bowl.spot.vector() + crestward * (depth * lean.sin()),
      radius - depth * lean.cos(),
    ),
    across: @offset(crestward * lean.cos(), lean.sin()) * width,
    along: @offset(Vector { x: -crestward.y, y: crestward.x }, 0.0) * width,
  }
}

fn wall_angle(height: Int) -> F64 { F64(height) / F64(rim) * pi / 2.0 }

// The nearest bowl that's drawn at this point.
pub fn Camera.seat_at(self, on: Tray, point: Vector) -> Seat? {
  on.seats().filter(seat => @shows(on.bowls[seat], point)).max_by(seat => on.bowls[seat].spot.y)
}

// A bowl's outline is the back of its rim, and then the lower half of a circle.
fn Camera.shows(self, bowl: Bowl, point: Vector) -> Bool {
  radius = F64(bowl.size.radius)
  gap = point - @rim_of(bowl).middle
  if gap.y > 0.0 { return gap.length() <= radius * @scale }
  (@place_at(point, radius) - bowl.spot.vector()).length() <= radius
}
