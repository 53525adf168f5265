// A position or a velocity in a plane. On the tray, x runs to the right and y toward the player.
pub data Vector { x: F64 = 0.0, y: F64 = 0.0 }
pub Vector is vector

pub fn Vector.polar(length: F64, angle: F64) -> Vector {
  Vector { x: length * angle.cos(), y: length * angle.sin() }
}

pub fn Vector.length(self) -> F64 { (@x * @x + @y * @y).sqrt() }
pub fn Vector.angle(self) -> F64 { @y.atan2(@x) }

pub fn Vector.limited_to(self, length: F64) -> Vector {
  if @length() <= length { self } else { self * (length / @length()) }
}

expect Vector { x: 6.0, y: 8.0 }.limited_to(5.0) == Vector { x: 3.0, y: 4.0 }
expect Vector {}.limited_to(0.0) == Vector {}
