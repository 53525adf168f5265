// Water on its way from a bowl's rim to wherever it lands.
import ./bowl { Bowl, Seconds, Spot }
import ./tray { Seat }
import ./vector { Vector }

const flight_seconds = 0.34

pub data Drop {
  amount: Int,   // In whole milliliters.
  source: Seat,  // Of the bowl that it left.
  from: Vector,
  height: F64,  // Of the rim that it left, in millimeters.
  to: Spot,
  progress: F64 = 0.0,  // It lands when this reaches 1.
} where amount > 0

// A drop leaves where the water has climbed, and flies outward and along with any swirl. `number`
// makes each drop go a little differently. The tray's lip stops it at `lip` from the middle.
pub fn Drop.thrown(source: Seat, bowl: Bowl, amount: Int, number: Int, lip: F64) -> Drop {
  require amount > 0
  claim result.amount == amount and result.source == source and result.progress == 0.0

  radius = F64(bowl.size.radius)
  angle = bowl.slosh.position.angle() + 0.9 * (scatter(number, 0.618034) - 0.5)
  from = bowl.spot.vector() + Vector.polar(radius, angle)
  throw = Vector.polar(28.0 + 55.0 * scatter(number, 0.754878), angle) + bowl.slosh.velocity * 6.0
  Drop { amount, source, from, height: radius, to: Spot.near((from + throw).limited_to(lip)) }
}

// Multiples of an irrational step fall evenly between 0 and 1, and never repeat.
fn scatter(number: Int, step: F64) -> F64 { (F64(number) * step).floor_mod(1.0) }

pub fn Drop.advance(edit self, seconds: Seconds) {
  claim identical(self, Drop { ..old self, progress: @progress })

  // It's down within half a second.
  claim if 0.0 <= old @progress <= 1.0 { @progress >= old @progress + 2.0 * seconds - 1e-12 }

  @progress += seconds / flight_seconds
}

pub fn Drop.has_landed(self) -> Bool { @progress >= 1.0 }
