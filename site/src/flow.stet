// Water that runs into or out of a bowl for as long as the player holds it.
import ./tray { Amount, Seat }

pub type Way = jug | siphon

// A flow starts as a trickle, for fine tuning, and then quickens. Its rates are in bowlfuls a
// second.
const slowest = 0.01
const fastest = 0.16
const seconds_to_fastest = 1.2

pub data Flow {
  seat: Seat,
  way: Way,
  seconds: F64 = 0.0,
  owed: F64 = 0.0,  // How near it is to moving the next whole milliliter.
}

// How hard it's running, from 0 to 1.
pub fn Flow.strength(self) -> F64 { min(@seconds / seconds_to_fastest, 1.0) }

// Returns the milliliters that move in this much more time.
pub fn Flow.advance(edit self, seconds: F64, capacity: Int) -> Amount {
  @seconds += seconds
  @owed += (slowest + (fastest - slowest) * @strength()) * F64(capacity) * seconds
  amount = @owed.to_int_clamped(0, capacity)
  @owed -= F64(amount)
  amount
}

test "a flow starts gently, and loses nothing to rounding however short the frames" {
  var flow = Flow { seat: 0, way: :jug }, moved = 0
  for frame in 0..2200 {
    moved += flow.advance(0.001, 1000)
    if frame == 100 { expect moved == 1 }
  }

  expect moved == 102 + 160
}
