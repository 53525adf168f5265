// Something that swings about a resting place, as both the tray and the water in a bowl do.
import math { tau }
import ./vector { Vector }

pub data Spring { position: Vector = Vector {}, velocity: Vector = Vector {} }

// `rate` is in swings a second. A `damping` of 0 swings for ever, and 1 doesn't swing at all.
// `seconds` has to be a small part of one swing.
pub fn Spring.advance(edit self, seconds: F64, rest: Vector, rate: F64, damping: F64) {
  speed = tau * rate
  pull = (rest - @position) * (speed * speed) - @velocity * (2.0 * damping * speed)
  @velocity += pull * seconds
  @position += @velocity * seconds

  // A swing that's too small to see or hear stops altogether, so that the page can go idle.
  if (rest - @position).length() < 0.0002 and @velocity.length() < 0.001 {
    self = Spring { position: rest }
  }
}
