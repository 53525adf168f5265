// How the hanging tray moves. A tilt points to its low side, and is 1 long at its steepest.
import math { tau }
import ./spring { Spring }
import ./vector { Vector }

pub table Pattern | label: Str {
  still           | "Still"
  rock            | "Rock"
  swirl           | "Swirl"
}

// The rocking that the tray does by itself.
pub data Sway {
  pattern: Pattern = :still,
  per_minute: Int = 63,
  strength: Int = 60,    // As a percentage.
  swells: Bool = false,  // Whether it builds up to that strength and dies away, over and over.
}

// The tilt of a sway at full strength.
const widest_sway = 0.5

// The line that the tray rocks along turns this fast, in radians a second, as a long pendulum's
// does. So each bowl spills toward all of its neighbors in time.
const line_drift = 0.07

const swell_seconds = 18.0

pub type Swing { spring: Spring = Spring {}, phase: F64 = 0.0, line: F64 = 0.0, swell: F64 = 0.0 }

pub fn Swing.new() -> Swing { Swing {} }
pub fn Swing.tilt(self) -> Vector { @spring.position }

// `hand` is the tilt that the player is holding, if they are. The sway adds to it.
pub fn Swing.advance(edit self, seconds: F64, hand: Vector?, sway: Sway) {
  @swell = if sway.swells { (@swell + tau * seconds / swell_seconds).floor_mod(tau) } else { 0.0 }
  if hand is none and sway.pattern == :still {
    // Left alone, it swings slowly on its cords for a while.
    @spring.advance(seconds, Vector {}, 0.62, 0.09)
    return
  }

  @phase = (@phase + tau * F64(sway.per_minute) / 60.0 * seconds).floor_mod(tau)
  @line = (@line + line_drift * seconds).floor_mod(tau)
  held = (hand else Vector {}) + @swayed(sway)
  @spring.advance(seconds, held.limited_to(1.0), 3.2, 0.8)
}

fn Swing.swayed(self, sway: Sway) -> Vector {
  effort = if sway.swells { 0.56 - 0.44 * @swell.cos() } else { 1.0 }
  reach = effort * widest_sway * F64(sway.strength) / 100.0
  match sway.pattern {
    :still => Vector {}
    :rock => Vector.polar(reach * @phase.sin(), @line)
    :swirl => Vector.polar(reach, @phase)
  }
}
