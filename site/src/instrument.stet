// The tray and its swing, moving together in time.
import ./swing { Sway, Swing }
import ./tray { Tray }
import ./vector { Vector }

// Springs are only steady over short steps, so a long frame is cut into several.
const longest_step = 1.0 / 120.0

pub data Instrument { tray: Tray, swing: Swing = Swing() }

pub fn Instrument.advance(edit self, seconds: F64, hand: Vector?, sway: Sway) {
  claim @tray.total == old @tray.total

  steps = (seconds / longest_step).ceil().to_int_clamped(0, 120)
  for _ in 0..steps {
    step = seconds / F64(steps)
    @swing.advance(step, hand, sway)
    _ = @tray.advance(step, @swing.tilt())
  }
}
