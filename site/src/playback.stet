// The loop and the instrument, moving together in time.
import ./bowl { Seconds }
import ./instrument { Instrument }
import ./layer { Blow }
import ./looper { Looper }
import ./stopwatch { Stopwatch }
import ./swing { Sway }
import ./vector { Vector }

pub fn play_frame(
  edit played: Instrument,
  edit looper: Looper,
  edit watch: Stopwatch,
  seconds: Seconds,
  hand: Vector?,
  sway: Sway,
) {
  blows = looper.advance(watch.end_frame(seconds))
  played.advance(seconds, hand else looper.tilt()?.vector(), sway)
  strike_each(edit played, blows)
}

pub fn strike_each(edit played: Instrument, blows: [Blow]) {
  for blow in blows { played.strike(blow.seat, blow.strength()) }
}
