// The loop and the instrument, moving together in time.
import ./bowl { Seconds }
import ./instrument { Instrument }
import ./layer { Blow }
import ./looper { Looper }
import ./sound/synth { Cue }
import ./stopwatch { Stopwatch }
import ./swing { Sway }
import ./tray
import ./vector { Vector }

pub fn play_frame(
  edit played: Instrument,
  edit looper: Looper,
  edit watch: Stopwatch,
  seconds: Seconds,
  hand: Vector?,
  sway: Sway,
) {
  // Playing changes neither the loop, the tuning nor the total of water.
  claim if (old looper).recording == :off { looper.kept() == (old looper).kept() }
  claim tray.is_arranged_alike((old played).tray, played.tray)
  claim played.tray.total == (old played).tray.total

  // The loop is given the frame's time once, and what it gives back is struck once.
  claim Stopwatch.end_frame.calls.size == 1 and Looper.advance.calls.size == 1
  claim strike_each.calls.size == 1
  claim before Stopwatch.end_frame(_, passed) { identical(passed, seconds) }
  claim before Looper.advance(_, passed) { last Stopwatch.end_frame returned passed }
  claim before strike_each(_, struck) { last Looper.advance returned struck }

  // The player's hand overrides the loop.
  claim before Instrument.advance(_, _, held, _) { hand is none or identical(held, hand) }

  blows = looper.advance(watch.end_frame(seconds))
  played.advance(seconds, hand else looper.tilt()?.vector(), sway)
  strike_each(edit played, blows)
}

pub fn strike_each(edit played: Instrument, blows: [Blow]) {
  claim identical(played.tray, (old played).tray)

  // Each is sounded, in order, unless its bowl is missing.
  claim identical(
    played.cues,
    (old played).cues + blows
      .filter(blow => played.tray.bowls.has(blow.seat))
      .map(blow => Cue.strike(blow.seat, blow.force())),
  )

  for blow in blows { played.strike(blow.seat, blow.force()) }
}
