// The instrument that's being played, and everything that can be done to it.
import ./chords { Chord }
import ./instrument { Instrument }
import ./sound/speaker
import ./swing { Sway }
import ./tray { Seat }
import ./vector { Vector }

pub var instrument = Instrument { tray: Chord.major.tray() }

pub fn advance(seconds: F64, hand: Vector?) {
  @instrument.advance(seconds, hand, Sway {})
  tell_speaker()
}

fn tell_speaker() {
  speaker.play(@instrument.tunings(), replace(edit @instrument.cues, []))
}

// A blow is sent at once, since it would feel late if it waited for the next frame.
pub fn strike(seat: Seat, force: F64 = 0.85) {
  speaker.wake()
  @instrument.strike(seat, force)
  tell_speaker()
}
