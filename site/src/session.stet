// The instrument that's being played, and everything that can be done to it.
import ./chords { Chord }
import ./instrument { Instrument }
import ./swing { Sway }
import ./vector { Vector }

pub var instrument = Instrument { tray: Chord.major.tray() }

pub fn advance(seconds: F64, hand: Vector?) { @instrument.advance(seconds, hand, Sway {}) }
