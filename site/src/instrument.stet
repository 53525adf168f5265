// The tray, its swing and the ringing of its bowls, moving together in time.
import math { tau }
import ./bowl { Seconds }
import ./sound/synth { Cue }
import ./sound/voice { Tuning }
import ./swing { Sway, Swing }
import ./tray { Seat, Splash, Tray }
import ./vector { Vector }

// Springs are only steady over short steps, so a long frame is cut into several.
const longest_step = 1.0 / 120.0

const ripple_seconds = 0.7

// A bowl's note as the eye gets it. It rises and fades by the same rules as the sound.
pub data Ringing {
  strength: F64 = 0.0,
  beat: F64 = 0.0,  // The angle by which the two tones are out of step.
  since_blow: F64 = 0.0,
}

// The ring that a drop leaves where it lands. It's gone when its progress reaches 1.
pub data Ripple { splash: Splash, progress: F64 = 0.0 }

pub data Instrument {
  tray: Tray,
  swing: Swing = Swing(),
  ringing: Map<Seat, Ringing> = Map(),
  ripples: List<Ripple> = [],
  cues: List<Cue> = [],  // What the speaker hasn't been told of yet.
}

pub fn Instrument.tunings(self) -> List<Tuning> {
  claim result.size == @tray.bowls.size
  claim every i, entry in @tray.bowls.entry_list() {
    voice.sings(result[i], entry.key, entry.value)
  }

  @tray.bowls.map((seat, bowl) => Tuning.of(seat, bowl))
}

// `force` runs from 0 to 1.
pub fn Instrument.strike(edit self, seat: Seat, force: F64) {
  if not @tray.bowls.has(seat) { return }

  edit ringing = @ringing.get_or_insert(seat, Ringing {})
  ringing.strength = voice.after_blow(ringing.strength, force)
  ringing.since_blow = 0.0
  @cues.push(:strike(seat, force))
}

pub fn Instrument.advance(edit self, seconds: Seconds, hand: Vector?, sway: Sway) {
  claim @tray.total == old @tray.total and @tray.puddle >= old @tray.puddle
  claim tray.is_arranged_alike(old @tray, @tray)

  // The tray is moved on by the whole frame, in equal steps, at the tilt that the swing gives it.
  claim Tray.advance.calls.size == steps_in(seconds)
  claim before Tray.advance(_, step, tilt) {
    identical(step, seconds / F64(steps_in(seconds))) and last Swing.tilt returned tilt
  }

  // The tray that was stepped is the one that's kept.
  claim if steps_in(seconds) > 0 {
    any Tray.advance(moved, _, _) returned _ { identical(moved, @tray) }
  }

  steps = steps_in(seconds)
  for _ in 0..steps {
    step = seconds / F64(steps)
    @swing.advance(step, hand, sway)
    for splash in @tray.advance(step, @swing.tilt()) { @show_and_sound(splash) }
  }

  @fade_notes(seconds)
  for edit ripple in @ripples { ripple.progress += seconds / ripple_seconds }

  @ripples.retain(ripple => ripple.progress < 1.0)
}

fn steps_in(seconds: Seconds) -> Int {
  claim if seconds >= 1e-9 { result >= 1 }
  claim seconds * 120.0 <= F64(result) + 1e-9

  (seconds / longest_step).ceil().to_int_clamped(0, 120)
}

// A drop plinks in a bowl, and lands lower and duller on the tray. No two are quite alike.
fn Instrument.show_and_sound(edit self, splash: Splash) {
  @ripples.push(Ripple { splash })
  variety = (F64(splash.drop.to.x) * 0.37).floor_mod(1.0)
  hertz = if splash.seat is none { 380.0 + 250.0 * variety } else { 1000.0 + 900.0 * variety }
  @cues.push(:drip(hertz, F64(splash.drop.to.x) / 400.0))
}

fn Instrument.fade_notes(edit self, seconds: F64) {
  for seat, edit ringing in @ringing {
    bowl = @tray.bowls.get(seat) else {
      ringing.strength = 0.0
      continue
    }

    tuning = Tuning.of(seat, bowl)
    ringing.strength *= (-seconds / tuning.fade_seconds).exp()
    ringing.beat += tau * (tuning.upper_hertz - tuning.lower_hertz) * seconds
    ringing.since_blow += seconds
  }

  @ringing.retain((_, ringing) => ringing.strength > 0.01)
}
