// The sound of one bowl: a few partials, each of which is a pair of tones that beat.
import math { pi, tau }
import ../bowl { Bowl }
import ../notes
import ../tray { Seat }

// All that a voice needs to know about its bowl. A pan runs from -1 on the left to 1 on the right.
pub data Tuning {
  seat: Seat,
  upper_hertz: F64,
  lower_hertz: F64,
  fade_seconds: F64,
  pan: F64 = 0.0,
  spread: F64 = 0.0,  // How far the lower tone is to the right of `pan`, and the upper to its left.
}

pub fn Tuning.of(seat: Seat, bowl: Bowl) -> Tuning {
  claim sings(result, seat, bowl)

  tones = bowl.tones()
  Tuning {
    seat,
    upper_hertz: notes.hertz(tones.upper),
    lower_hertz: notes.hertz(tones.lower),
    fade_seconds: fade_seconds(bowl),
    pan: F64(bowl.spot.x) / 400.0,
    spread: bowl.slosh.position.x,
  }
}

// Whether a tuning asks this seat's voice for both of this bowl's tones.
pub spec fn sings(tuning: Tuning, seat: Seat, bowl: Bowl) -> Bool {
  tuning.seat == seat
    and identical(tuning.upper_hertz, notes.hertz(bowl.tones().upper))
    and identical(tuning.lower_hertz, notes.hertz(bowl.tones().lower))
}

// How long a note takes to fall to about a third. Large bowls ring longer, and water damps them.
pub fn fade_seconds(bowl: Bowl) -> F64 {
  F64(bowl.size.radius) / 20.0 * (1.0 - 0.5 * F64(bowl.water) / F64(bowl.size.capacity))
}

// How hard a bowl is ringing after another blow. A blow on a ringing bowl adds only a little.
pub fn after_blow(ringing: F64, force: F64) -> F64 { min(ringing.hypot(force), 1.0) }

// The ways in which a steel bowl bends. The higher ones are quieter, and fade sooner.
table Mode | ratio: F64 | gain: F64 | haste: F64 {
  hum      | 1.0        | 1.0       | 1.0
  ring     | 2.71       | 0.4       | 2.0
  shimmer  | 5.05       | 0.18      | 4.5
  edge     | 7.95       | 0.09      | 11.0
  tick     | 11.3       | 0.06      | 40.0
}

const loudest = 0.26
const silence = 0.0001

// The page sends a new tuning once a frame, and the voice glides there in about this long.
const glide_seconds = 0.018

// The two tones are unequal, so that a beat never quite cancels them.
const upper_share = 0.6

// Tones that are within this many hertz pull each other into step, as they do in real metal. So a
// bowl whose water has settled is never left with its tones opposed.
const locking_hertz = 0.15

type Partial {
  mode: Mode,
  ringing: F64 = 0.0,
  heard: F64 = 0.0,  // What `ringing` was when the last block ended.
  upper_phase: F64 = 0.0,
  lower_phase: F64 = 0.0,
  catch_up: F64 = 0.0,  // The angle that the lower tone has yet to gain, after a blow.
}

pub type Voice { pub readonly wanted: Tuning, now: Tuning, partials: List<Partial> }

pub fn Voice.new(tuning: Tuning) -> Voice {
  Voice { wanted: tuning, now: tuning, partials: Mode.all.map(mode => Partial { mode }) }
}

pub fn Voice.tune(edit self, tuning: Tuning) {
  claim identical(@wanted, tuning)

  @wanted = tuning
  if @partials.all(partial => partial.ringing < silence) { @now = tuning }
}

// Stops the note as a hand would, with no click.
pub fn Voice.damp(edit self) { @wanted.fade_seconds = 0.05 }

// `force` runs from 0 to 1. A softer blow is also duller.
pub fn Voice.strike(edit self, force: F64) {
  for i, edit partial in @partials { partial.strike(force.pow(1.0 + 0.2 * F64(i))) }
}

// A blow starts both tones in step, as far as it outweighs what's already ringing. They get there
// over a few blocks, since a jump would click.
fn Partial.strike(edit self, force: F64) {
  gap = (@upper_phase - @lower_phase + pi).floor_mod(tau) - pi
  @catch_up = gap * force / (force + @ringing + silence)
  @ringing = after_blow(@ringing, force)
}

// Adds the next stretch of sound to a block of left and right samples.
pub fn Voice.add_to(edit self, edit block: [F32], rate: F64) {
  seconds = F64(block.size / 2) / rate
  @glide(1.0 - (-seconds / glide_seconds).exp())
  for edit partial in @partials {
    if partial.ringing < silence { continue }
    partial.ringing *= (-seconds * partial.mode.haste / @wanted.fade_seconds).exp()
    partial.add_to(edit block, @now, rate)
  }
}

fn Voice.glide(edit self, part: F64) {
  @now.upper_hertz += (@wanted.upper_hertz - @now.upper_hertz) * part
  @now.lower_hertz += (@wanted.lower_hertz - @now.lower_hertz) * part
  @now.pan += (@wanted.pan - @now.pan) * part
  @now.spread += (@wanted.spread - @now.spread) * part
}

fn Partial.add_to(edit self, edit block: [F32], tuning: Tuning, rate: F64) {
  pull = locking_hertz * (@upper_phase - @lower_phase).sin()
  gained = 0.4 * @catch_up
  @catch_up -= gained
  (from, to) = (@heard * @mode.gain * loudest, @ringing * @mode.gain * loudest)
  upper = Wave {
    step: tau * tuning.upper_hertz * @mode.ratio / rate,
    from: from * upper_share,
    to: to * upper_share,
    pan: tuning.pan - tuning.spread,
  }

  lower = Wave {
    step: tau * (tuning.lower_hertz * @mode.ratio + pull) / rate + gained / F64(block.size / 2),
    from: from * (1.0 - upper_share),
    to: to * (1.0 - upper_share),
    pan: tuning.pan + tuning.spread,
  }

  upper.add_to(edit block, edit @upper_phase)
  lower.add_to(edit block, edit @lower_phase)
  @heard = @ringing
}

// One block of a sine wave, which turns by `step` radians a sample while its height changes evenly.
pub data Wave { step: F64, from: F64, to: F64, pan: F64 }

pub fn Wave.add_to(self, edit block: [F32], edit phase: F64) {
  // A tone above half the sample rate would come out as a false, lower one.
  if @step >= pi { return }

  samples = block.size / 2
  side = (@pan.clamp(-1.0, 1.0) + 1.0) * pi / 4.0
  (left, right) = (side.cos(), side.sin())
  (growth, twice_cosine) = ((@to - @from) / F64(samples), 2.0 * @step.cos())

  // Each sample of a sine follows from the two before it, which is far cheaper than calling sin.
  var height = @from, current = phase.sin(), previous = (phase - @step).sin()
  for i in 0..samples {
    block[2 * i] += F32(current * height * left)
    block[2 * i + 1] += F32(current * height * right)
    next = twice_cosine * current - previous
    previous = current
    current = next
    height += growth
  }

  phase = (phase + @step * F64(samples)).floor_mod(tau)
}
