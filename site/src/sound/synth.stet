// Makes the page's sound, sample by sample. It runs on the browser's audio thread.
import math { tau }
import ../tray { Seat }
import ./voice { Tuning, Voice, Wave }

// Something that has just happened, and should be heard.
pub type Cue = strike(seat: Seat, force: F64) | drip(hertz: F64, pan: F64)

// A drop traps a bubble, whose note rises as it fades.
type Drip { hertz: F64, pan: F64, height: F64 = 0.035, heard: F64 = 0.0, phase: F64 = 0.0 }

const most_drips = 4

pub type Synth { rate: F64, voices: Map<Seat, Voice> = Map(), drips: List<Drip> = [] }

// `rate` is in samples a second.
pub fn Synth.new(rate: F64) -> Synth { Synth { rate } }

// There's a tuning for each bowl on the tray, so a voice that gets none is damped.
pub fn Synth.update(edit self, tunings: [Tuning], cues: [Cue]) {
  // Each voice is headed for the last tuning that names its seat.
  claim every i, tuning in tunings {
    tunings[i + 1..].any(later => later.seat == tuning.seat)
      or (@voices.get(tuning.seat) is some(voice) and identical(voice.wanted, tuning))
  }

  for _, edit voice in @voices { voice.damp() }
  for tuning in tunings {
    @voices.get_or_insert(tuning.seat, Voice(tuning)).tune(tuning)
  }

  for cue in cues {
    match cue {
      :strike(seat, force) => if edit @voices.get(seat) is some(voice) { voice.strike(force) }
      :drip(hertz, pan) => if @drips.size < most_drips { @drips.push(Drip { hertz, pan }) }
    }
  }
}

// Writes the next block, whose samples are left and right in turn.
pub fn Synth.fill(edit self, edit block: [F32]) {
  block.fill(0.0)
  for _, edit voice in @voices { voice.add_to(edit block, @rate) }
  for edit drip in @drips { drip.add_to(edit block, @rate) }

  @drips.retain(drip => drip.height > 0.0003)
  for edit sample in block { sample = F32(softened(F64(sample))) }
}

fn Drip.add_to(edit self, edit block: [F32], rate: F64) {
  seconds = F64(block.size / 2) / rate
  @height *= (-seconds / 0.022).exp()
  @hertz *= (7.0 * seconds).exp()
  wave = Wave { step: tau * @hertz / rate, from: @heard, to: @height, pan: @pan }
  wave.add_to(edit block, edit @phase)
  @heard = @height
}

// Leaves ordinary samples alone, and rounds off the peaks that would clip.
fn softened(sample: F64) -> F64 {
  over = sample.abs() - 0.7
  if over <= 0.0 { sample } else { (0.7 + 0.3 * (over / 0.3).tanh()).copysign(sample) }
}
