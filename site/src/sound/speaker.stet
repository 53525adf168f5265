// Connects the synthesizer to the browser's audio.
import browser
import random
import sound
import ./synth { Cue, Synth }
import ./voice { Tuning }

// Cues wait here while the sound starts, and only the newest are worth playing late. Once it runs,
// none is dropped, since one frame of a loop can have hundreds.
const most_waiting_cues = 24

// A browser allows sound only after a click or a key press, so this is made at the first one.
var context: AudioContext? = none
var is_connected = false
pub var is_unavailable = false

var tunings: List<Tuning>? = none
var cues = List<Cue>()

// Call this at each gesture, since a phone may suspend the sound whenever the page is put away.
pub fn wake() {
  if @context is some(audio) {
    if audio.state != :running { resume(audio) }
  } else if window.supports("AudioContext") {
    @context = AudioContext()
  } else {
    @is_unavailable = true
  }
}

// If the browser refuses, the next gesture asks again.
action resume(audio: AudioContext) {
  restart if running

  await audio.resume() catch _ {}
}

pub fn play(take newest: List<Tuning>, new_cues: [Cue]) {
  audio = @context else return
  @tunings = newest
  @cues.extend(new_cues)
  if @is_connected and audio.state == :running { return }

  if @cues.size > most_waiting_cues { @cues.remove_range(0, @cues.size - most_waiting_cues) }
}

task feed_synth {
  run while @context is not none

  audio = @context else return
  rate = audio.sample_rate
  var (node, kept) = await sound.keep(audio, () => Synth(rate), Synth.fill, channels: 2) else {
    @is_unavailable = true
    return
  }

  connect(audio, node)
  @is_connected = true
  loop {
    await until @tunings is not none
    sent_tunings = @tunings.take() else continue
    sent_cues = replace(edit @cues, [])
    await kept.run((edit it) => it.update(sent_tunings, sent_cues))
  }
}

// The bowls are heard directly, and more faintly through the echo of a room.
fn connect(audio: AudioContext, bowls: AudioNode) {
  (direct, echo) = (GainNode(audio, gain: 0.75), GainNode(audio, gain: 0.25))
  room = ConvolverNode(audio, buffer: room_echo(audio))
  bowls.connect(direct)
  bowls.connect(room)
  room.connect(echo)
  direct.connect(audio.destination)
  echo.connect(audio.destination)
}

// A room answers a clap with about two seconds of fading noise, which differs in each ear.
fn room_echo(audio: AudioContext) -> AudioBuffer {
  length = (2.0 * audio.sample_rate).to_int_clamped(1, 400_000)
  echo = audio.create_buffer(2, length, audio.sample_rate)
  for channel in 0..2 {
    var noise = random.new(channel)
    samples = List.filled_by(length, i => F32(noise.normal() * (-7.0 * F64(i) / F64(length)).exp()))
    echo.copy_to_channel(Float32Array(samples), channel)
  }

  echo
}
