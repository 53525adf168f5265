import ./chords { Chord }
import ./layer { Tilt }
import ./notes
import ./reading

// A first visit, whose frames take these many milliseconds in turn. `now` and `framed_at` are the
// time, and that of the last frame.
data Visit {
  frames: List<Int>,
  played: Instrument = Instrument { tray: Chord.major.tray() },
  looper: Looper = Looper(),
  watch: Stopwatch = Stopwatch(),
  hand: Vector? = none,
  sway: Sway = Sway {},
  now: Int = 0,
  framed_at: Int = 0,
  frames_done: Int = 0,
  heard: List<Heard> = [],
}

data Heard { at: Int, number: Int, note: Text }

const frame_mixes: List<List<Int>> = [[7], [250], [7, 250, 16, 1, 113, 250, 33]]

fn Visit.wait(edit self, milliseconds: Int) {
  end = @now + milliseconds
  loop {
    frame = @frames[@frames_done % @frames.size]
    if @framed_at + frame > end { break }

    play_frame(edit @played, edit @looper, edit @watch, F64(frame) / 1000.0, @hand, @sway)
    @frames_done += 1
    @framed_at += frame
    @now = @framed_at
    @listen()
  }

  @now = end
}

fn Visit.listen(edit self) {
  for cue in replace(edit @played.cues, []) {
    :strike(seat, _) = cue else continue
    note = notes.name(@played.tray.bowls[seat].note())
    @heard.push(Heard { at: @now, number: seat + 1, note })
  }
}

fn Visit.catch_up(edit self) {
  strike_each(edit @played, @looper.advance(@watch.reach(F64(@now - @framed_at) / 1000.0)))
  @listen()
}

fn Visit.record(edit self) {
  @catch_up()
  strike_each(edit @played, @looper.record())
  @listen()
}

fn Visit.strike(edit self, number: Int) {
  @catch_up()
  @looper.hear(number - 1, 17)
}

fn Visit.hold(edit self, x: F64, milliseconds: Int) {
  @catch_up()
  @hand = Vector { x }
  @looper.hold(Tilt.near(Vector { x }))
  @wait(milliseconds)
  @catch_up()
  @hand = none
  @looper.hold(none)
}

fn with_phrase(frames: [Int]) -> Visit {
  var visit = Visit { frames }
  visit.record()
  visit.wait(3000)
  for (number, rest) in [(1, 500), (3, 500), (4, 1000)] {
    visit.strike(number)
    visit.wait(rest)
  }

  visit.record()
  visit
}

// The notes of the next two seconds.
fn Visit.round(edit self) -> List<Text> {
  @heard.clear()
  @wait(2000)
  @heard.map(blow => blow.note)
}

test "the phrase goes round 30 times in 59.5 seconds, each blow within a frame of its moment" {
  frames = frame_mixes[each(0..3)]
  var visit = with_phrase(frames)
  expect visit.looper.length == 2000 and visit.heard == [Heard { at: 5000, number: 1, note: "A3" }]
  visit.wait(59_500)
  expect visit.heard.size == 90
  for i, blow in visit.heard {
    late = blow.at - (5000 + 2000 * (i / 3) + 500 * (i % 3))
    expect (blow.number, blow.note[..]) == [(1, "A3"), (3, "F♯4"), (4, "A4")][i % 3]
    expect 0 <= late < (frames.max() else 0)
  }

  expect visit.played.tray.in_bowls() == 2809
}

test "the phrase follows the bowls as they're tuned, taken away and put back" {
  var visit = with_phrase([10])
  visit.wait(1900)
  lower = reading.water_for_next_note(visit.played.tray.bowls[0], :lower)
  visit.played.tray.fill_to(0, lower)
  expect visit.round() == ["A♭3", "F♯4", "A4"]

  third = copy visit.played.tray.bowls[2]
  visit.played.tray.take_away(2)
  expect visit.round() == ["A♭3", "A4"]

  expect visit.played.tray.set_down(2, third.size, third.spot)
  visit.played.tray.fill_to(2, third.mark)
  expect visit.round() == ["A♭3", "F♯4", "A4"] and (visit.heard[1].at - 5000) % 2000 == 500
}

// The phrase, with the left arrow held from 1.2 to 1.7 seconds. It's at the start of a round.
fn with_tilt() -> Visit {
  var visit = with_phrase([10])
  visit.record()
  visit.wait(1200)
  visit.hold(-1.0, 500)
  visit.wait(2300)
  visit
}

fn Visit.lean(self) -> F64 { @played.swing.tilt().x }

test "the loop tilts the tray in every round, unless the player holds it" {
  var visit = with_tilt()
  for _ in 0..3 {
    visit.wait(1650)
    expect visit.lean().is_near(-1.0, 0.02)
    visit.wait(350)
  }

  visit.hold(1.0, 1650)
  expect visit.lean().is_near(1.0, 0.02)
}

test "Rock and Swirl add to the loop's tilt just as they do to a hand's" {
  sway = Sway { pattern: each(:rock, :swirl) }
  var looped = Visit { frames: [10] }
  looped.record()
  looped.hold(0.25, 1000)
  looped.record()
  looped.sway = sway
  var held = Visit { frames: [10], played: looped.played, sway }
  looped.wait(3000)
  held.hold(0.25, 3000)
  expect looped.played == held.played and not looped.lean().is_near(0.25, 0.05)
}

test "a loop of tilts spills, and changes neither itself, the tuning nor the total" {
  var visit = Visit { frames: frame_mixes[each(0..3)] }
  visit.record()
  visit.hold(-1.0, 500)
  visit.hold(1.0, 500)
  visit.record()
  layers = copy visit.looper.layers
  visit.wait(20_000)
  tray = copy visit.played.tray
  expect tray.puddle > 0 and reading.readings(tray)[1].cents > 0 and tray.total == 2809
  expect visit.looper.layers == layers and visit.looper.length == 1000

  visit.looper.pause()
  visit.wait(20_000)
  visit.played.tray.retune()
  waters = reading.readings(visit.played.tray).map(bowl => bowl.water)
  expect waters == [778, 643, 464, 383, 288, 253]
}

test "with its tilts muted the tray settles, and with its blows removed it goes on tilting" {
  var visit = with_tilt()
  visit.looper.toggle_mute(1)
  visit.wait(30_000)
  expect visit.round() == ["F♯4", "A4", "A3"] and visit.lean() == 0.0

  _ = visit.looper.remove(0)
  visit.looper.toggle_mute(0)
  visit.heard.clear()
  for _ in 0..3 {
    visit.wait(1650)
    expect visit.lean().is_near(-1.0, 0.02)
    visit.wait(350)
  }

  expect visit.heard.is_empty()
}
