import ./chords { Chord }
import ./notes
import ./reading

// A first visit, whose frames take these many milliseconds in turn. `now` and `framed_at` are the
// time, and that of the last frame.
data Visit {
  frames: List<Int>,
  played: Instrument = Instrument { tray: Chord.major.tray() },
  looper: Looper = Looper(),
  watch: Stopwatch = Stopwatch(),
  now: Int = 0,
  framed_at: Int = 0,
  frames_done: Int = 0,
  heard: List<Heard> = [],
}

data Heard { at: Int, number: Int, note: Text }

const frame_mixes: List<List<Int>> = [[7], [250], [7, 250, 16, 1, 113, 250, 33]]

fn Visit.wait(edit self, milliseconds: Int) {
  end = @now + milliseconds
  loop {
    frame = @frames[@frames_done % @frames.size]
    if @framed_at + frame > end { break }

    play_frame(edit @played, edit @looper, edit @watch, F64(frame) / 1000.0, none, Sway {})
    @frames_done += 1
    @framed_at += frame
    @now = @framed_at
    @listen()
  }

  @now = end
}

fn Visit.listen(edit self) {
  for cue in replace(edit @played.cues, []) {
    :strike(seat, _) = cue else continue
    note = notes.name(@played.tray.bowls[seat].note())
    @heard.push(Heard { at: @now, number: seat + 1, note })
  }
}

fn Visit.catch_up(edit self) {
  strike_each(edit @played, @looper.advance(@watch.reach(F64(@now - @framed_at) / 1000.0)))
  @listen()
}

fn Visit.record(edit self) {
  @catch_up()
  strike_each(edit @played, @looper.record())
  @listen()
}

fn Visit.strike(edit self, number: Int) {
  @catch_up()
  @looper.hear(number - 1, 17)
}

fn with_phrase(frames: [Int]) -> Visit {
  var visit = Visit { frames }
  visit.record()
  visit.wait(3000)
  for (number, rest) in [(1, 500), (3, 500), (4, 1000)] {
    visit.strike(number)
    visit.wait(rest)
  }

  visit.record()
  visit
}

// The notes of the next two seconds.
fn Visit.round(edit self) -> List<Text> {
  @heard.clear()
  @wait(2000)
  @heard.map(blow => blow.note)
}

test "the phrase goes round 30 times in 59.5 seconds, each blow within a frame of its moment" {
  frames = frame_mixes[each(0..3)]
  var visit = with_phrase(frames)
  expect visit.looper.length == 2000 and visit.heard == [Heard { at: 5000, number: 1, note: "A3" }]
  visit.wait(59_500)
  expect visit.heard.size == 90
  for i, blow in visit.heard {
    late = blow.at - (5000 + 2000 * (i / 3) + 500 * (i % 3))
    expect (blow.number, blow.note[..]) == [(1, "A3"), (3, "F♯4"), (4, "A4")][i % 3]
    expect 0 <= late < (frames.max() else 0)
  }

  expect visit.played.tray.in_bowls() == 2809
}

test "the phrase follows the bowls as they're tuned, taken away and put back" {
  var visit = with_phrase([10])
  visit.wait(1900)
  lower = reading.water_for_next_note(visit.played.tray.bowls[0], :lower)
  visit.played.tray.fill_to(0, lower)
  expect visit.round() == ["A♭3", "F♯4", "A4"]

  third = copy visit.played.tray.bowls[2]
  visit.played.tray.take_away(2)
  expect visit.round() == ["A♭3", "A4"]

  expect visit.played.tray.set_down(2, third.size, third.spot)
  visit.played.tray.fill_to(2, third.mark)
  expect visit.round() == ["A♭3", "F♯4", "A4"] and (visit.heard[1].at - 5000) % 2000 == 500
}
