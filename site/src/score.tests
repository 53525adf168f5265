import ./bowl { Spot }
import ./chords { Chord }
import ./sizes { BowlSize }
import ./swing { Sway }
import ./tray { Tray }
import ./vector { Vector }

fn record(edit score: Score, edit played: Instrument, hand: Vector?, tenths: Int) {
  for _ in 0..tenths {
    played.advance(0.1, hand, Sway {})
    score.record(0.1, played)
  }
}

// At a lean of 0.46, the first chord's A3 swoops to 51.2, and the unison's G4 to 59.6.
test "the score spans the chord, and follows it when it changes" {
  var score = Score {}, played = Instrument { tray: Chord.major.tray() }
  record(edit score, edit played, none, 1)
  expect (score.low, score.high) == (50_000, 78_000) and score.depth_of(71_000) == 0.25

  played.tray = Chord.unison.tray()
  record(edit score, edit played, none, 20)
  expect (score.low, score.high) == (59_000, 69_000)
}

test "it keeps five seconds of what the bowls sang" {
  var score = Score {}, played = Instrument { tray: Chord.major.tray() }
  played.strike(1, 1.0)
  record(edit score, edit played, Vector { x: 0.5 }, 80)
  newest = score.columns.last() else panic("something was recorded")
  expect newest.voices[1].tones == played.tray.bowls[1].tones()
  expect newest.voices[1].strength > 0.0 and newest.voices[0].strength == 0.0
  expect 5.0 < score.columns[0].age < 5.2
}

test "it stands still while nothing happens" {
  var score = Score {}, played = Instrument { tray: Chord.major.tray() }
  record(edit score, edit played, none, 1)
  before = copy score
  record(edit score, edit played, none, 10)
  expect score == before
}

test "a very fast screen doesn't crowd the score" {
  var score = Score {}, played = Instrument { tray: Chord.major.tray() }
  played.strike(0, 1.0)
  for _ in 0..1500 {
    played.advance(0.004, none, Sway {})
    score.record(0.004, played)
  }

  expect 240 < score.columns.size < 320
}

test "the lowest bowl stays on the score while it's rocked at its own rate" {
  var score = Score {}, played = Instrument { tray: Chord.fourths.tray() }
  for _ in 0..100 {
    played.advance(0.1, none, Sway { pattern: :rock, per_minute: 53 })
    score.record(0.1, played)
    expect score.depth_of(played.tray.bowls[0].tones().lower) < 1.0
  }
}

test "both tones of any bowl are on the score, however the tray is thrown about" (
  size: BowlSize,
  fullness: u8,
  jolts: List<(i8, i8)>,
) {
  var tray = Tray()
  expect tray.set_down(0, size, Spot { x: 0, y: 0 })
  tray.pour(0, size.capacity * fullness / 255)
  var score = Score {}, played = Instrument { tray }
  for (x, y) in jolts {
    for _ in 0..5 {
      record(edit score, edit played, Vector { x: F64(x), y: F64(y) } / 50.0, 1)
      tones = played.tray.bowls[0].tones()
      expect 0.0 < score.depth_of(tones.upper) and score.depth_of(tones.lower) < 1.0
    }
  }
}
