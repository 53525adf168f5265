// A record of the last few seconds' pitches, which the page draws like a piano roll.
import ./instrument { Instrument }
import ./notes { semitone }
import ./pitch { Tones }
import ./tray { Seat }

pub const span_seconds = 5.0

// Columns are kept at least this many seconds apart, so that a fast screen has no more to draw.
const spacing = 0.016

// A little room is left below the deepest swoop, and above the highest bowl.
const room_below = 1 * semitone
const room_above = 2 * semitone

pub data Sung { tones: Tones, strength: F64 }
pub data Column { age: F64, voices: Map<Seat, Sung> }

// The newest column is last. `low` and `high` are the pitches at the score's foot and head.
pub data Score { columns: List<Column> = [], low: Int = 55 * semitone, high: Int = 79 * semitone }

pub fn Score.record(edit self, seconds: F64, played: Instrument) {
  var voices = Map<Seat, Sung>()
  for seat, bowl in played.tray.bowls {
    voices[seat] = Sung {
      tones: bowl.tones(),
      strength: played.ringing.get(seat)?.strength else 0.0,
    }
  }

  @fit(played, if @columns.is_empty() { 1.0 } else { min(8.0 * seconds, 1.0) })

  // Flat lines look the same however far they scroll, so they're left alone, and needn't be
  // redrawn.
  if not @columns.is_empty() and @columns.all(column => column.voices == voices) { return }

  for edit column in @columns { column.age += seconds }

  if @columns.size > 2
      and @columns[@columns.size - 2].age - @columns[@columns.size - 1].age < spacing {
    _ = @columns.pop()
  }

  @columns.push(Column { age: 0.0, voices })
  while @columns.size > 2 and @columns[1].age > span_seconds { _ = @columns.remove(0) }
}

// Moves the score's edges a part of the way to where they'd hold every bowl.
fn Score.fit(edit self, played: Instrument, part: F64) {
  pitches = played.tray.bowls.values()
    .flat_map(bowl => [bowl.resting_pitch(), bowl.marked_pitch(), bowl.deepest_pitch()])
  lowest = notes.nearest(pitches.min() else return) * semitone
  highest = notes.nearest(pitches.max() else return) * semitone
  @low = eased(@low, lowest - room_below, part)
  @high = eased(@high, highest + room_above, part)
}

fn eased(from: Int, to: Int, part: F64) -> Int {
  to - (F64(to - from) * (1.0 - part)).to_int_clamped()
}

// How far down the score a pitch is, from 0 to 1.
pub fn Score.depth_of(self, pitch: Int) -> F64 { F64(@high - pitch) / F64(@high - @low) }
