// Pitches, and the names that musicians give them.

// A pitch is a whole number of tenths of a cent above MIDI's note 0, so that rules about which of
// two is higher are exact. A note is a MIDI number, such as 60 for middle C.
pub const semitone = 1000
pub const cent = 10

const letters: List<Text> = ["C", "C♯", "D", "E♭", "E", "F", "F♯", "G", "A♭", "A", "B♭", "B"]

pub fn hertz(pitch: Int) -> F64 {
  440.0 * (F64(pitch - 69 * semitone) / F64(12 * semitone)).exp2()
}

pub fn nearest(pitch: Int) -> Int { (pitch + semitone / 2).floor_div(semitone) }

// Rounds a difference between two pitches to whole cents.
pub fn cents(interval: Int) -> Int { (interval + cent / 2).floor_div(cent) }

pub fn name(note: Int) -> Text { "{letters[note.floor_mod(12)]}{note.floor_div(12) - 1}" }

expect hertz(69_000) == 440.0 and hertz(57_000) == 220.0
expect hertz(60_000).is_near(261.626, 0.001)
expect nearest(60_499) == 60 and nearest(60_500) == 61 and nearest(59_501) == 60
expect cents(14) == 1 and cents(16) == 2 and cents(-16) == -2
expect name(60) == "C4" and name(59) == "B3" and name(70) == "B♭4"

// The claims about pitches stop at `hertz`. This range is wider than any bowl's at any lean.
test "a higher pitch is always more hertz, and an octave is twice as many" {
  for pitch in -24 * semitone..96 * semitone {
    expect hertz(pitch) < hertz(pitch + 1)
    expect (hertz(pitch + 12 * semitone) / hertz(pitch)).is_near(2.0, 1e-9)
  }
}
