// Trays that are already laid out and tuned.
import math { tau }
import ./pitch
import ./placing
import ./sizes { BowlSize }
import ./tray { Tray }
import ./vector { Vector }

pub table Chord | label: Str        | notes: [Int] {
  major         | "D major"         | [57, 62, 66, 69, 74, 76]
  minor         | "A minor"         | [57, 60, 64, 69, 71, 76]
  pentatonic    | "Pentatonic"      | [60, 62, 64, 67, 69, 72, 76]
  hirajoshi     | "Hirajōshi"       | [57, 64, 65, 69, 71, 72, 76]
  fourths       | "Stacked fourths" | [55, 60, 65, 70, 75, 80]
  unison        | "All on one note" | [67, 67, 67, 67, 67, 67, 67]
  empty         | "Empty tray"      | []
}

// A bowl that's tuned this many semitones below its dry note is about half full, which is enough
// to swoop well and to spill when it's pushed.
const usual_sag = 4

// The lowest bowl stands in the middle, and the rest go round behind it from left to right.
pub fn Chord.tray(self) -> Tray {
  var laid = Tray()
  for i, note in @notes {
    size = size_for(note)
    wish = if i == 0 {
      Vector {}
    } else {
      turn = (F64(i) - F64(@notes.size) / 2.0) / 6.0 - 0.25
      Vector.polar(F64(size_for(@notes[0]).radius + size.radius + 5), tau * turn)
    }

    seat = placing.add_bowl(edit laid, size, wish) else panic("a chord's bowls fit on the tray")
    laid.fill_to(seat, pitch.water_for(size, note))
  }

  laid
}

fn size_for(note: Int) -> BowlSize {
  BowlSize.all.min_by(size => (size.dry_note - usual_sag - note).abs())
    else panic("there are bowls")
}

// The note that a bowl is tuned to when it's first set down.
pub fn usual_note(size: BowlSize) -> Int { size.dry_note - usual_sag }
