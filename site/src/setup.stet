// A tray with its loop, and the text in which that's saved, linked and shelved.
import ./arrangement
import ./chords { Chord }
import ./looper { Loop }
import ./notation
import ./tray { Tray }

pub data Setup { tray: Tray, looped: Loop? = none }

// A setup's text is the tray's, and then a tilde and the loop's if there is one. The parts can be
// compared even if they can't be read, as when a later version wrote them.
pub data Written { tuning: Text, looped: Text? }

pub fn Written.of(text: Str) -> Written {
  (tuning, looped) = text.cut('~')
  Written { tuning, looped }
}

pub fn Written.text(self) -> Text {
  if @looped is some(looped) { "{@tuning}~{looped}" } else { @tuning }
}

pub fn read_back(text: Str) -> Setup? {
  written = Written.of(text)
  tray = try arrangement.read_back(written.tuning)
  looped = written.looped else return Setup { tray }
  Setup { tray, looped: try notation.read_back(looped) }
}

const written_chords = Chord.all.map(chord => (chord, arrangement.write(chord.tray())))

pub fn chord_written_as(tuning: Str) -> Chord? {
  written_chords.first_where(((_, chord_text)) => chord_text == tuning)?.0
}
