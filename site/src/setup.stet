// A tray with its loop, as it's saved, linked and shelved. Its text is the tray's, and then a tilde
// and the loop's if there is one.
import ./arrangement
import ./chords { Chord }
import ./looper { Loop }
import ./notation
import ./tray { Tray }

pub data Setup { tray: Tray, looped: Loop? = none }

const written_chords = Chord.all.map(chord => (chord, arrangement.write(chord.tray())))

pub fn chord_written_as(text: Str) -> Chord? {
  written_chords.first_where(((_, chord_text)) => chord_text == text)?.0
}

// What follows the tray's text. It's written apart, since it's long and seldom changes.
pub fn loop_suffix(looped: Loop?) -> Text {
  if looped is some(it) { "~{notation.write(it)}" } else { "" }
}

pub fn read_back(text: Str) -> Setup? {
  (tray_text, loop_text) = text.cut('~')
  tray = try arrangement.read_back(tray_text)
  looped = loop_text else return Setup { tray }
  Setup { tray, looped: try notation.read_back(looped) }
}

// Whether one text has a tuning or a loop that would be lost if the other took its place. A chord
// isn't lost, since it can always be chosen again.
pub fn needs_keeping(replaced: Str, successor: Str) -> Bool {
  (tuning, looped) = replaced.cut('~')
  (next_tuning, next_looped) = successor.cut('~')
  (tuning != next_tuning and chord_written_as(tuning) is none)
    or (looped is not none and looped != next_looped)
}
