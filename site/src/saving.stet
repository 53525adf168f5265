// Decides what a tab saves, when another may have saved since it last did.
import ./arrangement
import ./setup

// The two parts of a setup's text.
pub data Parts { tuning: Text, looped: Text? }

pub fn Parts.of(text: Str) -> Parts {
  (tuning, looped) = text.cut('~')
  Parts { tuning, looped }
}

pub fn Parts.text(self) -> Text {
  if @looped is some(looped) { "{@tuning}~{looped}" } else { @tuning }
}

// `own` is what the tab plays, and `is_tuned` is whether the player has set that tuning since the
// tab last saved.
pub fn successor(saved: Parts?, own: Parts, is_tuned: Bool) -> Parts {
  claim result.looped == own.looped
  claim if is_tuned { result == own }

  // A loop never replaces a saved tuning that could be played, or is saved with one that can't.
  claim if not is_tuned and saved is some(last) and can_be_read(last.tuning) {
    result.tuning == last.tuning
  }

  claim result.tuning == own.tuning or can_be_read(result.tuning)

  match saved {
    some(last) if not is_tuned and can_be_read(last.tuning) => Parts { ..own, tuning: last.tuning }
    else => own
  }
}

fn can_be_read(tuning: Str) -> Bool { arrangement.read_back(tuning) is not none }

// Whether a save has to be shelved before `next` replaces it. `before` is what the tab was playing
// when it last saved. The player has changed that on purpose, or the cupboard has shelved it.
pub fn needs_shelving(saved: Parts, next: Parts, before: Parts?) -> Bool {
  // Another tab's tuning or loop is never just dropped, unless it's a plain chord.
  claim result
    or saved.looped is none
    or [next, before else next].any(it => it.looped == saved.looped)
  claim result
    or setup.chord_written_as(saved.tuning) is not none
    or [next, before else next].any(it => it.tuning == saved.tuning)

  // Changing only the tab's own loop doesn't fill the shelf.
  claim if saved.tuning == next.tuning and saved.looped == before?.looped { not result }

  keeps_tuning = saved.tuning == next.tuning
    or saved.tuning == before?.tuning
    or setup.chord_written_as(saved.tuning) is not none
  keeps_loop = saved.looped is none or saved.looped == next.looped or saved.looped == before?.looped
  not (keeps_tuning and keeps_loop)
}

test "a text comes back from its parts" (text: Text) { expect Parts.of(text).text() == text }
