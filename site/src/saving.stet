// Decides what a tab saves, when another may have saved since it last did.
import ./arrangement
import ./setup { Written }

// `own` is what the tab plays, and `is_tuned` is whether the player has set that tuning since the
// tab last saved.
pub fn successor(saved: Written?, own: Written, is_tuned: Bool) -> Written {
  claim result.looped == own.looped
  claim if is_tuned { result == own }

  // A loop never replaces a saved tuning that could be played, or is saved with one that can't.
  claim if not is_tuned and saved is some(last) and can_be_read(last.tuning) {
    result.tuning == last.tuning
  }

  claim result.tuning == own.tuning or can_be_read(result.tuning)

  match saved {
    some(last) if not is_tuned and can_be_read(last.tuning) => Written {
      ..own,
      tuning: last.tuning,
    }
    else => own
  }
}

fn can_be_read(tuning: Str) -> Bool { arrangement.read_back(tuning) is not none }
