// Decides what a tab saves, when another may have saved since it last did.
import ./arrangement
import ./setup { Written }

// What a tab knows of its own saves.
pub type History {
  // What it was playing when it last read or wrote the save. Anything else that's there isn't its
  // to overwrite.
  pub readonly last_played: Written? = none,
  // Whether the player has set its tuning since it last saved. Opening the page counts as that.
  pub readonly is_tuned: Bool = true,
}
  // Only a save makes it forget that it was tuned.
  claim every method except [note_save] { @is_tuned or not old @is_tuned }

pub fn History.new(take restored: Written? = none) -> History { History { last_played: restored } }

// A choice from the menu sets the tuning, even if the tab already had those bowls.
pub fn History.note_choice(edit self) { @is_tuned = true }

// So does any change to the bowls, even one that's undone before it can be saved.
pub fn History.note_playing(edit self, own: Written) {
  if own.tuning != @last_played?.tuning { @is_tuned = true }
}

// A tuning that there was no room for still has to be saved.
pub fn History.note_save(edit self, take own: Written, has_failed: Bool) {
  @last_played = own
  if not has_failed { @is_tuned = false }
}

// What a tab that plays `own` puts in the place of `saved`.
pub fn successor(saved: Written?, own: Written, is_tuned: Bool) -> Written {
  claim result.looped == own.looped
  claim if is_tuned { result == own }

  // A loop never replaces a saved tuning that could be played, or is saved with one that can't.
  claim if not is_tuned and saved is some(last) and can_be_read(last.tuning) {
    result.tuning == last.tuning
  }

  claim result.tuning == own.tuning or can_be_read(result.tuning)

  match saved {
    some(last) if not is_tuned and can_be_read(last.tuning) => Written {
      ..own,
      tuning: last.tuning,
    }
    else => own
  }
}

fn can_be_read(tuning: Str) -> Bool { arrangement.read_back(tuning) is not none }
