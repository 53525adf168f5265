// What a tuner would say about the bowls.
import ./bowl { Bowl }
import ./notes
import ./pitch
import ./sizes { BowlSize }
import ./tray { Seat, Tray }

// Whole milliliters can miss a note by five cents, so a bowl that's this close counts as on it.
const near_enough = 6 * notes.cent

pub data Reading {
  key seat: Seat,
  size: BowlSize,
  water: Int,
  note: Int,
  cents: Int,  // How sharp of its note it is at rest.
  sloshes_a_minute: Int,
}

pub fn readings(tray: Tray) -> List<Reading> {
  tray.seats().map(seat => read_bowl(seat, tray.bowls[seat]))
}

fn read_bowl(seat: Seat, bowl: Bowl) -> Reading {
  note = bowl.note()
  Reading {
    seat,
    size: bowl.size,
    water: bowl.water,
    note,
    cents: notes.cents(bowl.resting_pitch() - note * notes.semitone),
    sloshes_a_minute: (bowl.slosh_rate() * 60.0).round().to_int_clamped(),
  }
}

pub fn Reading.cents_text(self) -> Text {
  if @cents > 0 { "+{@cents}¢" } else if @cents < 0 { "−{-@cents}¢" } else { "±0¢" }
}

// How many cents the furthest bowl has wandered from where the player tuned it.
pub fn widest_drift(tray: Tray) -> Int {
  drifts = tray.bowls.map((_, bowl) => (bowl.resting_pitch() - bowl.marked_pitch()).abs())
  notes.cents(drifts.max() else 0)
}

pub type Direction = lower | higher

// The water that would take a bowl to the next whole note.
pub fn water_for_next_note(bowl: Bowl, direction: Direction) -> Int {
  note = match direction {
    :lower => (bowl.resting_pitch() - near_enough).floor_div(notes.semitone)
    :higher => (bowl.resting_pitch() + near_enough).ceil_div(notes.semitone)
  }

  pitch.water_for(bowl.size, note)
}
