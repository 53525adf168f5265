// Changes which bowls are on the tray, and keeps the trays that are put away.
import storage
import widgets/toasts
import ./arrangement
import ./chords { Chord }
import ./performer
import ./pitch
import ./session
import ./shelf { Shelf }
import ./sizes { BowlSize }
import ./tray { Seat, Tray }
import ./vector { Vector }

const written_chords = Chord.all.map(chord => (chord, arrangement.write(chord.tray())))

pub live written = arrangement.write(session.instrument.tray)

// This is none once the player has changed anything.
pub live chord = chord_written_as(@written)

live stored = storage.slot("shelf", Shelf())
pub live shelved = @stored.value.trays

fn chord_written_as(text: Str) -> Chord? {
  written_chords.first_where(((_, chord_text)) => chord_text == text)?.0
}

// A chord needs no keeping, since it can always be chosen again.
pub fn put_away(text: Text) {
  if chord_written_as(text) is none { @stored.change(shelf => shelf.add(text)) }
}

// If the browser had no room for the shelf, this tries again.
pub fn save_shelf() -> Bool {
  if @stored.has_failed {
    @stored.change(_ => {})
  }

  not @stored.has_failed
}

pub fn choose(take chosen: Tray) {
  replace_tray(chosen)
  performer.strike_all(:page)
}

pub fn replace_tray(take laid: Tray) {
  if @chord is none and arrangement.write(laid) != @written {
    offer_tray_back(session.instrument.tray)
  }

  swap_tray(laid)
}

pub fn swap_tray(take laid: Tray) {
  if arrangement.write(laid) != @written { put_away(@written) }
  session.lay_out(laid)

  // A bowl can only be put back on the tray that it came from.
  take_away.stop()
}

action offer_tray_back(own: Tray) {
  restart if running

  if await toasts.show_with_button("Your own tuning was put away, under the chords.", "Undo") {
    swap_tray(own)
  }
}

// A new bowl goes toward the front, where it can be seen.
pub fn add(size: BowlSize) {
  _ = set_down(size, Vector { y: 170.0 }, pitch.water_for(size, chords.usual_note(size)), none)
}

fn set_down(size: BowlSize, wish: Vector, water: Int, own_seat: Seat?) -> Bool {
  if session.add_bowl(size, wish, water, own_seat) { return true }

  toasts.show("There’s no room for that bowl. Move the others, or take one away.", kind: :warning)
  false
}

pub action take_away(seat: Seat) {
  overlap if running

  bowl = copy (session.instrument.tray.bowls.get(seat) else return)
  session.take_away(seat)
  while await toasts.show_with_button("Bowl {seat + 1} was emptied onto the tray.", "Put it back") {
    if set_down(bowl.size, bowl.spot.vector(), bowl.mark, seat) { return }
  }
}
