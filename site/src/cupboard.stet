// Changes which bowls are on the tray, and offers to undo whatever loses the player's work.
import widgets/toasts
import ./arrangement
import ./chords { Chord }
import ./performer
import ./pitch
import ./session
import ./sizes { BowlSize }
import ./tray { Seat, Tray }
import ./vector { Vector }

const written_chords = Chord.all.map(chord => (chord, arrangement.write(chord.tray())))

pub live written = arrangement.write(session.instrument.tray)

// This is none once the player has changed anything.
pub live chord = written_chords.first_where(((_, text)) => text == @written)?.0

pub fn choose(chosen: Chord) {
  replace_tray(chosen.tray())
  performer.strike_all()
}

pub fn replace_tray(take laid: Tray) {
  if @chord is none and arrangement.write(laid) != @written {
    offer_tray_back(session.instrument.tray)
  }

  session.lay_out(laid)
}

action offer_tray_back(own: Tray) {
  restart if running

  if await toasts.show_with_button("Your own tuning was put away.", "Undo") { session.lay_out(own) }
}

// A new bowl goes toward the front, where it can be seen.
pub fn add(size: BowlSize) {
  set_down(size, Vector { y: 170.0 }, pitch.water_for(size, chords.usual_note(size)))
}

fn set_down(size: BowlSize, wish: Vector, water: Int) {
  if not session.add_bowl(size, wish, water) {
    toasts.show("There’s no room for that bowl. Move the others, or take one away.", kind: :warning)
  }
}

pub action take_away(seat: Seat) {
  overlap if running

  bowl = copy (session.instrument.tray.bowls.get(seat) else return)
  session.take_away(seat)
  if await toasts.show_with_button("Bowl {seat + 1} was emptied onto the tray.", "Put it back") {
    set_down(bowl.size, bowl.spot.vector(), bowl.mark)
  }
}
