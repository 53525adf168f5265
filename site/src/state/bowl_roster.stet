// Changes which bowls are on the tray: adds one, takes one away, and offers to put that back.
import widgets/toasts
import ../chords
import ../pitch
import ../sizes { BowlSize }
import ../tray { Seat }
import ../vector { Vector }
import ./replacing
import ./session

// A new bowl goes toward the front, where it can be seen.
pub fn add(size: BowlSize) {
  _ = set_down(size, Vector { y: 170.0 }, pitch.water_for(size, chords.usual_note(size)), none)
}

fn set_down(size: BowlSize, wish: Vector, water: Int, own_seat: Seat?) -> Bool {
  if session.add_bowl(size, wish, water, own_seat) { return true }

  toasts.show("There’s no room for that bowl. Move the others, or take one away.", kind: :warning)
  false
}

pub action take_away(seat: Seat) {
  overlap if running

  bowl = copy (session.instrument.tray.bowls.get(seat) else return)
  session.take_away(seat)
  while await toasts.show_with_button("Bowl {seat + 1} was emptied onto the tray.", "Put it back") {
    if set_down(bowl.size, bowl.spot.vector(), bowl.mark, seat) { return }
  }
}

// A bowl can only be put back on the tray that it came from.
task end_offers {
  restart on replacing.trays_swapped

  take_away.stop()
}
