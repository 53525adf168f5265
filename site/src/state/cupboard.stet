// Changes which bowls and which tuning are on the tray, and keeps the trays that are put away.
import storage
import widgets/toasts
import ../arrangement
import ../chords
import ../looper { Removed }
import ../pitch
import ../setup { Setup }
import ../shelf { Shelf }
import ../sizes { BowlSize }
import ../tray { Seat, Tray }
import ../vector { Vector }
import ./current
import ./looping
import ./session { TrayLoop }

live stored = storage.slot("shelf", Shelf())
pub live shelved = @stored.value.trays

pub fn shelve(text: Text) { @stored.change(it => it.add(text)) }

// Makes a change, and shelves the setup that it replaced if that would be lost. Returns what it
// shelved.
fn shelve_what_is_lost(change: fn()) -> Setup? {
  own = Setup { tray: session.instrument.tray, looped: session.looped }
  replaced = current.written
  change()
  if not shelf.needs_shelving(replaced, current.written) { return none }

  shelve(replaced.text())
  own
}

// If the browser had no room for the shelf, this tries again.
pub fn save_shelf() -> Bool {
  if @stored.has_failed {
    @stored.change(_ => {})
  }

  not @stored.has_failed
}

pub fn replace_tray(take laid: Tray, tray_loop: TrayLoop) {
  if swap_tray(laid, tray_loop) is some(own) { offer_back(own, what_went(own)) }
}

// Returns what was put away, if anything was.
pub fn swap_tray(take laid: Tray, tray_loop: TrayLoop) -> Setup? {
  session.close_recording()

  // A bowl can only be put back on the tray that it came from, and a layer in its own loop.
  take_away.stop()
  if tray_loop is :own(_) { looping.remove.stop() }

  shelve_what_is_lost(() => session.lay_out(laid, tray_loop))
}

// This replaces only the tuning. It's the same tray and loop afterward, so a recording stays open.
pub fn keep_chord() {
  own = shelve_what_is_lost(() => session.keep_chord()) else return
  offer_back(own, "earlier tuning was")
}

// A layer whose loop has gone brings that back, and so replaces any that was begun since.
pub fn put_layer_back(removed: Removed) {
  if session.looper.has_loop_of(removed) { return session.put_layer_back(removed) }

  session.close_recording()
  own = shelve_what_is_lost(() => session.put_layer_back(removed)) else return
  offer_back(own, what_went(own))
}

fn what_went(own: Setup) -> Text {
  if own.looped is none {
    "own tuning was"
  } else if setup.chord_written_as(arrangement.write(own.tray)) is none {
    "tuning and its loop were"
  } else {
    "loop was"
  }
}

action offer_back(own: Setup, what: Text) {
  restart if running

  if await toasts.show_with_button("Your {what} put away, under the chords.", "Undo") {
    _ = swap_tray(own.tray, :own(own.looped))
  }
}

// A new bowl goes toward the front, where it can be seen.
pub fn add(size: BowlSize) {
  _ = set_down(size, Vector { y: 170.0 }, pitch.water_for(size, chords.usual_note(size)), none)
}

fn set_down(size: BowlSize, wish: Vector, water: Int, own_seat: Seat?) -> Bool {
  if session.add_bowl(size, wish, water, own_seat) { return true }

  toasts.show("There’s no room for that bowl. Move the others, or take one away.", kind: :warning)
  false
}

pub action take_away(seat: Seat) {
  overlap if running

  bowl = copy (session.instrument.tray.bowls.get(seat) else return)
  session.take_away(seat)
  while await toasts.show_with_button("Bowl {seat + 1} was emptied onto the tray.", "Put it back") {
    if set_down(bowl.size, bowl.spot.vector(), bowl.mark, seat) { return }
  }
}
