// Replaces what's being played without losing it: the old setup is shelved, and offered by Undo.
import widgets/toasts
import ../arrangement
import ../setup { Setup }
import ../shelf
import ../tray { Tray }
import ./current
import ./session { TrayLoop }
import ./stored_shelf

// An offer to put back a bowl or a layer watches these, and ends when its tray or its loop has
// gone.
pub var trays_swapped = 0
pub var loops_swapped = 0

pub fn swap_and_offer_undo(take laid: Tray, tray_loop: TrayLoop) {
  if swap_and_shelve(laid, tray_loop) is some(own) { offer_undo(own, what_went(own)) }
}

// Returns what was shelved, if anything was.
pub fn swap_and_shelve(take laid: Tray, tray_loop: TrayLoop) -> Setup? {
  session.close_recording()
  @trays_swapped += 1
  if tray_loop is :own(_) { @loops_swapped += 1 }

  shelve_what_is_lost(() => session.overwrite_tray(laid, tray_loop))
}

// Makes a change, and shelves the setup that it replaced if that would be lost. Returns what it
// shelved.
pub fn shelve_what_is_lost(change: fn()) -> Setup? {
  own = Setup { tray: session.instrument.tray, looped: session.looped }
  replaced = current.written
  change()
  if not shelf.needs_shelving(replaced, current.written) { return none }

  stored_shelf.add(replaced)
  own
}

pub fn what_went(own: Setup) -> Text {
  if own.looped is none {
    "own tuning was"
  } else if setup.chord_written_as(arrangement.write(own.tray)) is none {
    "tuning and its loop were"
  } else {
    "loop was"
  }
}

pub action offer_undo(own: Setup, what: Text) {
  restart if running

  if await toasts.show_with_button("Your {what} put away, under the chords.", "Undo") {
    _ = swap_and_shelve(own.tray, :own(own.looped))
  }
}
