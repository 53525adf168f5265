// Keep, which makes the chord as it stands the tuning.
import ./replacing
import ./session

// This replaces only the tuning. It's the same tray and loop afterward, so a recording stays open.
pub fn keep_and_offer_undo() {
  own = replacing.shelve_what_is_lost(() => session.keep_chord()) else return
  replacing.offer_undo(own, "earlier tuning was")
}
