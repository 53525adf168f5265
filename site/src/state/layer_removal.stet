// Removes a layer from the loop, and offers to put it back.
import widgets/toasts
import ../looper { Removed }
import ./loop_limits
import ./replacing
import ./session

pub action remove(index: Size) {
  overlap if running

  removed = session.remove_layer(index)
  while await toasts.show_with_button("Layer {index + 1} was removed.", "Undo") {
    if session.looper.has_room_for(removed) {
      put_back(removed)
      return
    }

    loop_limits.say_no_room()
  }
}

// A layer whose loop has gone brings that back, and so replaces any that was begun since.
fn put_back(removed: Removed) {
  if session.looper.has_loop_of(removed) { return session.put_layer_back(removed) }

  session.close_recording()
  own = replacing.shelve_what_is_lost(() => session.put_layer_back(removed)) else return
  replacing.offer_undo(own, replacing.what_went(own))
}

// A layer can't be put back once another tray has brought its own loop, or none.
task end_offers {
  restart on replacing.loops_swapped

  remove.stop()
}
