// Saves the tray and the loop as they change, and brings them back on the next visit.
import browser
import storage
import ../saving { History }
import ../setup { Written }
import ../shelf
import ./current
import ./replacing
import ./session
import ./stored_shelf

live saved = storage.slot<Text?>("tray", none)

var has_started = false
var history = History()

pub fn restore() {
  text = @saved.value else return
  own = setup.read_back(text) else return
  _ = replacing.swap_and_shelve(own.tray, :own(own.looped))
  @history = History(restored: Written.of(text))
}

pub fn start() { @has_started = true }

task save_tray {
  run while @has_started
  restart on current.written

  own = current.written
  @history.note_playing(own)

  // A tab that was asleep may not have heard of another's save.
  @saved.read_again()
  last = @saved.value.map(text => Written.of(text))
  next = saving.successor(last, own, @history.is_tuned)
  if last is some(replaced) and shelf.needs_shelving(replaced, next, @history.last_played) {
    stored_shelf.add(replaced)
  }

  // Until the shelf is saved, what's here may be the only copy of a tray that was put away.
  if not stored_shelf.ensure_saved() { return }

  if last != next { @saved.set(next.text()) }
  @history.note_save(own, @saved.has_failed)
}

// A choice from the menu is saved even if it changes nothing in this tab.
pub fn save_choice() {
  @history.note_choice()
  save_tray.restart()
}

// A link or a reload takes the page away, and only a layer that has closed is saved.
task close_recording_on_leaving {
  loop {
    await Window.wait_for(["pagehide"])
    session.close_recording()
  }
}
