// Keeps the player's tray and loop for their next visit, and passes trays on by links.
import browser
import router
import storage
import widgets/toasts
import ./cupboard
import ./current
import ./saving { History }
import ./session
import ./setup { Written }
import ./shelf

live saved = storage.slot<Text?>("tray", none)

var has_opened = false
var history = History()

task open_tray {
  if @saved.value is some(text) and setup.read_back(text) is some(own) {
    _ = cupboard.swap_tray(own.tray, :own(own.looped))
    @history = History(restored: Written.of(text))
  }

  if router.query("tray") is some(text) { open_link(text) }
  @has_opened = true
}

// The address is cleared, so that a reload shows what the player has done since.
fn open_link(text: Str) {
  router.replace("?")
  if setup.read_back(text) is some(shared) {
    cupboard.replace_tray(shared.tray, :own(shared.looped))
  } else {
    toasts.show("That link’s tray couldn’t be read.", kind: :warning)
  }
}

task save_tray {
  run while @has_opened
  restart on current.written

  own = current.written
  @history.note_playing(own)

  // A tab that was asleep may not have heard of another's save.
  @saved.read_again()
  last = @saved.value.map(text => Written.of(text))
  next = saving.successor(last, own, @history.is_tuned)
  if last is some(replaced) and shelf.needs_shelving(replaced, next, @history.last_played) {
    cupboard.shelve(replaced.text())
  }

  // Until the shelf is saved, what's here may be the only copy of a tray that was put away.
  if not cupboard.save_shelf() { return }

  if last != next { @saved.set(next.text()) }
  @history.note_save(own, @saved.has_failed)
}

// A choice from the menu is saved even if it changes nothing in this tab.
pub fn save_choice() {
  @history.note_choice()
  save_tray.restart()
}

// A link or a reload takes the page away, and only a layer that has closed is saved.
task close_recording_on_leaving {
  loop {
    await Window.wait_for(["pagehide"])
    session.close_recording()
  }
}

pub action share() {
  skip if running

  link = "{window.location.origin}{window.location.pathname}?tray={current.text}"
  if await Clipboard.write(link) {
    toasts.show("A link to this tray is on your clipboard.", kind: :success)
  } else {
    toasts.show("Copy this link to share your tray: {link}", duration: 0s)
  }
}
