// Keeps the player's tray and loop for their next visit, and passes trays on by links.
import browser
import router
import storage
import widgets/toasts
import ./cupboard { Setting }
import ./current
import ./saving
import ./session
import ./setup { Written }
import ./shelf

live saved = storage.slot<Text?>("tray", none)

var has_opened = false

// What this tab was playing when it last read or wrote the save. Anything else that's there isn't
// this tab's to overwrite.
var last_played: Written? = none

// This is none while the tab has a tuning that it has yet to save.
var saved_setting: Setting? = none

task open_tray {
  if @saved.value is some(text) and setup.read_back(text) is some(own) {
    _ = cupboard.swap_tray(own.tray, :own(own.looped))
    @last_played = Written.of(text)
  }

  if router.query("tray") is some(text) { open_link(text) }
  @has_opened = true
}

// The address is cleared, so that a reload shows what the player has done since.
fn open_link(text: Str) {
  router.replace("?")
  if setup.read_back(text) is some(shared) {
    cupboard.replace_tray(shared.tray, :own(shared.looped))
  } else {
    toasts.show("That link’s tray couldn’t be read.", kind: :warning)
  }
}

task save_tray {
  run while @has_opened
  restart on current.written, cupboard.setting

  if @saved_setting != cupboard.setting { @saved_setting = none }

  // A tab that was asleep may not have heard of another's save.
  @saved.read_again()
  (last, own) = (@saved.value.map(text => Written.of(text)), current.written)
  next = saving.successor(last, own, @saved_setting is none)
  if last is some(replaced) and shelf.needs_shelving(replaced, next, @last_played) {
    cupboard.shelve(replaced.text())
  }

  // Until the shelf is saved, what's here may be the only copy of a tray that was put away.
  if not cupboard.save_shelf() { return }

  if last != next { @saved.set(next.text()) }
  @last_played = own
  if not @saved.has_failed { @saved_setting = cupboard.setting }
}

// A link or a reload takes the page away, and only a layer that has closed is saved.
task close_recording_on_leaving {
  loop {
    await Window.wait_for(["pagehide"])
    session.close_recording()
  }
}

pub action share() {
  skip if running

  link = "{window.location.origin}{window.location.pathname}?tray={current.text}"
  if await Clipboard.write(link) {
    toasts.show("A link to this tray is on your clipboard.", kind: :success)
  } else {
    toasts.show("Copy this link to share your tray: {link}", duration: 0s)
  }
}
