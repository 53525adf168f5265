// Keeps the player's tray for their next visit, and passes trays on by links.
import browser
import router
import storage
import widgets/toasts
import ./arrangement
import ./cupboard
import ./session

live saved = storage.slot<Text?>("tray", none)

var has_opened = false

task open_tray {
  if @saved.value is some(text) and arrangement.read_back(text) is some(own) {
    session.lay_out(own)
  }

  if router.query("tray") is some(text) { open_link(text) }
  @has_opened = true
}

// The address is cleared, so that a reload shows what the player has done since.
fn open_link(text: Str) {
  router.replace("?")
  if arrangement.read_back(text) is some(shared) {
    cupboard.replace_tray(shared)
  } else {
    toasts.show("That link’s tray couldn’t be read.", kind: :warning)
  }
}

task save_tray {
  run while @has_opened
  restart on cupboard.written

  if @saved.value != cupboard.written { @saved.set(cupboard.written) }
}

pub action share() {
  skip if running

  link = "{window.location.origin}{window.location.pathname}?tray={cupboard.written}"
  if await Clipboard.write(link) {
    toasts.show("A link to this tray is on your clipboard.", kind: :success)
  } else {
    toasts.show("Copy this link to share your tray: {link}", duration: 0s)
  }
}
