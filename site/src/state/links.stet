// Passes a tray on by a link, and opens the one that's in the page's address.
import browser
import router
import widgets/toasts
import ../setup
import ./current
import ./replacing

pub action share() {
  skip if running

  link = "{window.location.origin}{window.location.pathname}?tray={current.text}"
  if await Clipboard.write(link) {
    toasts.show("A link to this tray is on your clipboard.", kind: :success)
  } else {
    toasts.show("Copy this link to share your tray: {link}", duration: 0s)
  }
}

// The address is cleared, so that a reload shows what the player has done since.
pub fn open_from_address() {
  text = router.query("tray") else return
  router.replace("?")
  if setup.read_back(text) is some(shared) {
    replacing.swap_and_offer_undo(shared.tray, :own(shared.looped))
  } else {
    toasts.show("That link’s tray couldn’t be read.", kind: :warning)
  }
}
