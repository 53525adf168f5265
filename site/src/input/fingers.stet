// Tells a finger's tap from its swipe, and lets any finger press a button. A browser sends no click
// for a tap that shares the screen with another finger, as when one is holding the tray.
import browser
import ../vector { Vector }

// A finger that stays within this many pixels is tapping. A browser starts to scroll before that.
pub const slack = 16.0

data Tap { button: HTMLElement, from: Vector }

var taps = Map<Int, Tap>()

// Whether a second finger has landed since the screen was last clear.
var is_shared = false

// Where a pointer is in the window, which scrolling doesn't change.
pub fn window_point(event: PointerEvent) -> Vector {
  Vector { x: event.client_x, y: event.client_y }
}

// The window hears a touch before a dialog or a menu can keep it.
task listen {
  window.on_pointerdown(event => land(event), capture: true)
  window.on_pointerup(event => lift(event), capture: true)
  window.on_pointercancel(event => { @taps.swap_remove(event.pointer_id) }, capture: true)
  window.on_touchend(event => refuse_second_click(event), capture: true)
}

fn button_under(event: browser.Event) -> HTMLElement? {
  event.target?.as<browser.Element>()?.closest("button")?.as<HTMLElement>()
}

fn point_of(event: browser.PointerEvent) -> Vector {
  Vector { x: event.client_x, y: event.client_y }
}

fn land(event: browser.PointerEvent) {
  if event.pointer_type != "touch" { return }

  @is_shared = not event.is_primary
  button = button_under(event) else return
  @taps[event.pointer_id] = Tap { button, from: point_of(event) }
}

action lift(event: browser.PointerEvent) {
  overlap if running

  tap = @taps.swap_remove(event.pointer_id) else return
  if @is_shared and (point_of(event) - tap.from).length() <= slack { await tap.button.click() }
}

// If a browser did send its own click for such a tap, the button would be pressed twice.
fn refuse_second_click(event: TouchEvent) {
  if @is_shared and event.cancelable and button_under(event) is not none { event.prevent_default() }
}
