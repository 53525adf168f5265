// Tells a finger's tap from its swipe, on a button and on a slider.
import browser
import ../vector { Vector }

// A finger that stays within this many pixels is tapping. A browser starts to scroll before that.
const tap_radius = 16.0

// This is measured in the window, so scrolling doesn't change it.
fn travel(landing: browser.PointerEvent, now: browser.PointerEvent) -> Vector {
  Vector { x: now.client_x - landing.client_x, y: now.client_y - landing.client_y }
}

fn is_tap(moved: Vector) -> Bool { moved.length() <= tap_radius }

data Tap { button: HTMLElement, landing: browser.PointerEvent }

var taps = Map<Int, Tap>()

// Whether a second finger has landed since the screen was last clear.
var is_shared = false

// A browser sends no click for a tap that shares the screen with another finger, as when one is
// holding the tray, so this does. The window hears a touch before a dialog or a menu can keep it.
task press_buttons {
  window.on_pointerdown(event => begin_tap(event), capture: true)
  window.on_pointerup(event => end_tap(event), capture: true)
  window.on_pointercancel(event => { @taps.swap_remove(event.pointer_id) }, capture: true)
  window.on_touchend(event => refuse_second_click(event), capture: true)
}

fn button_under(event: browser.Event) -> HTMLElement? {
  event.target?.as<browser.Element>()?.closest("button")?.as<HTMLElement>()
}

fn begin_tap(event: browser.PointerEvent) {
  if event.pointer_type != "touch" { return }

  @is_shared = not event.is_primary
  button = button_under(event) else return
  @taps[event.pointer_id] = Tap { button, landing: event }
}

action end_tap(event: browser.PointerEvent) {
  overlap if running

  tap = @taps.swap_remove(event.pointer_id) else return
  if @is_shared and is_tap(travel(tap.landing, event)) { await tap.button.click() }
}

// If a browser did send its own click for such a tap, the button would be pressed twice.
fn refuse_second_click(event: TouchEvent) {
  if @is_shared and event.cancelable and button_under(event) is not none { event.prevent_default() }
}

// A slider is free under a mouse or the keys, and once a finger is sliding it.
type Contact = free | undecided(landing: browser.PointerEvent, asked: Int?) | scrolling

// The browser's own slider jumps as soon as it's touched. This holds back the level that it asks
// for, until the finger has tapped, or has gone along it.
pub helper slider_touch(on.set: Int) {
  var contact = Contact.free

  pub fn land(handle: EventHandle) {
    event = pointer_of(handle) else return
    @contact = if event.pointer_type is "touch" | "pen" { :undecided(event, none) } else { :free }
  }

  // The page may be scrolling already. If it's under another finger, this one had no pointerdown,
  // and if it's gliding by itself, the touch that stops it can't be canceled.
  pub fn start_touch(handle: EventHandle) {
    touch = browser.event_of(handle)?.as<TouchEvent>() else return
    stops_glide = touch.touches.size == 1 and not touch.cancelable
    if @contact is :free or stops_glide { @contact = :scrolling }
  }

  pub fn ask(wanted: Int) {
    match @contact {
      :free => on.set(wanted)
      :undecided(landing, _) => @contact = :undecided(landing, wanted)
      :scrolling => {}
    }
  }

  pub fn follow(handle: EventHandle) {
    :undecided(landing, _) = @contact else return
    moved = travel(landing, pointer_of(handle) else return)
    if is_tap(moved) { return }

    if moved.x.abs() > moved.y.abs() { allow() } else { @contact = :scrolling }
  }

  pub fn allow() {
    if replace(edit @contact, :free) is :undecided(_, some(asked)) { on.set(asked) }
  }

  pub fn begin_scrolling() { @contact = :scrolling }
  pub fn end_touch() { @contact = :free }
}

fn pointer_of(handle: EventHandle) -> browser.PointerEvent? {
  browser.event_of(handle)?.as<browser.PointerEvent>()
}
