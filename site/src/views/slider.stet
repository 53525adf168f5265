// A slider that a finger can scroll from. The browser's own jumps as soon as it's touched, so what
// it asks for is held back until the finger has tapped, or has gone along it.
import browser
import ../input/fingers { window_point }
import ../vector { Vector }

// It's free under a mouse or the keys, and once a finger is sliding it.
type Contact = free | undecided(from: Vector, asked: Int?) | scrolling

pub view Slider(level: Int, on.set: Int, ...input) {
  var contact = Contact.free

  fn land(event: PointerEvent) {
    @contact = if event.touch or event.pen { :undecided(window_point(event), none) } else { :free }
  }

  // The page may be scrolling already. If it's under another finger, this one had no pointerdown,
  // and if it's gliding by itself, the touch that stops it can't be canceled.
  fn start_touch(handle: EventHandle) {
    touch = browser.event_of(handle)?.as<TouchEvent>() else return
    stops_glide = touch.touches.size == 1 and not touch.cancelable
    if @contact == :free or stops_glide { @contact = :scrolling }
  }

  fn ask(wanted: Int) {
    match @contact {
      :free => on.set(wanted)
      :undecided(from, _) => @contact = :undecided(from, wanted)
      :scrolling => {}
    }
  }

  fn follow(event: PointerEvent) {
    :undecided(from, _) = @contact else return
    moved = window_point(event) - from
    if moved.length() <= fingers.slack { return }

    if moved.x.abs() > moved.y.abs() { allow() } else { @contact = :scrolling }
  }

  fn allow() {
    if replace(edit @contact, :free) is :undecided(_, some(asked)) { on.set(asked) }
  }

  <input
    type="range"
    value={level}
    on.input={ask(value)}
    on.pointerdown={land(event)}
    on.pointermove={follow(event)}
    on.pointerup={allow()}
    on.pointercancel={@contact = :scrolling}
    on.touchstart={start_touch(event.handle)}
    on.touchend={@contact = :free}
    on.touchcancel={@contact = :free}
    ...
  />
}
