// A slider that a finger can scroll from. The browser's own jumps as soon as it's touched, so what
// it asks for is held back until the finger has tapped, or has gone along it.
import browser
import ../fingers { window_point }
import ../vector { Vector }

// It's free under a mouse or the keys, and once a finger is sliding it.
type Contact = free | undecided(from: Vector, asked: Int?) | scrolling

pub view Slider(level: Int, on.set: Int, ...input) {
  var contact = Contact.free

  fn land(event: PointerEvent) {
    @contact = if event.touch or event.pen { :undecided(window_point(event), none) } else { :free }
  }

  fn ask(wanted: Int) {
    match @contact {
      :free => on.set(wanted)
      :undecided(from, _) => @contact = :undecided(from, wanted)
      :scrolling => {}
    }
  }

  fn follow(event: PointerEvent) {
    :undecided(from, _) = @contact else return
    moved = window_point(event) - from
    if moved.length() <= fingers.slack { return }

    if moved.x.abs() > moved.y.abs() { allow() } else { @contact = :scrolling }
  }

  fn allow() {
    if replace(edit @contact, :free) is :undecided(_, some(asked)) { on.set(asked) }
  }

  <input
    type="range"
    value={level}
    on.input={ask(value)}
    on.pointerdown={land(event)}
    on.pointermove={follow(event)}
    on.pointerup={allow()}
    on.pointercancel={@contact = :scrolling}
    // A touch can't be canceled if the page is still gliding, and then it's there to stop that.
    on.touchstart={if browser.event_of(event.handle)?.cancelable == false { @contact = :scrolling }}
    on.touchend={@contact = :free}
    on.touchcancel={@contact = :free}
    ...
  />
}
