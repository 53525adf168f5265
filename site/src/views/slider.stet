// A slider that a finger can scroll from.
import ../input/fingers

pub view Slider(level: Int, on.set: Int, ...input) {
  live touch = fingers.slider_touch(on.set: on.set(value))

  <input
    type="range"
    value={level}
    on.input={@touch.ask(value)}
    on.pointerdown={@touch.land(event.handle)}
    on.pointermove={@touch.follow(event.handle)}
    on.pointerup={@touch.allow()}
    on.pointercancel={@touch.begin_scrolling()}
    on.touchstart={@touch.start_touch(event.handle)}
    on.touchend={@touch.end_touch()}
    on.touchcancel={@touch.end_touch()}
    ...
  />
}
