// What the player's pointers and arrow keys are doing to the tray.
import browser
import ./camera { Camera }
import ./session
import ./sound/speaker
import ./vector { Vector }

// A press only takes hold of the tray once it has moved this many pixels, so that a tap doesn't
// stop a swing.
const slack = 6.0

// Dragging this many of the tray's millimeters tilts it as far as it goes.
const full_drag = 150.0

type Grip = pressed(at: Vector) | tilting(from: Vector, tilt_before: Vector, tilt: Vector)

// Each finger has its own grip.
var grips = Map<Int, Grip>()
var held_keys = Set<Text>()

// The tilt that the player is holding, if they are.
pub live tilt: Vector? = dragged_tilt() else keyed_tilt()

fn dragged_tilt() -> Vector? {
  for _, grip in @grips {
    if grip is :tilting(_, _, held) { return held }
  }

  none
}

fn keyed_tilt() -> Vector? {
  if @held_keys.is_empty() { return none }
  Vector { x: axis("ArrowLeft", "ArrowRight"), y: axis("ArrowUp", "ArrowDown") }
}

fn axis(backward: Str, forward: Str) -> F64 {
  (if @held_keys.has(forward) { 1.0 } else { 0.0 })
    - (if @held_keys.has(backward) { 1.0 } else { 0.0 })
}

fn camera_for(event: PointerEvent) -> Camera {
  Camera(event.width, event.height, session.instrument.swing.tilt())
}

fn point_of(event: PointerEvent) -> Vector { Vector { x: event.x, y: event.y } }

pub fn press(event: PointerEvent) {
  if event.button != 0 { return }
  @grips[event.id] = :pressed(point_of(event))
  seat = camera_for(event).seat_at(session.instrument.tray, point_of(event)) else return
  session.strike(seat)
}

pub fn move(event: PointerEvent) {
  grip = @grips.get(event.id) else return
  point = point_of(event)
  match grip {
    :pressed(at) => {
      if (point - at).length() > slack and dragged_tilt() is none {
        drag_tray(event, at, session.instrument.swing.tilt())
      }
    }
    :tilting(from, tilt_before, _) => drag_tray(event, from, tilt_before)
  }
}

fn drag_tray(event: PointerEvent, from: Vector, tilt_before: Vector) {
  dragged = (point_of(event) - from) / (full_drag * camera_for(event).scale)
  @grips[event.id] = :tilting(from, tilt_before, tilt_before + dragged)
}

pub fn lift(event: PointerEvent) {
  @grips.swap_remove(event.id)

  // A phone doesn't allow sound until the first finger has been lifted.
  speaker.wake()
}

pub fn hold_key(event: KeyEvent) {
  // A slider, a select or a menu that has the focus keeps its own arrow keys.
  is_taken = document.active_element?.closest("input, select, [role=menu]") is not none
  if not event.key.starts_with("Arrow") or is_taken or event.alt or event.meta { return }

  event.prevent_default()
  @held_keys.add(event.key)
}

pub fn release_key(event: KeyEvent) { @held_keys.swap_remove(event.key) }

// A key or a button that's let go in another window is never reported.
task let_go_on_leaving {
  loop {
    await Window.wait_for(["blur"])
    @held_keys = Set<Text>()
    @grips.clear()
  }
}
