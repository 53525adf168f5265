// What the player's pointers and arrow keys are doing to the tray.
import browser
import ./camera { Camera }
import ./fingers { window_point }
import ./flow { Flow }
import ./sound/speaker
import ./state/session
import ./tray { Seat }
import ./vector { Vector }

// A press only takes hold of the tray once it has moved this many pixels, so that a tap doesn't
// stop a swing.
const slack = 6.0

// Dragging this many of the tray's millimeters tilts it as far as it goes.
const full_drag = 150.0

// An arrow key pushes a bowl this many millimeters, or one with Shift. It tilts the tray all the
// way, or this part of it with Shift.
const key_step = 5
const slight_tilt = 0.25

// These keep their own arrow keys while they have the focus.
const arrow_key_users = "input, [aria-haspopup], [role=menu], [role=listbox]"

pub table Tool | label: Str | hint: Str {
  mallet       | "Mallet"   | "Tap a bowl. Drag the tray to rock it while it rings."
  jug          | "Jug"      | "Hold a bowl to pour water in, and lower its note."
  siphon       | "Siphon"   | "Hold a bowl to drain it onto the tray, and raise its note."
  move         | "Move"     | "Drag a bowl to choose which neighbors it spills into."
}

// A grip's points are measured from the window, so that scrolling under a pointer isn't a drag.
type Grip =
  | pressed(at: Vector)
  | tilting(from: Vector, tilt_before: Vector, tilt: Vector)
  | flowing(Flow)
  | carrying(seat: Seat, offset: Vector, corner: Vector)

pub var tool = Tool.mallet
pub var is_over_bowl = false

// Each finger has its own grip.
var grips = Map<Int, Grip>()
var held_keys = Set<Text>()
var is_shift_held = false
var picked: Seat? = none

// The bowl that the arrow keys are moving. Without one, they tilt the tray.
pub live keyed_bowl: Seat? = if @picked is some(seat) and session.instrument.tray.bowls.has(seat) {
  seat
} else {
  none
}

// The tilt that the player is holding, if they are.
pub live tilt: Vector? = dragged_tilt() else keyed_tilt()

pub live flows =
  @grips.values().filter_map(grip => if grip is :flowing(flow) { flow } else { none })

pub fn pick_up(chosen: Tool) {
  @tool = chosen
  @picked = none
}

// With Move in the hand, a bowl's number also gives it the arrow keys.
pub fn press_number(seat: Seat) {
  session.strike_by_hand(seat)
  if @tool == :move and session.instrument.tray.bowls.has(seat) {
    @picked = seat
    Window.focus("tray")
  }
}

fn dragged_tilt() -> Vector? {
  for _, grip in @grips {
    if grip is :tilting(_, _, held) { return held }
  }

  none
}

fn keyed_tilt() -> Vector? {
  if @held_keys.is_empty() { return none }

  var held = Vector {}
  for key in @held_keys { held += direction_of(key) }

  if @is_shift_held { held * slight_tilt } else { held }
}

table direction_of(key: Str) -> Vector {
  "ArrowLeft"  => Vector { x: -1.0 }
  "ArrowRight" => Vector { x: 1.0 }
  "ArrowUp"    => Vector { y: -1.0 }
  "ArrowDown"  => Vector { y: 1.0 }
  else         => Vector {}
}

fn camera_for(event: PointerEvent) -> Camera {
  Camera(event.width, event.height, session.instrument.swing.tilt())
}

fn point_of(event: PointerEvent) -> Vector { Vector { x: event.x, y: event.y } }

fn seat_under(event: PointerEvent) -> Seat? {
  camera_for(event).seat_at(session.instrument.tray, point_of(event))
}

// `corner` is where the picture was in the window, when the pointer went down.
fn place_under(event: PointerEvent, corner: Vector) -> Vector {
  camera_for(event).place_at(window_point(event) - corner, 0.0)
}

// Whatever is in the hand, a press beside the bowls can take hold of the tray.
pub fn press(event: PointerEvent) {
  if event.button != 0 { return }

  @grips[event.id] = :pressed(window_point(event))
  seat = seat_under(event) else return
  match @tool {
    :mallet => session.strike_by_hand(seat)
    :jug => start_flow(event, Flow { seat, way: :jug })
    :siphon => start_flow(event, Flow { seat, way: :siphon })
    :move => {
      corner = window_point(event) - point_of(event)
      offset = session.instrument.tray.bowls[seat].spot.vector() - place_under(event, corner)
      @grips[event.id] = :carrying(seat, offset, corner)
    }
  }
}

// Even a press that's over before the next frame moves one milliliter.
fn start_flow(event: PointerEvent, flow: Flow) {
  @grips[event.id] = :flowing(flow)
  session.run_water(flow.seat, flow.way, 1)
}

pub fn run_flows(seconds: F64) {
  for id in @grips.keys() {
    :flowing(held) = @grips[id] else continue
    capacity = session.instrument.tray.bowls.get(held.seat)?.size.capacity else continue
    var flow = held
    session.run_water(flow.seat, flow.way, flow.advance(seconds, capacity))
    @grips[id] = :flowing(flow)
  }
}

pub fn move(event: PointerEvent) {
  grip = @grips.get(event.id) else {
    @is_over_bowl = seat_under(event) is not none
    return
  }

  match grip {
    :pressed(at) => {
      if (window_point(event) - at).length() > slack and dragged_tilt() is none {
        drag_tray(event, at, (keyed_tilt() else Vector {}).limited_to(1.0))
      }
    }
    :tilting(from, tilt_before, _) => drag_tray(event, from, tilt_before)
    :carrying(seat, offset, corner) => session.slide(seat, place_under(event, corner) + offset)
    :flowing(_) => {}
  }
}

// `tilt_before` is what the arrow keys held as the drag began.
fn drag_tray(event: PointerEvent, from: Vector, tilt_before: Vector) {
  dragged = (window_point(event) - from) / (full_drag * camera_for(event).scale)
  @grips[event.id] = :tilting(from, tilt_before, tilt_before + dragged)
}

pub fn lift(event: PointerEvent) {
  @grips.swap_remove(event.id)

  // A phone doesn't allow sound until the first finger has been lifted.
  speaker.wake()
}

pub fn hold_key(event: KeyEvent) {
  @is_shift_held = event.shift
  is_taken = document.active_element?.closest(arrow_key_users) is not none
  if not event.key.starts_with("Arrow") or is_taken or event.alt or event.meta { return }

  event.prevent_default()
  if @keyed_bowl is some(seat) {
    session.push(seat, direction_of(event.key), if event.shift { 1 } else { key_step })
  } else {
    @held_keys.add(event.key)
  }
}

pub fn release_key(event: KeyEvent) {
  @is_shift_held = event.shift
  @held_keys.swap_remove(event.key)
}

pub fn let_go() {
  @held_keys = Set<Text>()
  @grips.clear()
}

// The loop hears of a tilt as it changes, and not at the next frame.
task report_tilt {
  restart on @tilt

  session.hold(@tilt)
}

// A key or a button that's let go in another window is never reported.
task let_go_on_leaving {
  loop {
    await Window.wait_for(["blur"])
    let_go()
  }
}
