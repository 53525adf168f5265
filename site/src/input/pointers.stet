// What a mouse, a pen or a finger does on the picture of the tray.
import browser
import ../camera { Camera }
import ../flow { Flow }
import ../sound/speaker
import ../state/session
import ../tray { Seat }
import ../vector { Vector }
import ./tools

// A press only takes hold of the tray once it has moved this many pixels, so that a tap doesn't
// stop a swing.
const drag_threshold = 6.0

// Dragging this many of the tray's millimeters tilts it as far as it goes.
const full_drag = 150.0

// A grip's points are measured from the window, so that scrolling under a pointer isn't a drag.
type Grip =
  | pressed(at: Vector)
  | tilting(from: Vector, tilt_before: Vector, tilt: Vector)
  | flowing(Flow)
  | carrying(seat: Seat, offset: Vector, corner: Vector)

pub var is_over_bowl = false

// Each finger has its own grip.
var grips = Map<Int, Grip>()

// The tilt that a drag is holding, if one is. Only one grip tilts the tray at a time.
pub live tilt: Vector? = dragged_tilt()

pub live flows =
  @grips.values().filter_map(grip => if grip is :flowing(flow) { flow } else { none })

fn dragged_tilt() -> Vector? {
  for _, grip in @grips {
    if grip is :tilting(_, _, held) { return held }
  }

  none
}

fn camera_for(event: PointerEvent) -> Camera {
  Camera(event.width, event.height, session.instrument.swing.tilt())
}

fn canvas_point(event: PointerEvent) -> Vector { Vector { x: event.x, y: event.y } }

// Scrolling doesn't change this one.
fn window_point(event: PointerEvent) -> Vector { Vector { x: event.client_x, y: event.client_y } }

fn seat_under(event: PointerEvent) -> Seat? {
  camera_for(event).seat_at(session.instrument.tray, canvas_point(event))
}

// `corner` is where the picture was in the window, when the pointer went down.
fn place_under(event: PointerEvent, corner: Vector) -> Vector {
  camera_for(event).place_at(window_point(event) - corner, 0.0)
}

// Whatever is in the hand, a press beside the bowls can take hold of the tray.
pub fn press(event: PointerEvent) {
  if event.button != 0 { return }

  @grips[event.id] = :pressed(window_point(event))
  seat = seat_under(event) else return
  match tools.tool {
    :mallet => session.strike_by_hand(seat)
    :jug => start_flow(event, Flow { seat, way: :jug })
    :siphon => start_flow(event, Flow { seat, way: :siphon })
    :move => {
      corner = window_point(event) - canvas_point(event)
      offset = session.instrument.tray.bowls[seat].spot.vector() - place_under(event, corner)
      @grips[event.id] = :carrying(seat, offset, corner)
    }
  }
}

// Even a press that's over before the next frame moves one milliliter.
fn start_flow(event: PointerEvent, flow: Flow) {
  @grips[event.id] = :flowing(flow)
  session.run_water(flow.seat, flow.way, 1)
}

pub fn run_flows(seconds: F64) {
  for id in @grips.keys() {
    :flowing(held) = @grips[id] else continue
    capacity = session.instrument.tray.bowls.get(held.seat)?.size.capacity else continue
    var flow = held
    session.run_water(flow.seat, flow.way, flow.advance(seconds, capacity))
    @grips[id] = :flowing(flow)
  }
}

// A drag starts from `keyed_tilt`, which is what the arrow keys hold.
pub fn move(event: PointerEvent, keyed_tilt: Vector?) {
  grip = @grips.get(event.id) else {
    @is_over_bowl = seat_under(event) is not none
    return
  }

  match grip {
    :pressed(at) => {
      if (window_point(event) - at).length() > drag_threshold and @tilt is none {
        drag_tray(event, at, (keyed_tilt else Vector {}).limited_to(1.0))
      }
    }
    :tilting(from, tilt_before, _) => drag_tray(event, from, tilt_before)
    :carrying(seat, offset, corner) => session.slide(seat, place_under(event, corner) + offset)
    :flowing(_) => {}
  }
}

// `tilt_before` is what the arrow keys held as the drag began.
fn drag_tray(event: PointerEvent, from: Vector, tilt_before: Vector) {
  dragged = (window_point(event) - from) / (full_drag * camera_for(event).scale)
  @grips[event.id] = :tilting(from, tilt_before, tilt_before + dragged)
}

pub fn lift(event: PointerEvent) {
  @grips.swap_remove(event.id)

  // A phone doesn't allow sound until the first finger has been lifted.
  speaker.wake()
}

pub fn let_go() { @grips.clear() }
