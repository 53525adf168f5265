// Tells a finger's tap from its swipe.
import ./vector { Vector }

// A finger that stays within this many pixels is tapping. A browser starts to scroll before that.
pub const slack = 16.0

// Where a pointer is in the window, which scrolling doesn't change.
pub fn window_point(event: PointerEvent) -> Vector {
  Vector { x: event.client_x, y: event.client_y }
}
