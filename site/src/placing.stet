// Finds room on the tray. This only proposes a spot, and the tray decides whether it will do.
import math { tau }
import ./bowl { Spot }
import ./sizes { BowlSize }
import ./tray { Seat, Tray }
import ./vector { Vector }

const ring_spacing = 3

// A free spot that's close to `wish`, found by trying wider and wider rings round it.
pub fn room_near(on: Tray, seat: Seat, size: BowlSize, wish: Vector) -> Spot? {
  claim if result is some(spot) { on.has_room(seat, size, spot) }
  claim if result is none {
    every spot: Spot { not on.has_room(seat, size, spot) }
  }

  middle = wish.limited_to(F64(tray.radius - size.radius))
  for ring in 0..2 * tray.radius / ring_spacing {
    tries = 1 + 4 * ring
    for i in 0..tries {
      spot = Spot.near(middle + Vector.polar(F64(ring * ring_spacing), tau * F64(i) / F64(tries)))
      if on.has_room(seat, size, spot) { return spot }
    }
  }

  // The rings can step over a gap that's only just wide enough.
  nearest_of_all(on, seat, size, middle)
}

// Tries every millimeter of the tray, which is too slow to begin with.
fn nearest_of_all(on: Tray, seat: Seat, size: BowlSize, wish: Vector) -> Spot? {
  reach = tray.radius - size.radius
  var clear = List<Spot>()
  for x in -reach..=reach {
    invariant every spot in clear { on.has_room(seat, size, spot) }
    invariant if clear.is_empty() {
      every spot: Spot { spot.x >= x or not on.has_room(seat, size, spot) }
    }

    for y in -reach..=reach {
      invariant every spot in clear { on.has_room(seat, size, spot) }
      invariant if clear.is_empty() {
        every spot: Spot {
          spot.x > x or (spot.x == x and spot.y >= y) or not on.has_room(seat, size, spot)
        }
      }

      if on.has_room(seat, size, Spot { x, y }) { clear.push(Spot { x, y }) }
    }
  }

  clear.min_by(spot => (spot.vector() - wish).length())
}

// Where a push takes a bowl: up to `step` millimeters in a direction that's 1 long. If it can't
// move at all, it's lifted over whatever is in the way, so that no bowl is ever fenced in.
pub fn room_along(on: Tray, seat: Seat, direction: Vector, step: Int) -> Spot? {
  bowl = try on.bowls.get(seat)
  ahead =
    List.filled_by(2 * tray.radius, i => Spot.near(bowl.spot.vector() + direction * F64(i + 1)))
  ahead[..step].last_where(spot => on.has_room(seat, bowl.size, spot))
    else ahead[step..].first_where(spot => on.has_room(seat, bowl.size, spot))
}

// Sets down a dry bowl as close to `wish` as it fits, in `own_seat` if that's free. Returns none if
// the tray has no room for it.
pub fn add_bowl(edit on: Tray, size: BowlSize, wish: Vector, own_seat: Seat? = none) -> Seat? {
  seat = if own_seat is some(own) and not on.bowls.has(own) { own } else { try on.free_seat() }
  spot = try room_near(on, seat, size, wish)
  if on.set_down(seat, size, spot) { seat } else { none }
}
