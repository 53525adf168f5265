// What it means for bowls to overlap, said of the points that they cover. The tray decides by the
// distances between their middles, so a slip in its formulas would break these proofs.
import ./bowl { Bowl }
import ./tray { Seat, Tray }

// Whether a point is inside a bowl's rim. It's `x / parts` and `y / parts` millimeters from the
// tray's middle, so it can be placed as finely as we like.
pub spec fn covers(bowl: Bowl, x: Int, y: Int, parts: Int) -> Bool {
  is_shorter(x - bowl.spot.x * parts, y - bowl.spot.y * parts, bowl.size.radius * parts)
}

spec fn is_shorter(x: Int, y: Int, length: Int) -> Bool { x * x + y * y < length * length }

pub proof fn no_point_is_in_two_bowls(on: Tray, a: Seat, b: Seat, x: Int, y: Int, parts: Int) {
  require on.bowls.has(a), on.bowls.has(b), a != b, parts > 0
  claim not (covers(on.bowls[a], x, y, parts) and covers(on.bowls[b], x, y, parts))

  (first, second) = (on.bowls[a], on.bowls[b])
  if covers(first, x, y, parts) and covers(second, x, y, parts) {
    no_way_is_shorter_than_straight(
      first.spot.x * parts - x,
      first.spot.y * parts - y,
      first.size.radius * parts,
      x - second.spot.x * parts,
      y - second.spot.y * parts,
      second.size.radius * parts,
    )
    scale_is_ignored(
      first.spot.x - second.spot.x,
      first.spot.y - second.spot.y,
      first.size.radius + second.size.radius,
      parts,
    )
  }
}

pub proof fn no_bowl_hangs_over_the_edge(on: Tray, seat: Seat, x: Int, y: Int, parts: Int) {
  require on.bowls.has(seat), parts > 0, covers(on.bowls[seat], x, y, parts)
  claim is_shorter(x, y, tray.radius * parts)

  bowl = on.bowls[seat]
  gap = tray.radius - bowl.size.radius
  (middle_x, middle_y) = (bowl.spot.x * parts, bowl.spot.y * parts)
  no_way_is_shorter_than_straight(
    x - middle_x,
    y - middle_y,
    bowl.size.radius * parts,
    middle_x,
    middle_y,
    gap * parts,
  )
}

// The triangle inequality, for a step that's shorter than `a` and one that's no longer than `b`.
proof fn no_way_is_shorter_than_straight(ax: Int, ay: Int, a: Int, bx: Int, by: Int, b: Int) {
  require a > 0, b > 0, is_shorter(ax, ay, a), bx * bx + by * by <= b * b
  claim is_shorter(ax + bx, ay + by, a + b)

  (dot, cross) = (ax * bx + ay * by, ax * by - ay * bx)

  // A square is never negative, so the dot product is at most the product of the lengths.
  prove dot * dot + cross * cross == (ax * ax + ay * ay) * (bx * bx + by * by)
  prove (ax * ax + ay * ay) * (bx * bx + by * by) <= (a * a) * (b * b)
  roots_keep_their_order(dot, a * b)
}

proof fn roots_keep_their_order(low: Int, high: Int) {
  require high >= 0, low * low <= high * high
  claim low <= high
}

proof fn scale_is_ignored(x: Int, y: Int, length: Int, parts: Int) {
  require parts > 0
  claim is_shorter(x * parts, y * parts, length * parts) == is_shorter(x, y, length)
}
