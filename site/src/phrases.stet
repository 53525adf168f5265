// Makes up music for the page to play by itself.
import random { Rng }
import ./tray { Seat, Tray }

// `force` runs from 0 to 1, and `rest` is the wait before the next stroke.
pub data Stroke { seat: Seat, force: F64, rest: Duration }

fn low_to_high(tray: Tray) -> List<Seat> {
  tray.seats().sorted_by(seat => tray.bowls[seat].resting_pitch())
}

// Every bowl in quick turn, from the lowest up.
pub fn roll(tray: Tray) -> List<Stroke> {
  low_to_high(tray).map(seat => Stroke { seat, force: 0.7, rest: 85ms })
}

// A few notes that step up and down the chord, often over its lowest.
pub fn tune(tray: Tray, edit rng: Rng) -> List<Stroke> {
  seats = low_to_high(tray)
  bass = seats.first() else return []
  var strokes = List<Stroke>(), at = rng.below(seats.size)
  if at > 0 and rng.chance(0.6) { strokes.push(Stroke { seat: bass, force: 0.8, rest: 30ms }) }

  for _ in 0..3 + rng.below(4) {
    rest = 240ms * [1, 2, 2, 3, 4][rng.below(5)]
    strokes.push(Stroke { seat: seats[at], force: 0.45 + 0.4 * rng.float(), rest })
    at = (at + [-2, -1, 1, 1, 2][rng.below(5)]).floor_mod(seats.size)
  }

  strokes
}
