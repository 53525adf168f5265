// What the player played in one round of the loop. Times are whole milliseconds into the round.
import ./tray { Seat }
import ./vector { Vector }

pub const shortest = 1000
pub const longest = 30_000
pub const max_blows = 100

pub type Length = Int where shortest <= it <= longest
pub type Position = Int where 0 <= it < longest

// A force runs from 0 to 1. It's kept in twentieths, which is exact for every blow that a player
// can make.
pub const full_force = 20
pub type Twentieths = Int where 0 <= it <= full_force

pub data Blow { at: Position, seat: Seat, twentieths: Twentieths }

pub fn Blow.force(self) -> F64 { F64(@twentieths) / F64(full_force) }

pub fn twentieths_of(force: F64) -> Twentieths {
  (force * F64(full_force)).round().to_int_clamped(0, full_force)
}

// A tilt is kept in steps, and a round has one in each slot of this many milliseconds. That's as
// fine as a link has room for. A quarter of a full tilt, which Shift gives, is a whole number of
// steps.
pub const slot_length = 50
pub const full_tilt = 28
pub type Steps = Int where -full_tilt <= it <= full_tilt

pub data Tilt { x: Steps, y: Steps }

// A drag can go on past the steepest tilt, and is then kept as the steepest in its direction.
pub fn Tilt.near(held: Vector) -> Tilt {
  scaled = held * (F64(full_tilt) / max(max(held.x.abs(), held.y.abs()), 1.0))
  Tilt {
    x: scaled.x.round().to_int_clamped(-full_tilt, full_tilt),
    y: scaled.y.round().to_int_clamped(-full_tilt, full_tilt),
  }
}

pub fn Tilt.vector(self) -> Vector { Vector { x: F64(@x), y: F64(@y) } / F64(full_tilt) }

// A slot takes the tilt that's held at its middle.
pub fn is_mid_slot(position: Position) -> Bool { position % slot_length == slot_length / 2 }

// The end of a round, if it's too short to have a middle, belongs to the slot before.
pub fn slots_in(length: Length) -> Int { (length + slot_length / 2 - 1) / slot_length }

pub fn slot_at(position: Position, length: Length) -> Size {
  // It's the slot that has this moment in it, or else the round's last. A slot is 50 milliseconds,
  // so its middle is 25 in, and the next one's is 75.
  claim 50 * result <= position and 50 * result + 25 < length
  claim position < 50 * result + 50 or length <= 50 * result + 75

  min(position / slot_length, slots_in(length) - 1)
}

// The blows are in the order in which they were played. The tilts stop at the last one that's held.
pub data Layer { blows: List<Blow> = [], tilts: List<Tilt?> = [], is_muted: Bool = false }

pub fn Layer.tilt_in(self, slot: Size) -> Tilt? {
  if slot < @tilts.size { @tilts[slot] } else { none }
}

pub fn Layer.set_tilt(edit self, slot: Size, tilt: Tilt) {
  if slot >= @tilts.size { @tilts.grow_by(slot + 1 - @tilts.size, none) }
  @tilts[slot] = tilt
}

pub fn Layer.is_full(self) -> Bool { @blows.size >= max_blows }

// Whether it keeps to a layer's limits, in a loop of this length.
pub fn Layer.fits(self, length: Length) -> Bool {
  @blows.size <= max_blows
    and @blows.all(blow => blow.at < length)
    and @tilts.size <= slots_in(length)
}

expect Blow { at: 0, seat: 0, twentieths: twentieths_of(0.85) }.force() == 0.85
expect Blow { at: 0, seat: 0, twentieths: twentieths_of(0.7) }.force() == 0.7

test "whatever the arrow keys hold is kept exactly" {
  held = Vector { x: each(-1.0, 0.0, 1.0), y: each(-1.0, 0.0, 1.0) } * each(1.0, 0.25)
  expect Tilt.near(held).vector() == held
}

expect Tilt.near(Vector { x: -4.0, y: 1.0 }) == Tilt { x: -28, y: 7 }
expect [slot_at(1999, 2000), slot_at(2024, 2025), slot_at(2025, 2026)] == [39, 39, 40]
