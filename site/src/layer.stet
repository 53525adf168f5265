// What the player played in one round of the loop. Times are whole milliseconds into the round.
import ./tray { Seat }

pub const shortest = 1000
pub const longest = 30_000
pub const max_blows = 100

pub type Length = Int where shortest <= it <= longest
pub type Position = Int where 0 <= it < longest

// A blow's force is kept in twentieths, which is exact for every blow that a player can make.
pub const full_force = 20
pub type Force = Int where 0 <= it <= full_force

pub data Blow { at: Position, seat: Seat, force: Force }

pub fn Blow.strength(self) -> F64 { F64(@force) / F64(full_force) }

// `strength` runs from 0 to 1.
pub fn force_of(strength: F64) -> Force {
  (strength * F64(full_force)).round().to_int_clamped(0, full_force)
}

// The blows are in the order in which they were played.
pub data Layer { blows: List<Blow> = [] }

pub fn Layer.is_full(self) -> Bool { @blows.size >= max_blows }

expect Blow { at: 0, seat: 0, force: force_of(0.85) }.strength() == 0.85
expect Blow { at: 0, seat: 0, force: force_of(0.7) }.strength() == 0.7
