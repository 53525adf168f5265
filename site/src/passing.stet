// The words in which the tray's claims say what happens to water as time passes. None of this runs.
import ./bowl { Bowl, Seconds }
import ./drop { Drop }
import ./footprint { covers }
import ./tray { Seat, Splash }
import ./vector { Vector }

// A bowl once it has sloshed and spilled for a moment. A claim can't make a call that edits, so
// this makes it on a copy.
pub fn sloshed(bowl: Bowl, seconds: Seconds, tilt: Vector) -> Bowl {
  var moved = copy bowl
  moved.advance(seconds, tilt)
  _ = moved.spill(seconds)
  moved
}

// A drop once it has flown for a moment.
pub fn flown(drop: Drop, seconds: Seconds) -> Drop {
  var moved = copy drop
  moved.advance(seconds)
  moved
}

pub spec fn is_down(drop: Drop) -> Bool { drop.progress >= 1.0 }

// Whether a drop comes down inside this bowl, having left another.
pub spec fn is_bound_for(drop: Drop, seat: Seat, bowl: Bowl) -> Bool {
  seat != drop.source and covers(bowl, drop.to.x, drop.to.y, 1)
}

// The bowl has gained as much of `amount` as fits, and its water lies as it did.
pub spec fn has_caught(was: Bowl, now: Bowl, amount: Int) -> Bool {
  now.water == min(was.water + amount, was.size.capacity) and identical(now.slosh, was.slosh)
}

// The milliliters that have come down inside a bowl.
pub spec fn caught_by(splashes: [Splash], seat: Seat, bowl: Bowl) -> Int {
  splashes.sum(splash => if is_bound_for(splash.drop, seat, bowl) { splash.drop.amount } else { 0 })
}

// The milliliters from one seat's bowl that are in the air, and those that have landed.
pub spec fn carried_from(drops: [Drop], seat: Seat) -> Int {
  drops.sum(drop => if drop.source == seat { drop.amount } else { 0 })
}

pub spec fn landed_from(splashes: [Splash], seat: Seat) -> Int {
  splashes.sum(splash => if splash.drop.source == seat { splash.drop.amount } else { 0 })
}

// Whether this very drop is still in the air, or has just landed.
pub spec fn is_among(drop: Drop, drops: [Drop], splashes: [Splash]) -> Bool {
  drops.count_of(drop) > 0 or any splash in splashes { identical(splash.drop, drop) }
}
