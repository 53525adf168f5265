// The tray, the bowls on it, and the account of all their water.
import ./bowl { Bowl, Seconds, Spot }
import ./drop { Drop }
import ./footprint
import ./passing {
  carried_from, caught_by, flown, has_caught, is_among, is_bound_for, is_down, landed_from, sloshed,
}
import ./sizes { BowlSize }
import ./vector { Vector }

pub const radius = 285  // In millimeters.
pub const max_bowls = 7

// The lip stops a drop this many millimeters short of the tray's edge. The figure is only a margin,
// which leaves room to round the drop's spot, and to draw the drop on the wood and not over the
// lip.
const lip_margin = 8

// A bowl keeps its seat, which gives it a key, a color and a voice, for as long as it's on the
// tray.
pub type Seat = Int where 0 <= it < max_bowls

// An amount of water to move, in whole milliliters.
pub type Amount = Int where it >= 0

// A drop has landed, in the bowl of `seat` or else on the tray.
pub data Splash { drop: Drop, seat: Seat? }

pub type Tray {
  pub readonly bowls: Map<Seat, Bowl> = Map(),
  pub readonly drops: List<Drop> = [],
  pub readonly puddle: Int = 0,
  pub readonly total: Int = 0,  // All that has been poured, less all that has been mopped up.
  drops_thrown: Int = 0,
}
  // Every milliliter is somewhere.
  claim @total
    == @bowls.values().sum(bowl => bowl.water) + @drops.sum(drop => drop.amount) + @puddle
  claim @puddle >= 0
  // Water only comes from the jug, and only goes by the mop.
  claim every method except [pour, fill_to, retune] { @total <= old @total }
  claim every method except [mop] { @total >= old @total }
  // Water that has reached the tray stays there until it's mopped.
  claim every method except [mop] { @puddle >= old @puddle }
  // Nothing that the player does touches the water that's in the air.
  claim every pub method except [advance] { identical(@drops, old @drops) }
  // Only the player changes how the tray is arranged. A spill doesn't, and nor does retuning.
  claim every method except [set_down, slide, take_away, pour, siphon, fill_to, keep_chord] {
    is_arranged_alike(old self, self)
  }
  // The bowls stay on the tray, and never overlap.
  claim every _, bowl in @bowls { is_on_tray(bowl.size, bowl.spot) }
  claim every seat, bowl in @bowls {
    every other_seat, other in @bowls {
      seat == other_seat or is_apart(bowl.size, bowl.spot, other)
    }
  }

// The same bowls stand in the same places and have the same marks, wherever their water has gone.
pub spec fn is_arranged_alike(was: Tray, now: Tray) -> Bool {
  now.bowls.keys() == was.bowls.keys()
    and every seat, bowl in was.bowls { is_alike(bowl, now.bowls[seat]) }
}

spec fn is_alike(was: Bowl, now: Bowl) -> Bool {
  now.size == was.size and now.spot == was.spot and now.mark == was.mark
}

pub fn Tray.new() -> Tray { Tray {} }

pub fn Tray.in_bowls(self) -> Int { @bowls.values().sum(bowl => bowl.water) }
pub fn Tray.in_air(self) -> Int { @drops.sum(drop => drop.amount) }
pub fn Tray.seats(self) -> List<Seat> { @bowls.keys().sorted() }

pub fn Tray.is_as_tuned(self) -> Bool { @bowls.all((_, bowl) => bowl.water == bowl.mark) }

pub fn Tray.free_seat(self) -> Seat? {
  for seat in 0..max_bowls {
    if not @bowls.has(seat) { return seat }
  }

  none
}

fn is_on_tray(size: BowlSize, spot: Spot) -> Bool {
  reach = radius - size.radius
  spot.x * spot.x + spot.y * spot.y <= reach * reach
}

fn is_apart(size: BowlSize, spot: Spot, other: Bowl) -> Bool {
  (across, along) = (spot.x - other.spot.x, spot.y - other.spot.y)
  reach = size.radius + other.size.radius
  across * across + along * along >= reach * reach
}

// Whether a bowl for this seat could stand at `spot`. The seat's own bowl is never in the way.
pub fn Tray.has_room(self, seat: Seat, size: BowlSize, spot: Spot) -> Bool {
  is_on_tray(size, spot)
    and @bowls.all((other_seat, other) => other_seat == seat or is_apart(size, spot, other))
}

// Sets down a dry bowl. Returns false if the seat is taken, or there's no room.
pub fn Tray.set_down(edit self, seat: Seat, size: BowlSize, spot: Spot) -> Bool {
  claim result == (not (old @bowls).has(seat) and (old self).has_room(seat, size, spot))
  claim result == (@bowls.size == (old @bowls).size + 1)
  claim if result { identical(@bowls[seat], Bowl(size, spot)) } else { identical(self, old self) }
  claim are_others_untouched(old self, self, seat) and @puddle == old @puddle

  if @bowls.has(seat) or not @has_room(seat, size, spot) { return false }
  @bowls[seat] = Bowl(size, spot)
  true
}

spec fn are_others_untouched(was: Tray, now: Tray, seat: Seat) -> Bool {
  every other: Seat {
    other == seat or identical(now.bowls.get(other), was.bowls.get(other))
  }
}

// The bowl stays where it was if there's no room.
pub fn Tray.slide(edit self, seat: Seat, spot: Spot) {
  claim if (old @bowls).get(seat) is some(was) {
    now = @bowls[seat]
    now.spot == (if (old self).has_room(seat, was.size, spot) { spot } else { was.spot })
      and now.size == was.size
      and now.water == was.water
      and now.mark == was.mark
  }

  claim are_others_untouched(old self, self, seat) and @puddle == old @puddle

  size = @bowls.get(seat)?.size else return
  if @has_room(seat, size, spot) { @bowls[seat].move_to(spot) }
}

// A bowl is emptied onto the tray before it's taken away.
pub fn Tray.take_away(edit self, seat: Seat) {
  claim not @bowls.has(seat) and @puddle == old @puddle + (old self).water_in(seat)
  claim are_others_untouched(old self, self, seat)

  bowl = @bowls.swap_remove(seat) else return
  @puddle += bowl.water
}

pub fn Tray.water_in(self, seat: Seat) -> Int { @bowls.get(seat)?.water else 0 }

// Pours from the jug. What doesn't fit runs over onto the tray.
pub fn Tray.pour(edit self, seat: Seat, amount: Amount) {
  claim @total == old @total + if (old @bowls).has(seat) { amount } else { 0 }
  claim if (old @bowls).get(seat) is some(was) {
    @water_in(seat) == min(was.water + amount, was.size.capacity)
  }

  claim is_marked_anew(old self, self, seat) and are_others_untouched(old self, self, seat)
  claim every any_seat, was in old @bowls { is_no_higher(@bowls[any_seat], was) }

  edit bowl = @bowls.get(seat) else return
  @puddle += bowl.fill(amount)
  bowl.set_mark()
  @total += amount
}

// The seat's bowl is where it was, and its mark is at the water that it holds now.
spec fn is_marked_anew(was: Tray, now: Tray, seat: Seat) -> Bool {
  now.bowls.keys() == was.bowls.keys()
    and if was.bowls.get(seat) is some(before) {
      bowl = now.bowls[seat]
      bowl.size == before.size and bowl.spot == before.spot and bowl.mark == bowl.water
    }
}

spec fn is_no_higher(bowl: Bowl, was: Bowl) -> Bool {
  bowl.tones().upper <= was.tones().upper and bowl.tones().lower <= was.tones().lower
}

// Siphons water out of a bowl and onto the tray.
pub fn Tray.siphon(edit self, seat: Seat, amount: Amount) {
  claim @water_in(seat) == max((old self).water_in(seat) - amount, 0)
  claim is_marked_anew(old self, self, seat) and are_others_untouched(old self, self, seat)

  edit bowl = @bowls.get(seat) else return
  @puddle += bowl.drain(amount)
  bowl.set_mark()
}

// Pours or siphons until a bowl holds this much, or is full.
pub fn Tray.fill_to(edit self, seat: Seat, water: Amount) {
  claim if (old @bowls).get(seat) is some(was) { @water_in(seat) == min(water, was.size.capacity) }
  claim @puddle == old @puddle + max((old self).water_in(seat) - water, 0)
  claim is_marked_anew(old self, self, seat) and are_others_untouched(old self, self, seat)

  bowl = @bowls.get(seat) else return
  missing = min(water, bowl.size.capacity) - bowl.water
  if missing >= 0 { @pour(seat, missing) } else { @siphon(seat, -missing) }
}

// Brings every bowl back to the water that the player last left in it.
pub fn Tray.retune(edit self) {
  claim every seat, was in old @bowls { @water_in(seat) == was.mark }
  claim @puddle == old @puddle + range_list(0, max_bowls).sum(seat => surplus(old self, seat))

  for seat in 0..max_bowls {
    invariant @puddle == old @puddle + range_list(0, seat).sum(done => surplus(old self, done))
    invariant is_arranged_alike(old self, self)
    invariant every other, was in old @bowls {
      if other < seat {
        @water_in(other) == was.mark
      } else {
        identical(@bowls.get(other), some(was))
      }
    }

    mark = @bowls.get(seat)?.mark else continue
    @fill_to(seat, mark)
  }
}

// What a bowl holds beyond its mark, which retuning siphons onto the tray.
spec fn surplus(tray: Tray, seat: Int) -> Int {
  if Seat.of(seat) is some(found) and tray.bowls.get(found) is some(bowl) {
    max(bowl.water - bowl.mark, 0)
  } else {
    0
  }
}

// Makes the chord as it stands the tuning. Water that's in the air belongs to no bowl's mark.
pub fn Tray.keep_chord(edit self) {
  claim is_kept(old self, self)

  // It moves no water, and changes no note.
  claim @puddle == old @puddle and @total == old @total
  claim every seat, was in old @bowls {
    now = @bowls[seat]
    now.water == was.water and identical(now.slosh, was.slosh) and now.tones() == was.tones()
  }

  claim if (old self).is_as_tuned() { identical(self, old self) }

  for _, edit bowl in @bowls { bowl.set_mark() }
}

// The same bowls stand in the same places, and each one's mark is at the water that it held.
pub spec fn is_kept(was: Tray, now: Tray) -> Bool {
  now.bowls.keys() == was.bowls.keys() and every seat, bowl in was.bowls {
    kept = now.bowls[seat]
    kept.size == bowl.size and kept.spot == bowl.spot and kept.mark == bowl.water
  }
}

pub fn Tray.mop(edit self) {
  claim @puddle == 0 and identical(@bowls, old @bowls) and identical(@drops, old @drops)

  @total -= @puddle
  @puddle = 0
}

// The seat of the bowl whose rim is round the place where a drop comes down. A drop that doesn't
// get clear of its own bowl runs down the outside, onto the tray.
pub fn Tray.catcher(self, drop: Drop) -> Seat? {
  claim if result is some(seat) { @bowls.has(seat) }
  claim every seat, bowl in @bowls { (result == seat) == is_bound_for(drop, seat, bowl) }

  prove every a, first in @bowls {
    every b, second in @bowls {
      a == b or not (is_bound_for(drop, a, first) and is_bound_for(drop, b, second))
    }
  } by {
    if a != b {
      footprint.no_point_is_in_two_bowls(self, a, b, drop.to.x, drop.to.y, 1)
    }
  }

  for seat, bowl in @bowls {
    if seat == drop.source { continue }
    (across, along) = (drop.to.x - bowl.spot.x, drop.to.y - bowl.spot.y)
    if across * across + along * along < bowl.size.radius * bowl.size.radius { return seat }
  }

  none
}

// Lets a moment pass, in which water sloshes, spills and lands.
pub fn Tray.advance(edit self, seconds: Seconds, tilt: Vector) -> List<Splash> {
  claim @total == old @total

  // Each bowl sloshes, loses what it spills, and gains what lands in it, as far as that fits.
  claim every seat, was in old @bowls {
    has_caught(sloshed(was, seconds, tilt), @bowls[seat], caught_by(result, seat, was))
  }

  // What a bowl spills is what its drops carry, whether they're still in the air or have landed.
  claim every seat, was in old @bowls {
    carried_from(@drops, seat) + landed_from(result, seat)
      == carried_from(old @drops, seat) + was.water - sloshed(was, seconds, tilt).water
  }

  // Every drop flies on, and comes down when its flight is over.
  claim every drop in old @drops { is_among(flown(drop, seconds), @drops, result) }
  claim every drop in @drops { not is_down(drop) }
  claim every splash in result { is_down(splash.drop) }

  for seat in 0..max_bowls {
    invariant is_arranged_alike(old self, self) and @total == old @total and @puddle == old @puddle
    invariant every other, was in old @bowls {
      identical(@bowls[other], if other < seat { sloshed(was, seconds, tilt) } else { was })
    }

    invariant every other, was in old @bowls {
      carried_from(@drops, other)
        == carried_from(old @drops, other) + was.water - @bowls[other].water
    }

    @slosh(seat, seconds, tilt)
  }

  @fly(seconds)
  @land_arrivals()
}

// Moves every drop along its arc.
fn Tray.fly(edit self, seconds: Seconds) {
  claim identical(@bowls, old @bowls) and @drops.size == (old @drops).size
  claim every i, drop in old @drops { identical(@drops[i], flown(drop, seconds)) }
  claim every seat: Seat { carried_from(@drops, seat) == carried_from(old @drops, seat) }

  for edit drop in @drops { drop.advance(seconds) }
}

// Landing a drop moves the last one into its place, so this goes through them from the end.
fn Tray.land_arrivals(edit self) -> List<Splash> {
  claim every seat, was in old @bowls {
    has_caught(was, @bowls[seat], caught_by(result, seat, was))
  }

  claim every seat: Seat {
    carried_from(@drops, seat) + landed_from(result, seat) == carried_from(old @drops, seat)
  }

  claim every drop in old @drops { is_among(drop, @drops, result) }
  claim every drop in @drops { not is_down(drop) }
  claim every splash in result { is_down(splash.drop) }

  var splashes = List<Splash>()
  for at in reverse 0..@drops.size {
    invariant is_arranged_alike(old self, self) and at <= @drops.size
    invariant every seat, was in old @bowls {
      has_caught(was, @bowls[seat], caught_by(splashes, seat, was))
    }

    invariant every seat: Seat {
      carried_from(@drops, seat) + landed_from(splashes, seat) == carried_from(old @drops, seat)
    }

    invariant every drop in old @drops { is_among(drop, @drops, splashes) }
    invariant every i in at..@drops.size { not is_down(@drops[i]) }

    if @drops[at].has_landed() { splashes.push(@land(at)) }
  }

  splashes
}

fn Tray.slosh(edit self, seat: Seat, seconds: Seconds, tilt: Vector) {
  claim are_others_untouched(old self, self, seat) and @puddle == old @puddle
  claim if (old @bowls).get(seat) is some(was) {
    identical(@bowls[seat], sloshed(was, seconds, tilt))
  }

  // What the bowl has lost is in one new drop.
  claim if @water_in(seat) == (old self).water_in(seat) {
    identical(@drops, old @drops)
  } else {
    @drops.last() is some(drop)
      and identical(@drops, old @drops + [drop])
      and drop.amount == (old self).water_in(seat) - @water_in(seat)
      and drop.source == seat
      and drop.progress == 0.0
  }

  edit bowl = @bowls.get(seat) else return
  bowl.advance(seconds, tilt)
  spilled = bowl.spill(seconds)
  if spilled == 0 { return }

  @drops.push(Drop.thrown(seat, bowl, spilled, @drops_thrown, F64(radius - lip_margin)))
  @drops_thrown += 1
}

fn Tray.land(edit self, at: Size) -> Splash {
  require at < @drops.size
  spec landing = (old @drops)[at]
  claim identical(result, Splash { drop: landing, seat: (old self).catcher(landing) })
  claim identical(@drops, (old @drops).swap_removed(at))
  claim every seat, was in old @bowls {
    has_caught(was, @bowls[seat], if is_bound_for(landing, seat, was) { landing.amount } else { 0 })
  }

  seat = @catcher(@drops[at])
  drop = @drops.swap_remove(at)
  @puddle += if seat is some(found) { @bowls[found].fill(drop.amount) } else { drop.amount }
  Splash { drop, seat }
}
