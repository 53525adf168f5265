// One bowl: how much water it holds, and how that water is moving.
import ./notes
import ./pitch { Height, Tones, rim }
import ./sizes { BowlSize }
import ./spring { Spring }
import ./vector { Vector }

// How far water leans on a tray that's held at its steepest, and the furthest that it can be
// thrown. Both are fractions of the wall's height.
const steady_lean = 0.22
const furthest_lean = 0.46

const slosh_damping = 0.065

// The part of a bowl's capacity that leaves in a second, for each wall's height that its crest
// stands above the rim.
const spill_rate = 0.1

// A short stretch of time. No bowl can run dry by spilling for this long.
pub type Seconds = F64 where 0.0 <= it <= 1.0

// A place on the tray, in whole millimeters from its middle.
pub data Spot { x: Int, y: Int }

pub fn Spot.vector(self) -> Vector { Vector { x: F64(@x), y: F64(@y) } }

pub fn Spot.near(point: Vector) -> Spot {
  Spot {
    x: point.x.round().to_int_clamped(-999, 999),
    y: point.y.round().to_int_clamped(-999, 999),
  }
}

pub type Bowl {
  pub readonly size: BowlSize,
  pub readonly spot: Spot,
  pub readonly water: Int = 0,  // In whole milliliters.
  pub readonly mark: Int = 0,  // How much water the player last left in it, or kept.
  pub readonly slosh: Spring = Spring {},  // Its position points to where the water has climbed.
  gathered: F64 = 0.0,  // How near the rim is to letting go of a drop. This isn't water yet.
}
  claim 0 <= @water <= @size.capacity
  claim 0 <= @mark <= @size.capacity
  claim 0.0 <= @gathered <= 1.001  // It's under 1, but a proof has to allow for rounding.
  claim every method except [set_mark] { @mark == old @mark }
  // Pouring into a still bowl leaves it still.
  claim every method except [advance] { identical(@slosh, old @slosh) }

pub fn Bowl.new(size: BowlSize, spot: Spot) -> Bowl { Bowl { size, spot } }

// How far the water has climbed from level, whichever way it went.
pub fn Bowl.lean(self) -> Height {
  spec x = @slosh.position.x
  spec y = @slosh.position.y
  claim if x == 0.0 and y == 0.0 { result == 0 }
  claim if x.abs() <= 0.5 and y.abs() <= 0.5 {
    (F64(result) / 10_000.0 - (x * x + y * y).sqrt()).abs() <= 0.00011
  }

  (@slosh.position.length() * F64(rim)).to_int_clamped(0, rim)
}

pub fn Bowl.waterline(self) -> pitch.Waterline { pitch.waterline(@size, @water, @lean()) }

pub fn Bowl.tones(self) -> Tones {
  spec x = @slosh.position.x.abs()
  spec y = @slosh.position.y.abs()
  claim result == pitch.tones(@size, @water, @lean())

  // Level water is heard as the bowl's resting pitch, and water that has climbed is never above it.
  claim if x == 0.0 and y == 0.0 { result.lower == @resting_pitch() }
  claim result.lower <= result.upper <= @resting_pitch()

  // Water that has climbed any side is heard as two tones.
  claim if 10 * @water >= @size.capacity and x <= 0.5 and y <= 0.5 and (x >= 0.011 or y >= 0.011) {
    result.lower < result.upper
  }

  proof pitch.climbing_never_raises_a_tone(@size, @water, 0, @lean())
  proof if 10 * @water >= @size.capacity and @lean() >= rim / 100 {
    pitch.leaning_splits_the_note(@size, @water, @lean())
  }

  pitch.tones(@size, @water, @lean())
}

// The pitch that it will settle on, and the one that the player tuned it to.
pub fn Bowl.resting_pitch(self) -> Int { pitch.at_rest(@size, @water) }
pub fn Bowl.marked_pitch(self) -> Int { pitch.at_rest(@size, @mark) }

// The lowest that this much water can take it, by being thrown as far as it goes.
pub fn Bowl.deepest_pitch(self) -> Int {
  pitch.tones(@size, @water, (furthest_lean * F64(rim)).to_int_clamped(0, rim)).lower
}

// The note that's nearest to its resting pitch.
pub fn Bowl.note(self) -> Int { notes.nearest(@resting_pitch()) }

// How many times a second the water swings to and fro. Narrow bowls and deep water are quicker.
pub fn Bowl.slosh_rate(self) -> F64 {
  depth = F64(pitch.level(@size, @water)) / F64(rim)
  85.0 / F64(@size.radius) * (0.85 + 0.2 * depth)
}

// Adds as much of `amount` as fits, and returns the rest.
pub fn Bowl.fill(edit self, amount: Int) -> Int {
  require amount >= 0
  claim @water == min(old @water + amount, @size.capacity)
  claim @water + result == old @water + amount
  claim @tones().upper <= (old self).tones().upper and @tones().lower <= (old self).tones().lower
  claim @resting_pitch() <= (old self).resting_pitch() and @note() <= (old self).note()

  added = min(amount, @size.capacity - @water)
  proof pitch.more_water_never_raises_a_tone(@size, @water, @water + added, @lean())
  proof pitch.more_water_never_raises_a_tone(@size, @water, @water + added, 0)
  @water += added
  amount - added
}

// Takes out as much of `amount` as there is, and returns what it took.
pub fn Bowl.drain(edit self, amount: Int) -> Int {
  require amount >= 0
  claim result == min(amount, old @water) and @water == old @water - result

  taken = min(amount, @water)
  @water -= taken
  taken
}

pub fn Bowl.set_mark(edit self) { @mark = @water }
pub fn Bowl.move_to(edit self, spot: Spot) { @spot = spot }

// `tilt` points to the tray's low side, and is 1 long at its steepest.
pub fn Bowl.advance(edit self, seconds: F64, tilt: Vector) {
  rate = @slosh_rate()
  @slosh.advance(seconds, tilt * steady_lean, rate, slosh_damping)

  // A wave that's thrown any higher breaks, and loses its speed.
  if @slosh.position.length() > furthest_lean {
    @slosh.position = @slosh.position.limited_to(furthest_lean)
    @slosh.velocity *= (-12.0 * seconds).exp()
  }
}

// Takes out whatever goes over the rim in this much time, and returns it. That's usually nothing.
pub fn Bowl.spill(edit self, seconds: Seconds) -> Int {
  spec over = max((old self).waterline().crest - rim, 0)
  spec due = F64(over) / F64(rim) * F64(old @size.capacity) * spill_rate * seconds
  claim result >= 0 and @water == old @water - result
  claim if over == 0 { result == 0 }

  // All that's due is spilled, or else it gathers toward the next milliliter.
  claim (F64(result) + @gathered - (old @gathered + due)).abs() <= 1e-9

  // So water can't stand above the rim for ever, whatever the rate is set to.
  claim if over > 0 and seconds >= 0.001 { result > 0 or @gathered >= old @gathered + 1e-6 }

  excess = @waterline().crest - rim
  if excess <= 0 { return 0 }

  // These bounds let the prover limit the rounding. In sizes.stet, the smallest bowl holds 348 ml
  // and the largest 1,796.
  prove 0.0 <= seconds <= 1.0
  prove 348 <= @size.capacity <= 1796 and 1 <= excess <= rim
  prove 4 * @water >= @size.capacity
  gathered = @gathered + F64(excess) / F64(rim) * F64(@size.capacity) * spill_rate * seconds
  prove (gathered - (old @gathered + due)).abs() <= 1e-11
  prove 0.0 <= gathered <= F64(@water)
  amount = gathered.to_int_clamped(0, @water)
  prove F64(amount) <= gathered < F64(amount) + 1.0
  @gathered = gathered - F64(amount)
  @drain(amount)
}
