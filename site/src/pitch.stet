// How the place where a bowl's water lies decides what the bowl sings.
import ./notes { semitone }
import ./sizes { BowlSize }

// Heights are measured along the wall, from 0 at the bottom of a bowl to this at its rim.
pub const rim = 10_000

// A bowl that's full to the brim sings this far below its dry note.
const brim_sag = 16 * semitone

pub type Height = Int where 0 <= it <= rim

// A bowl's note is really two tones, which are equal while its water lies level.
pub data Tones { upper: Int, lower: Int }

// Where the water meets the wall: on the side that it has climbed, on the side that it has left,
// and halfway between them. A crest above the rim is spilling.
pub data Waterline { crest: Int, sides: Int, trough: Int }
  where 0 <= trough <= sides <= crest <= 2 * rim

// How high this much water stands while it's level.
pub fn level(size: BowlSize, water: Int) -> Height {
  require 0 <= water <= size.capacity
  claim (result == 0) == (water == 0)
  claim (result == rim) == (water == size.capacity)

  (water * rim * rim / size.capacity).isqrt()
}

// Water that leans climbs one side by as much as it leaves the other. A shallow pool can't climb
// by more than its own height.
pub fn waterline(size: BowlSize, water: Int, lean: Height) -> Waterline {
  require 0 <= water <= size.capacity
  claim result.sides == level(size, water) and result.crest + result.trough == 2 * result.sides
  claim result.crest == result.sides + min(lean, result.sides)

  sides = level(size, water)
  climb = min(lean, sides)
  Waterline { crest: sides + climb, sides, trough: sides - climb }
}

// The wall moves most near its rim, so water weighs on it by the fourth power of its height, as
// it does in a wine glass.
fn weight(height: Int) -> Int {
  require 0 <= height <= 2 * rim

  height * height * height * height
}

// Each tone is a wave that stands round the wall, and carries the water in 24 shares. The lower
// one moves most where the water has climbed, so it takes an extra share of the crest.
pub fn tones(size: BowlSize, water: Int, lean: Height) -> Tones {
  require 0 <= water <= size.capacity
  claim result.lower <= result.upper <= size.dry_note * semitone
  claim if lean == 0 { result.lower == result.upper }
  claim if water == 0 { result.lower == size.dry_note * semitone }

  line = waterline(size, water, lean)
  (crest, sides, trough) = (weight(line.crest), weight(line.sides), weight(line.trough))
  Tones {
    upper: size.dry_note * semitone - sag(6 * crest + 12 * sides + 6 * trough),
    lower: size.dry_note * semitone - sag(7 * crest + 12 * sides + 5 * trough),
  }
}

fn sag(load: Int) -> Int { load / (24 * weight(rim) / brim_sag) }

// The one pitch of a bowl whose water lies level.
pub fn at_rest(size: BowlSize, water: Int) -> Int {
  require 0 <= water <= size.capacity
  claim tones(size, water, 0) == Tones { upper: result, lower: result }

  tones(size, water, 0).upper
}

// The amount of water that tunes a bowl best to a note.
pub fn water_for(size: BowlSize, note: Int) -> Int {
  claim 0 <= result <= size.capacity
  claim every water in 0..=size.capacity { miss(size, result, note) <= miss(size, water, note) }

  var best = 0
  for water in 0..=size.capacity {
    if miss(size, water, note) < miss(size, best, note) { best = water }
  }

  best
}

fn miss(size: BowlSize, water: Int, note: Int) -> Int {
  require 0 <= water <= size.capacity

  (at_rest(size, water) - note * semitone).abs()
}

// This holds at any lean, so it also covers a still bowl on a tray that's held at a tilt.
pub proof fn more_water_never_raises_a_tone(size: BowlSize, less: Int, more: Int, lean: Height) {
  require 0 <= less <= more <= size.capacity
  claim tones(size, more, lean).upper <= tones(size, less, lean).upper
  claim tones(size, more, lean).lower <= tones(size, less, lean).lower

  more_water_stands_higher(size, less, more)
  (low, high) = (waterline(size, less, lean), waterline(size, more, lean))
  higher_weighs_more(low.crest, high.crest)
  higher_weighs_more(low.sides, high.sides)
  higher_weighs_more(low.trough, high.trough)
}

pub proof fn climbing_never_raises_a_tone(size: BowlSize, water: Int, less: Height, more: Height) {
  require 0 <= water <= size.capacity, less <= more
  claim tones(size, water, more).upper <= tones(size, water, less).upper
  claim tones(size, water, more).lower <= tones(size, water, less).lower

  sides = level(size, water)
  crest_gains_more_than_trough_loses(sides, min(less, sides), min(more, sides))
  higher_weighs_more(sides + min(less, sides), sides + min(more, sides))
}

// The split is too small to count in a bowl that's nearly dry, or whose water is nearly level.
pub proof fn leaning_splits_the_note(size: BowlSize, water: Int, lean: Height) {
  require size.capacity <= 10 * water, water <= size.capacity, lean >= rim / 100
  claim tones(size, water, lean).lower < tones(size, water, lean).upper

  line = waterline(size, water, lean)
  prove line.sides >= 3000
}

proof fn more_water_stands_higher(size: BowlSize, less: Int, more: Int) {
  require 0 <= less <= more <= size.capacity
  claim level(size, less) <= level(size, more)
}

proof fn higher_weighs_more(low: Int, high: Int) {
  require 0 <= low <= high <= 2 * rim
  claim weight(low) <= weight(high)
}

proof fn crest_gains_more_than_trough_loses(sides: Height, less: Height, more: Height) {
  require less <= more <= sides
  claim weight(sides + less) + weight(sides - less) <= weight(sides + more) + weight(sides - more)
}
