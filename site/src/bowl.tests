import math { tau }

const tick = 1.0 / 120.0

fn filled(size: BowlSize, water: Int) -> Bowl {
  var bowl = Bowl(size, Spot { x: 0, y: 0 })
  _ = bowl.fill(water)
  bowl
}

fn hold(edit bowl: Bowl, tilt: Vector, seconds: Int) {
  for _ in 0..seconds * 120 { bowl.advance(tick, tilt) }
}

// The highest that the water climbs in ten seconds of gentle rocking.
fn highest_lean(take bowl: Bowl, rate: F64) -> Int {
  var highest = 0
  for i in 0..1200 {
    bowl.advance(tick, Vector { x: 0.1 * (tau * rate * F64(i) * tick).sin() })
    highest = max(highest, bowl.lean())
  }

  highest
}

test "a bowl takes what fits, and gives what it has" {
  var bowl = filled(:cm11, 300)
  expect bowl.fill(50) == 2 and bowl.water == 348
  expect bowl.drain(400) == 348 and bowl.water == 0
}

test "water settles on the low side, where it flattens and splits the note" {
  var bowl = filled(:cm15, 400)
  hold(edit bowl, Vector { y: -1.0 }, 20)
  expect bowl.slosh.position.y.is_near(-0.22, 0.001) and bowl.slosh.position.x == 0.0
  expect bowl.tones().lower < bowl.tones().upper < bowl.resting_pitch()
}

test "on a level tray, the note comes back and is one tone again" {
  var bowl = filled(:cm19, 800)
  hold(edit bowl, Vector { x: 1.0 }, 1)
  hold(edit bowl, Vector {}, 40)
  expect bowl.tones() == Tones { upper: bowl.resting_pitch(), lower: bowl.resting_pitch() }
}

test "rocking at one bowl's rate stirs it far more than a bowl of another size" {
  (small, large) = (filled(:cm12, 200), filled(:cm18, 700))
  expect small.slosh_rate() > large.slosh_rate()
  expect highest_lean(small, small.slosh_rate()) > 3 * highest_lean(large, small.slosh_rate())
  expect highest_lean(large, large.slosh_rate()) > 3 * highest_lean(small, large.slosh_rate())
}

test "however the tray is thrown about, the water stays within its reach" (
  size: BowlSize,
  jolts: List<(i8, i8)>,
) {
  var bowl = filled(size, 300)
  for (x, y) in jolts {
    for _ in 0..40 {
      bowl.advance(tick, Vector { x: F64(x), y: F64(y) } / 50.0)
      expect bowl.lean() <= 4600
    }
  }
}

// Its crest stands 0.22 of the wall above the rim, so 0.022 of its 884 ml is due each second.
test "a bowl spills at the same rate however finely the time is cut" {
  var bowl = filled(:cm15, 884), spilled = 0
  hold(edit bowl, Vector { x: 1.0 }, 30)
  steps = each(1, 120, 5000)
  for _ in 0..steps {
    amount = bowl.spill(1.0 / F64(steps))
    spilled += amount
    _ = bowl.fill(amount)
  }

  expect spilled == 19
}

test "each bowl sloshes at its own rate, which is quicker if it's narrower or has more water" {
  at = each(0..8)
  (small, large) = (BowlSize.all[at], BowlSize.all[at + 1])
  expect filled(small, 0).slosh_rate() > filled(large, 0).slosh_rate()
  expect filled(small, small.capacity).slosh_rate() > filled(large, large.capacity).slosh_rate()
  for water in 0..large.capacity {
    expect filled(large, water + 1).slosh_rate() > filled(large, water).slosh_rate()
  }
}

expect Spot.near(Vector { x: 2.4, y: 2.6 }) == Spot { x: 2, y: 3 }
expect Spot.near(Vector { x: -2.6, y: -2.4 }) == Spot { x: -3, y: -2 }
