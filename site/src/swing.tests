import ./chords { Chord }
import ./notes
import ./tray { Tray }

const tick = 1.0 / 120.0

// The tray's tilt at each tick.
fn tilts(edit swing: Swing, hand: Vector?, sway: Sway, seconds: Int) -> List<Vector> {
  var seen = List<Vector>()
  for _ in 0..seconds * 120 {
    swing.advance(tick, hand, sway)
    seen.push(swing.tilt())
  }

  seen
}

test "the tray follows a hand as far as its steepest, and swings back past level when let go" {
  var swing = Swing()
  _ = tilts(edit swing, Vector { x: 3.0 }, Sway {}, 1)
  expect swing.tilt().x.is_near(1.0, 0.001)
  expect tilts(edit swing, none, Sway {}, 30).any(tilt => tilt.x < -0.5)
  expect swing.tilt().length() < 0.001
}

test "a rock passes through level twice in each swing, and a swirl never does" {
  var swing = Swing()
  rock = tilts(edit swing, none, Sway { pattern: :rock, per_minute: 90 }, 4)
  expect List
      .filled_by(rock.size - 1, i => rock[i].x > 0.0 and rock[i + 1].x <= 0.0)
      .count(it => it)
    == 6
  swirl = tilts(edit swing, none, Sway { pattern: :swirl, strength: 100 }, 4)
  expect swirl[120..].all(tilt => 0.45 < tilt.length() < 0.5)
}

test "a sway that swells starts gently, and is at its strongest after nine seconds" {
  var swing = Swing()
  swirl = tilts(edit swing, none, Sway { pattern: :swirl, strength: 100, swells: true }, 18)
  expect swirl[120].length() < 0.1 and swirl[9 * 120].length() > 0.45 and swirl[2159].length() < 0.1
}

// How many cents each bowl has strayed, in all.
fn strayed(on: Tray) -> Int {
  on.bowls.values().sum(bowl => notes.cents(bowl.resting_pitch() - bowl.marked_pitch()).abs())
}

fn play(edit on: Tray, edit swing: Swing, sway: Sway, seconds: Int) {
  for tilt in tilts(edit swing, none, sway, seconds) { _ = on.advance(tick, tilt) }
}

test "a clean chord wanders out of tune gradually" {
  var on = Chord.major.tray(), swing = Swing()
  sway = Sway { pattern: each(Pattern.rock, Pattern.swirl) }
  play(edit on, edit swing, sway, 3)
  expect strayed(on) < 25
  play(edit on, edit swing, sway, 57)
  expect strayed(on) > 50
}

test "bowls that start on one note fall out with each other" {
  var on = Chord.unison.tray(), swing = Swing()
  play(edit on, edit swing, Sway { pattern: :swirl }, 30)
  expect Set.of(on.bowls.values().map(bowl => bowl.resting_pitch())).size >= 3
}
