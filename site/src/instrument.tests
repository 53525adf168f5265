import ./chords { Chord }

fn major() -> Instrument { Instrument { tray: Chord.major.tray() } }

test "a blow is heard and seen, but not on a seat that has no bowl" {
  var played = major()
  played.strike(6, 1.0)
  played.strike(2, 0.5)
  expect played.cues == [:strike(2, 0.5)] and played.ringing.keys() == [2]
}

test "a note is seen to fade as fast as it's heard to" {
  var played = major()
  played.strike(0, 1.0)
  fade_seconds = played.tunings()[0].fade_seconds
  for _ in 0..20 { played.advance(fade_seconds / 20.0, none, Sway {}) }

  expect played.ringing[0].strength.is_near(0.368, 0.001)
}

test "the water moves alike on a slow screen and a fast one" {
  var slow = major(), fast = major()
  for _ in 0..30 { slow.advance(1.0 / 30.0, Vector { x: 0.5 }, Sway {}) }
  for _ in 0..144 { fast.advance(1.0 / 144.0, Vector { x: 0.5 }, Sway {}) }

  for seat, bowl in slow.tray.bowls {
    expect (bowl.lean() - fast.tray.bowls[seat].lean()).abs() < 30
  }
}

test "a spill drips and leaves ripples, which then die away" {
  var played = major()
  played.tray.fill_to(0, 1796)
  for _ in 0..10 { played.advance(0.1, Vector { x: 1.0 }, Sway {}) }

  expect played.cues.any(cue => cue is :drip(_, _)) and not played.ripples.is_empty()
  for _ in 0..300 { played.advance(0.1, none, Sway {}) }

  expect played.ripples.is_empty()
}
