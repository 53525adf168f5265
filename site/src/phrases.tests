import ./bowl
import ./chords { Chord }

test "a roll goes up by pitch, whatever the order of the seats" {
  var tray = Chord.major.tray()
  tray.fill_to(1, 1286)
  expect roll(tray).map(stroke => stroke.seat) == [1, 0, 2, 3, 4, 5]
}

test "a tune only strikes bowls that are there" (seed: u8) {
  var tray = Tray(), rng = random.new(seed)
  expect tune(tray, edit rng).is_empty()
  for seat in [5, 2] {
    expect tray.set_down(seat, :cm11, bowl.Spot { x: 40 * seat, y: 0 })
    strokes = tune(tray, edit rng)
    expect strokes.size >= 3 and strokes.all(stroke => tray.bowls.has(stroke.seat))
  }
}
