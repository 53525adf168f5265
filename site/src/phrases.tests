import ./bowl
import ./chords { Chord }

test "a roll goes up by pitch, whatever the order of the seats" {
  var tray = Chord.major.tray()
  tray.fill_to(1, 1286)
  expect roll(tray).map(blow => blow.seat) == [1, 0, 2, 3, 4, 5]
}

test "a tune only strikes bowls that are there" (seed: u8) {
  var tray = Tray(), rng = random.new(seed)
  expect tune(tray, edit rng).is_empty()
  for seat in [5, 2] {
    expect tray.set_down(seat, :cm11, bowl.Spot { x: 40 * seat, y: 0 })
    blows = tune(tray, edit rng)
    expect blows.size >= 3 and blows.all(blow => tray.bowls.has(blow.seat))
  }
}
