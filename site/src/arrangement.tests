import ./chords { Chord }
import ./vector { Vector }

test "every chord reads back as it was written" {
  laid = Chord.all[each(0..7)].tray()
  expect read_back(write(laid)) == laid
}

test "a tray is written as it was tuned, and not as it has spilled" {
  var laid = read_back("2.15.-40.7.884") else panic("this is a fair tray")
  for _ in 0..100 { _ = laid.advance(0.01, Vector { x: 1.0 }) }

  expect laid.water_in(2) < 884 and write(laid) == "2.15.-40.7.884"
}

test "text that isn't a possible tray is refused" {
  expect read_back(
    each(
      "hello",
      "_",
      "0.15.0.0",
      "0.15.0.0.1.1",
      "7.15.0.0.1",
      "0.20.0.0.1",
      "0.15.0.0.885",
      "0.15.0.0.-1",
      "0.15.211.0.1",
      "0.15.9223372036854775807.0.1",
      "0.15.0.0.1_1.15.149.0.1",
      "0.11.-99.0.1_0.11.99.0.1",
    )
  ) is none
}

test "any numbers are either refused or read exactly" (bowls: List<(Seat, u8, Int, i8, Int)>) {
  entries = bowls.map(((seat, size, x, y, water)) => "{seat}.{11 + size % 9}.{x}.{y}.{water}")
  if read_back(entries.join("_")) is some(laid) { expect write(laid) == entries.sorted().join("_") }
}
