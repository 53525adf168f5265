import ./chords { Chord }
import ./vector { Vector }

test "every chord reads back as it was written" {
  laid = Chord.all[each(0..7)].tray()
  expect read_back(write(laid)) == laid
}

test "a tray is written as it was tuned, and not as it has spilled" {
  var laid = read_back("2.15.-40.7.884") else panic("this is a fair tray")
  for _ in 0..100 { _ = laid.advance(0.01, Vector { x: 1.0 }) }

  expect laid.water_in(2) < 884 and write(laid) == "2.15.-40.7.884"
}

test "text that isn't a possible tray is refused" {
  expect read_back(
    each(
      "hello",
      "_",
      "0.15.0.0",
      "0.15.0.0.1.1",
      "7.15.0.0.1",
      "0.20.0.0.1",
      "0.15.0.0.885",
      "0.15.0.0.-1",
      "0.15.211.0.1",
      "0.15.9223372036854775807.0.1",
      "0.15.0.0.1_1.15.149.0.1",
      "0.11.-99.0.1_0.11.99.0.1",
    )
  ) is none
}

test "any numbers are either refused or read exactly" (bowls: List<(Seat, u8, Int, i8, Int)>) {
  entries = bowls.map(((seat, size, x, y, water)) => "{seat}.{11 + size % 9}.{x}.{y}.{water}")
  if read_back(entries.join("_")) is some(laid) { expect write(laid) == entries.sorted().join("_") }
}

test "a chord that's kept at any moment reads back, and is retuned, just as it was held" (
  tilts: List<(i8, i8)>,
  later_tilt: (i8, i8),
) {
  var laid = read_back("5.15.-75.0.850_2.15.75.0.884_3.11.0.110.0") else panic("it's a fair tray")
  for tilt in tilts {
    hold(edit laid, tilt)
    laid.keep_chord()
  }

  held = waters(laid)
  hold(edit laid, later_tilt)
  opened = read_back(write(laid)) else panic("what's written can be read")
  laid.retune()
  expect waters(opened) == held and waters(laid) == held and opened.total == held.sum()
}

// Half a second is short enough to leave water in the air.
fn hold(edit laid: Tray, tilt: (i8, i8)) {
  for _ in 0..50 {
    _ = laid.advance(0.01, Vector { x: F64(tilt.0), y: F64(tilt.1) } / 50.0)
  }
}

fn waters(laid: Tray) -> List<Int> { laid.seats().map(seat => laid.water_in(seat)) }
