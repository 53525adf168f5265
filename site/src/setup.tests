fn write(from: Setup) -> Text { arrangement.write(from.tray) + loop_suffix(from.looped) }

test "a tray reads back with its loop or without, even an empty tray" {
  kept = Setup {
    tray: Chord.all[each(0..7)].tray(),
    looped: notation.read_back(each("", "m0000H._1000")),
  }

  expect read_back(write(kept)) == kept
}

test "a tray whose loop is damaged is refused" {
  expect read_back(each("0.15.0.0.221~", "0.15.0.0.221~p0000H._", "0.15~p0000H._1000")) is none
}

// The empty text is the chord that has no bowls.
test needs_keeping {
  "", "0.15.0.0.1"                           => false
  "0.15.0.0.1", ""                           => true
  "0.15.0.0.1", "0.15.0.0.1~p0000H._1000"    => false
  "0.15.0.0.1~p0000H._1000", "~p0000H._1000" => true
  "0.15.0.0.1~p0000H._1000", "0.15.0.0.1"    => true
  "~p0000H._1000", ""                        => true
  "~p0000H._1000", "~m0000H._1000"           => true
  "~p0000H._1000", "0.15.0.0.1~p0000H._1000" => false
  "~a loop that a later version wrote", ""   => true
}
