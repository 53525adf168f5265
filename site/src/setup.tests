fn write(from: Setup) -> Text {
  Written { tuning: arrangement.write(from.tray), looped: from.looped.map(notation.write) }.text()
}

test "a tray reads back with its loop or without, even an empty tray" {
  kept = Setup {
    tray: Chord.all[each(0..7)].tray(),
    looped: notation.read_back(each("", "m0000H._1000")),
  }

  expect read_back(write(kept)) == kept
}

test "a tray whose loop is damaged is refused" {
  expect read_back(each("0.15.0.0.221~", "0.15.0.0.221~p0000H._", "0.15~p0000H._1000")) is none
}

test "a text comes back from its parts" (text: Text) { expect Written.of(text).text() == text }
