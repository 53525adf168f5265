import ./notes

test "each chord starts within two cents of its notes, on a dry tray" {
  chord = Chord.all[each(0..7)]
  laid = chord.tray()
  expect laid.bowls.size == chord.notes.size and laid.puddle == 0
  for seat, bowl in laid.bowls {
    expect (bowl.resting_pitch() - chord.notes[seat] * notes.semitone).abs() <= 2 * notes.cent
    expect bowl.mark == bowl.water
  }
}
