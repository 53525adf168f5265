import ./notes

test "a dry bowl sings its own note, and a full one sings sixteen semitones lower" {
  expect at_rest(:cm15, 0) == 72_000
  expect at_rest(:cm15, 884) == 56_000
}

// A quarter of 884 ml stands halfway up the wall, where it weighs a sixteenth of what a full bowl
// does.
test "a quarter of a bowl lowers it by a semitone" {
  expect level(:cm15, 221) == 5000
  expect at_rest(:cm15, 221) == 71_000
}

// The heights 0.7, 0.5 and 0.3 weigh 0.2401, 0.0625 and 0.0081.
test "water that climbs the wall lowers both tones, and one more than the other" {
  expect waterline(:cm15, 221, 2000) == Waterline { crest: 7000, sides: 5000, trough: 3000 }
  expect tones(:cm15, 221, 2000) == Tones { upper: 72_000 - 1492, lower: 72_000 - 1647 }
}

test "a shallow pool climbs no further than its own height" {
  expect waterline(:cm15, 221, rim) == Waterline { crest: rim, sides: 5000, trough: 0 }
  expect tones(:cm15, 0, rim) == Tones { upper: 72_000, lower: 72_000 }
}

test "any bowl can be tuned to within three cents of the six notes below its dry one" {
  size = BowlSize.all[each(0..9)]
  note = size.dry_note - each(0..=6)
  expect (at_rest(size, water_for(size, note)) - note * semitone).abs() <= 3 * notes.cent
}

test "a note that a bowl can't reach leaves it dry or full" {
  expect water_for(:cm11, 100) == 0
  expect water_for(:cm11, 20) == 348
}
