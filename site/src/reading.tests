import ./bowl { Spot }
import ./vector { Vector }

fn one_bowl(size: BowlSize, water: Int) -> Tray {
  var tray = Tray()
  expect tray.set_down(3, size, Spot { x: 0, y: 0 })
  tray.pour(3, water)
  tray
}

// At rest, a bowl sags by 1,600 cents times the square of how full it is. Here that's 184 cents.
test "a bowl is read against the nearest note" {
  expect readings(one_bowl(:cm15, 300))
    == [Reading { seat: 3, size: :cm15, water: 300, note: 70, cents: 16, sloshes_a_minute: 66 }]
  expect readings(one_bowl(:cm15, 330))[0].cents_text() == "−23¢"
  expect readings(one_bowl(:cm15, 221))[0].cents_text() == "±0¢"
}

test "a bowl has drifted by what it has spilled, and not by what the player poured" {
  var tray = one_bowl(:cm15, 884)
  expect widest_drift(tray) == 0 and widest_drift(Tray()) == 0
  while tray.water_in(3) == 884 { _ = tray.advance(0.005, Vector { x: 1.0 }) }

  expect tray.water_in(3) == 883 and widest_drift(tray) == 4
}

test "stepping visits every note from dry to full, and back" {
  size = BowlSize.all[each(0, 4, 8)]
  var tray = one_bowl(size, 0)
  for step in 1..=32 {
    tray.fill_to(3, water_for_next_note(tray.bowls[3], if step <= 16 { :lower } else { :higher }))
    expect readings(tray)[0].note == size.dry_note - min(step, 32 - step)
  }

  expect tray.water_in(3) == 0
}

test "from between two notes, a step goes to one or the other" {
  bowl = one_bowl(:cm15, 260).bowls[3]
  expect water_for_next_note(bowl, :higher) == 221 and water_for_next_note(bowl, :lower) == 313
}
