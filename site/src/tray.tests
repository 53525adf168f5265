// Two bowls of 15 cm, which hold 884 ml each, stand side by side and touching.
fn pair() -> Tray {
  var tray = Tray()
  expect tray.set_down(0, :cm15, Spot { x: -75, y: 0 })
  expect tray.set_down(1, :cm15, Spot { x: 75, y: 0 })
  tray
}

test "a bowl isn't set on another, over the edge, or in a seat that's taken" {
  var tray = pair()
  expect not tray.set_down(2, :cm11, Spot { x: 204, y: 0 })
  expect not tray.set_down(2, :cm11, Spot { x: 0, y: 231 })
  expect not tray.set_down(1, :cm11, Spot { x: 0, y: 230 })
  expect tray.set_down(2, :cm11, Spot { x: 205, y: 0 })
  expect tray.set_down(3, :cm11, Spot { x: 0, y: 230 })
  expect tray.seats() == [0, 1, 2, 3] and tray.free_seat() == 4
}

test "a bowl slides only to where there's room, which may be partly where it stood" {
  var tray = pair()
  tray.slide(0, Spot { x: -74, y: 0 })
  expect tray.bowls[0].spot == Spot { x: -75, y: 0 }
  tray.slide(0, Spot { x: -80, y: 5 })
  expect tray.bowls[0].spot == Spot { x: -80, y: 5 }
}

test "what's poured past the brim runs onto the tray" {
  var tray = pair()
  tray.pour(0, 900)
  expect (tray.water_in(0), tray.water_in(1), tray.puddle, tray.total) == (884, 0, 16, 900)
}

test "siphoning and taking a bowl away leave its water on the tray, until that's mopped" {
  var tray = pair()
  tray.pour(0, 300)
  tray.pour(1, 200)
  tray.siphon(0, 40)
  tray.take_away(1)
  expect (tray.in_bowls(), tray.puddle, tray.total) == (260, 240, 500)
  tray.mop()
  expect (tray.in_bowls(), tray.puddle, tray.total) == (260, 0, 260)
  expect tray.free_seat() == 1
}

test "filling to a line pours or siphons, and stops at the brim" {
  var tray = pair()
  tray.fill_to(0, 5000)
  expect (tray.water_in(0), tray.puddle) == (884, 0)
  tray.fill_to(0, 800)
  expect (tray.water_in(0), tray.puddle) == (800, 84)
}

test "nothing is poured for a seat that has no bowl" {
  var tray = pair()
  tray.pour(5, 100)
  tray.fill_to(5, 100)
  expect tray.total == 0
}

fn hold(edit tray: Tray, tilt: Vector, seconds: Int) -> List<Splash> {
  var splashes = List<Splash>()
  for _ in 0..seconds * 120 { splashes.append(tray.advance(1.0 / 120.0, tilt)) }

  splashes
}

test "a full bowl on a level tray keeps its water" {
  var tray = pair()
  tray.fill_to(0, 884)
  expect hold(edit tray, Vector {}, 2).is_empty() and tray.water_in(0) == 884
}

test "a bowl spills into the neighbor on its low side, which goes flat as it goes sharp" {
  var tray = pair()
  tray.fill_to(0, 800)
  tray.fill_to(1, 100)
  splashes = hold(edit tray, Vector { x: 1.0 }, 2) + hold(edit tray, Vector {}, 8)
  lost = 800 - tray.water_in(0)
  caught = splashes.filter(splash => splash.seat == 1).sum(splash => splash.drop.amount)
  expect lost == splashes.sum(splash => splash.drop.amount) and tray.in_air() == 0
  expect 2 * caught > lost > 0
  expect tray.water_in(1) == 100 + caught and tray.puddle == lost - caught
  expect tray.bowls[0].resting_pitch() > tray.bowls[0].marked_pitch()
  expect tray.bowls[1].resting_pitch() < tray.bowls[1].marked_pitch()

  tray.retune()
  expect (tray.water_in(0), tray.water_in(1), tray.puddle) == (800, 100, lost)
}

test "a bowl with no neighbor on its low side spills on the tray" {
  var tray = pair()
  tray.fill_to(0, 700)
  splashes = hold(edit tray, Vector { y: 1.0 }, 3)
  expect splashes.size > 0 and splashes.all(splash => splash.seat is none)
  expect tray.water_in(1) == 0 and tray.puddle == 700 - tray.water_in(0) - tray.in_air()
}

test "a drop whose bowl is taken from under it lands on the tray" {
  var tray = pair()
  tray.fill_to(0, 884)
  while tray.in_air() < 3 { _ = tray.advance(1.0 / 120.0, Vector { x: 1.0 }) }
  tray.take_away(0)
  tray.take_away(1)
  _ = hold(edit tray, Vector {}, 1)
  expect tray.puddle == 884 and tray.drops.is_empty()
}

type Step = pour(Seat, u8) | siphon(Seat, u8) | take_away(Seat) | mop | keep | tilt(i8, i8)

test "the water matches a count that's kept by hand" (steps: List<Step>) {
  var tray = pair(), count = 1700
  tray.pour(0, 850)
  tray.pour(1, 850)
  for step in steps {
    match step {
      :pour(seat, amount) => {
        if tray.bowls.has(seat) { count += amount }
        tray.pour(seat, amount)
      }
      :siphon(seat, amount) => tray.siphon(seat, amount)
      :take_away(seat) => tray.take_away(seat)
      :mop => {
        count -= tray.puddle
        tray.mop()
      }
      :keep => tray.keep_chord()
      :tilt(x, y) => _ = hold(edit tray, Vector { x: F64(x), y: F64(y) } / 100.0, 1)
    }

    expect tray.in_bowls() + tray.in_air() + tray.puddle == count
  }
}

test "a deep puddle stays on the tray while drops land in a bowl" {
  var tray = pair()
  tray.pour(0, 5884)
  splashes = hold(edit tray, Vector { x: 1.0 }, 2)
  caught = splashes.filter(splash => splash.seat == 1).sum(splash => splash.drop.amount)
  missed = splashes.filter(splash => splash.seat is none).sum(splash => splash.drop.amount)
  expect caught > 0 and tray.water_in(1) == caught and tray.puddle == 5000 + missed
}

// Lets a drop from the first bowl fall on one place, which a real spill can't be made to do.
fn drop_on(edit tray: Tray, to: Spot, amount: Int) {
  tray.drops.push(Drop { amount, source: 0, from: Vector {}, height: 75.0, to })
  tray.total += amount
  _ = hold(edit tray, Vector {}, 1)
}

test "a bowl that drops have filled to the brim is still retuned to its mark" {
  var tray = pair()
  tray.fill_to(0, 884)
  tray.fill_to(1, 880)
  drop_on(edit tray, Spot { x: 75, y: 0 }, 9)
  expect (tray.water_in(1), tray.bowls[1].mark, tray.puddle) == (884, 880, 5)
  tray.retune()
  expect (tray.water_in(1), tray.puddle) == (880, 9)
}

test "keeping a chord marks what each bowl holds, and a drop that lands later is new wandering" {
  var tray = pair()
  tray.pour(0, 900)
  tray.pour(1, 100)
  while tray.water_in(1) == 100 { _ = tray.advance(1.0 / 120.0, Vector { x: 1.0 }) }

  before = copy tray
  held = [tray.water_in(0), tray.water_in(1)]
  tray.keep_chord()
  expect tray.bowls.map((_, bowl) => bowl.mark) == held
  expect tray.bowls.map((_, bowl) => bowl.water) == held
  expect tray.in_air() > 0 and tray.drops == before.drops
  expect (tray.puddle, tray.total) == (16, 1000)
  expect tray.bowls.all((seat, bowl) => bowl.tones() == before.bowls[seat].tones())

  _ = hold(edit tray, Vector {}, 8)
  expect tray.water_in(1) > held[1]
  tray.retune()
  expect tray.bowls.map((_, bowl) => bowl.water) == held
}

test "keeping a chord that hasn't wandered changes nothing, even on an empty tray" {
  var tray = each(Tray(), pair())
  tray.fill_to(0, 300)
  before = copy tray
  tray.keep_chord()
  expect tray == before
}

// The proofs would pass if there were never any room, so this measures it with a ruler.
test "there's room for a bowl wherever it clears its neighbor and the edge" (
  size: BowlSize,
  neighbor: BowlSize,
) {
  var tray = Tray()
  expect tray.set_down(0, neighbor, Spot { x: 60, y: -35 })
  for x in -300..=300 by 5 {
    for y in -300..=300 by 5 {
      between = F64(x - 60).hypot(F64(y + 35)) - F64(size.radius + neighbor.radius)
      to_edge = 285.0 - F64(x).hypot(F64(y)) - F64(size.radius)
      expect tray.has_room(1, size, Spot { x, y }) == (min(between, to_edge) > -1e-9)
    }
  }
}

// The tray's lip stops these drops while they're still under the rim that they came over.
test "a bowl at the tray's edge doesn't catch its own spill" {
  var tray = Tray()
  expect tray.set_down(0, :cm15, Spot { x: 210, y: 0 })
  tray.fill_to(0, 884)
  splashes = hold(edit tray, Vector { x: 1.0 }, 5)
  expect splashes.size > 50 and splashes.all(splash => splash.seat is none)
  expect tray.puddle == splashes.sum(splash => splash.drop.amount)
}

test "a drop is caught just inside a rim, but not on it" {
  var tray = pair()
  drop_on(edit tray, Spot { x: 120, y: 59 }, 1)
  drop_on(edit tray, Spot { x: 120, y: 60 }, 10)
  drop_on(edit tray, Spot { x: 0, y: 0 }, 100)
  expect (tray.water_in(0), tray.water_in(1), tray.puddle) == (0, 1, 110)
}

test "a spill falls on the side that's low, and stays within the tray's lip" {
  (x, y) = each((1, 0), (-1, 0), (0, 1), (0, -1))
  middle = each(Spot { x: 0, y: 0 }, Spot { x: 190 * x, y: 190 * y })
  low = Vector { x: F64(x), y: F64(y) }
  var tray = Tray()
  expect tray.set_down(6, :cm19, middle)
  tray.fill_to(6, 1796)
  splashes = hold(edit tray, low, 3)
  expect splashes.size > 50
  for splash in splashes {
    to = splash.drop.to
    expect (to.x - middle.x) * x + (to.y - middle.y) * y > 60 and to.vector().length() < 278.0
  }
}
