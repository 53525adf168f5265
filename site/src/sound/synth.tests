// These listen to the samples themselves.
import ../bowl { Bowl, Spot }
import ../instrument { Instrument }
import ../sizes { BowlSize }
import ../swing { Sway }
import ../tray { Tray }
import ../vector { Vector }

const rate = 16_000.0

fn tuned(upper: F64, lower: F64) -> Tuning {
  Tuning { seat: 0, upper_hertz: upper, lower_hertz: lower, fade_seconds: 4.0 }
}

fn struck(tuning: Tuning) -> Synth {
  var synth = Synth(rate)
  synth.update([tuning], [:strike(0, 1.0)])
  synth
}

// The left channel, or the right one, for a number of 8 ms blocks.
fn listen(edit synth: Synth, blocks: Int, channel: Int = 0) -> List<F64> {
  var heard = List<F64>(), block = List.filled(256, F32(0.0))
  for _ in 0..blocks {
    synth.fill(edit block)
    for i in 0..128 { heard.push(F64(block[2 * i + channel])) }
  }

  heard
}

// How strong one frequency is in the samples.
fn strength(samples: [F64], hertz: F64) -> F64 {
  var sum = Vector {}
  for i, sample in samples { sum += Vector.polar(sample, tau * hertz * F64(i) / rate) }

  2.0 * sum.length() / F64(samples.size)
}

fn peak(samples: [F64]) -> F64 { samples.map(sample => sample.abs()).max() else 0.0 }

test "a bowl is silent until it's struck, and then fades" {
  var synth = Synth(rate)
  synth.update([tuned(440.0, 440.0)], [])
  expect peak(listen(edit synth, 10)) == 0.0
  synth.update([tuned(440.0, 440.0)], [:strike(0, 1.0)])
  first = strength(listen(edit synth, 125), 440.0)
  _ = listen(edit synth, 375)
  expect first > 0.1 and (strength(listen(edit synth, 125), 440.0) / first).is_near(0.368, 0.01)
}

// With 221 ml, this bowl is a semitone below C5.
test "a bowl sounds the note that its water gives it" {
  var bowl = Bowl(BowlSize.cm15, Spot { x: 0, y: 0 })
  _ = bowl.fill(221)
  var synth = struck(Tuning.of(0, bowl))
  heard = listen(edit synth, 125)
  expect strength(heard, 493.88) > 0.1
  expect strength(heard, 523.25) < 0.005 and strength(heard, 491.88) < 0.02
}

// A lean of 0.22 gives heights of 0.72, 0.5 and 0.28, and so sags of 160.0 and 177.5 cents.
test "a bowl whose water leans sounds both of its tones" {
  var bowl = Bowl(BowlSize.cm15, Spot { x: 0, y: 0 })
  _ = bowl.fill(221)
  for _ in 0..3000 { bowl.advance(0.01, Vector { y: 1.0 }) }

  var synth = struck(Tuning.of(0, bowl))
  heard = listen(edit synth, 125)
  expect strength(heard, 477.07) > 0.07 and strength(heard, 472.27) > 0.045
  expect strength(heard, 493.88) < 0.01
}

test "tones that are two hertz apart swell twice a second" {
  var synth = struck(tuned(440.0, 438.0))
  heard = listen(edit synth, 125)
  loudness =
    [2000, 4000, 8000, 12_000, 15_600].map(at => strength(heard[at - 400..at + 400], 439.0))
  expect loudness[1] < 0.3 * loudness[2] and loudness[3] < 0.3 * loudness[4]
}

test "each higher partial is split too" {
  var synth = struck(tuned(400.0, 380.0))
  heard = listen(edit synth, 25)
  ratio = each(2.71, 5.05, 7.95, 11.3)
  between = strength(heard, 390.0 * ratio)
  expect strength(heard, 400.0 * ratio) > 3.0 * between
  expect strength(heard, 380.0 * ratio) > 3.0 * between
}

test "tones that meet again fall back into step, however opposed they were" {
  var synth = struck(tuned(440.0, 438.0)), steady = struck(tuned(440.0, 440.0))
  _ = listen(edit synth, 25)
  synth.update([tuned(440.0, 440.0)], [])
  _ = listen(edit synth, 600)
  _ = listen(edit steady, 625)
  expect strength(listen(edit synth, 50), 440.0) > 0.95 * strength(listen(edit steady, 50), 440.0)
}

test "a blow is at full strength at once, even on tones that were opposed" {
  var synth = struck(tuned(440.0, 438.0)), steady = struck(tuned(440.0, 440.0))
  _ = listen(edit synth, 31)
  synth.update([Tuning { ..tuned(440.0, 440.0), fade_seconds: 0.05 }], [])
  _ = listen(edit synth, 25)
  synth.update([tuned(440.0, 440.0)], [:strike(0, 1.0)])
  expect strength(listen(edit synth, 40), 440.0) > 0.9 * strength(listen(edit steady, 40), 440.0)
}

test "a ringing note glides to a new pitch with no click" {
  var synth = struck(tuned(200.0, 200.0))
  _ = listen(edit synth, 500)
  var heard = listen(edit synth, 5)
  synth.update([tuned(150.0, 150.0)], [])
  heard.append(listen(edit synth, 125))
  expect strength(heard[4000..], 150.0) > 20.0 * strength(heard[4000..], 200.0)
  expect peak(List.filled_by(heard.size - 1, i => heard[i + 1] - heard[i])) < 0.012
}

test "a bowl on the right is louder on the right" {
  var synth = struck(Tuning.of(0, Bowl(BowlSize.cm15, Spot { x: 200, y: 0 })))
  var twin = copy synth
  expect peak(listen(edit synth, 10, channel: 1)) > 2.0 * peak(listen(edit twin, 10))
}

test "a bowl that's taken away falls silent, and so does a drip" {
  var synth = struck(tuned(440.0, 440.0))
  synth.update([], [:drip(900.0, 0.0)])
  expect strength(listen(edit synth, 3), 980.0) > 0.005
  _ = listen(edit synth, 80)
  expect peak(listen(edit synth, 10)) == 0.0
}

test "seven bowls that are hammered in unison never pass full scale" {
  var synth = Synth(rate)
  tunings = List.filled_by(7, seat => Tuning { ..tuned(440.0, 440.0), seat })
  for _ in 0..50 {
    synth.update(tunings, tunings.map(tuning => Cue.strike(tuning.seat, 1.0)))
    expect 0.7 < peak(listen(edit synth, 2)) <= 1.0
  }
}

test "in hertz, each milliliter that's added to a still bowl leaves its note no higher" {
  var bowl = Bowl(BowlSize.all[each(0..9)], Spot { x: 0, y: 0 })
  for _ in 0..bowl.size.capacity {
    before = Tuning.of(0, bowl)
    _ = bowl.fill(1)
    bowl.advance(0.01, Vector {})
    after = Tuning.of(0, bowl)
    expect after.lower_hertz == after.upper_hertz <= before.upper_hertz
  }
}

// A bowl's upper and lower tones, worked out afresh from where its water lies.
fn tones_by_hand(bowl: Bowl) -> (F64, F64) {
  sides = (F64(bowl.water) / F64(bowl.size.capacity)).sqrt()
  climb = min(bowl.slosh.position.x.hypot(bowl.slosh.position.y), sides)
  (crest, trough) = ((sides + climb).powi(4), (sides - climb).powi(4))
  upper_load = (crest + trough) / 4.0 + sides.powi(4) / 2.0
  lower_load = upper_load + (crest - trough) / 24.0
  dry = 440.0 * (F64(bowl.size.dry_note - 69) / 12.0).exp2()
  (dry / (upper_load * 16.0 / 12.0).exp2(), dry / (lower_load * 16.0 / 12.0).exp2())
}

test "a bowl that rings while the tray is tilted ends up on its own two tones" {
  var tray = Tray()
  expect tray.set_down(5, :cm11, Spot { x: -100, y: 0 })
  expect tray.set_down(2, :cm16, Spot { x: 100, y: 0 })
  tray.pour(5, 87)
  tray.pour(2, 300)
  seat = each(5, 2)
  hand = each(Vector { x: 1.0 }, Vector { y: -1.0 }, Vector { x: -0.6, y: 0.6 })

  // It's struck while it's level, so the voice has to follow the water.
  var played = Instrument { tray }, synth = Synth(rate)
  played.strike(seat, 1.0)
  synth.update(played.tunings(), played.cues)
  for _ in 0..300 { played.advance(0.1, hand, Sway {}) }

  synth.update(played.tunings(), [])
  _ = listen(edit synth, 25)
  var twin = copy synth
  (left, right) = (listen(edit synth, 125), listen(edit twin, 125, channel: 1))
  heard = List.filled_by(left.size, i => left[i] + right[i])
  (upper, lower) = tones_by_hand(played.tray.bowls[seat])
  expect upper - lower > 3.0
  expect strength(heard, upper) > 0.12 and strength(heard, lower) > 0.08
  expect strength(heard, upper + 2.0) < 0.03 and strength(heard, lower - 2.0) < 0.03
}

// The code's heights are whole ten-thousandths, which can cost 1.6 cents in a nearly full bowl.
test "a tuning follows the water through any swirl, to within two cents" (
  size: BowlSize,
  fullness: u8,
  jolts: List<(i8, i8)>,
) {
  var bowl = Bowl(size, Spot { x: 0, y: 0 })
  _ = bowl.fill(size.capacity * fullness / 255)
  for (x, y) in jolts {
    for _ in 0..20 { bowl.advance(0.01, Vector { x: F64(x), y: F64(y) } / 128.0) }

    (tuning, (upper, lower)) = (Tuning.of(0, bowl), tones_by_hand(bowl))
    expect (tuning.upper_hertz / upper).log2().abs() < 2.0 / 1200.0
    expect (tuning.lower_hertz / lower).log2().abs() < 2.0 / 1200.0
  }
}
