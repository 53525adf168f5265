// Measures the water's time in whole milliseconds, for the loop. The water only moves in frames,
// but a blow is timed between them, so this can be a little ahead.
import ./bowl { Seconds }

// `ahead` is how many milliseconds have been counted beyond the last frame. Each rounding is
// carried in it, so they never add up.
pub type Stopwatch { pub readonly ahead: F64 = 0.0 }
  claim -0.501 <= @ahead <= 1000.501

pub fn Stopwatch.new() -> Stopwatch { Stopwatch {} }

// The milliseconds that haven't been counted yet, up to this long after the last frame.
pub fn Stopwatch.reach(edit self, seconds: Seconds) -> Size {
  claim (@ahead - old @ahead - F64(result)).abs() <= 1e-9
  claim @ahead >= seconds * 1000.0 - 0.5001 and (result == 0 or @ahead <= seconds * 1000.0 + 0.5001)

  passed = (seconds * 1000.0 - @ahead).round().to_int_clamped(0, 1001)
  @ahead += F64(passed)
  passed
}

// The same, for a new frame.
pub fn Stopwatch.end_frame(edit self, seconds: Seconds) -> Size {
  // All that's counted is the frames' time, and what it's ahead by.
  claim (F64(result) - seconds * 1000.0 - (@ahead - old @ahead)).abs() <= 1e-8
  claim result == 0 or @ahead <= 0.501

  passed = @reach(seconds)
  @ahead -= seconds * 1000.0
  passed
}

test "an hour of frames is an hour, to the millisecond" {
  per_second = each(7, 60, 144)
  var watch = Stopwatch(), total = 0
  for _ in 0..3600 * per_second { total += watch.end_frame(1.0 / F64(per_second)) }

  expect total == 3_600_000
}

test "time that's counted between frames isn't counted again" {
  var watch = Stopwatch()
  expect [watch.reach(0.1), watch.reach(0.12), watch.end_frame(0.25)] == [100, 20, 130]

  // A frame's own time can be earlier than that of a key which was handled before it.
  expect [watch.reach(0.02), watch.end_frame(0.016), watch.end_frame(0.016)] == [20, 0, 12]
}
