// A reading that changes steadily moves its needle steadily.
import needles { Instrument, Motor, TickRate }
import ./helpers/cockpit { Cockpit, small_altimeter, small_compass, small_gauge, tick_rate }
import ./helpers/full_size { loose_altimeter, quick_motor, second }

// Changes a reading steadily for 4 seconds, with the given milliseconds between readings.
fn fly(instrument: Instrument, steps_per_second: Int, gaps: [Int], rate: TickRate) -> Cockpit {
  start = if steps_per_second < 0 { 1800 } else { 0 }
  var cockpit = Cockpit.showing(instrument, F64(start), rate), now = 0, readings = 0
  while now < 4000 {
    next = now + gaps[readings % gaps.size]
    cockpit.panel.show(0, F64(start) + F64(now * steps_per_second) / 1000.0)
    cockpit.run(next * rate / 1000 - now * rate / 1000)
    now = next
    readings += 1
  }

  cockpit
}

// The fewest and the most steps that such a needle makes in any 50 ms, once it's under way.
fn climb(
  instrument: Instrument,
  steps_per_second: Int,
  gaps: [Int],
  rate: TickRate = tick_rate,
) -> (Int, Int) {
  path = fly(instrument, steps_per_second, gaps, rate).paths[0]
  from = 19 * rate / 10
  paces = List.filled_by(2 * rate, at => path[from + at + rate / 20] - path[from + at])
  (paces.min() else panic("no paces"), paces.max() else panic("no paces"))
}

type Gap = Int where 1 <= it <= 90
type Pace = Int where 3 <= it <= 20  // Steps in 50 ms.

test "a steady climb is shown steadily, however the readings are spaced" (
  gaps: [Gap; 12],
  pace: Pace,
) {
  (slowest, fastest) = climb(small_altimeter(), 20 * pace, gaps.map(gap => Int(gap)))

  // Readings are rounded to whole steps, so one step either way is as even as it can be.
  expect pace - 1 <= slowest and fastest <= pace + 1
}

test "a needle is steady at any tick rate, going down, and on a compass that passes north" {
  pace = each(4, -4, 17, -17)
  instrument = each(small_altimeter(), small_compass())
  (slowest, fastest) = climb(instrument, 20 * pace, [90, 5, 8, 80, 30], each(500, 2500, 10_000))
  expect pace - 1 <= slowest and fastest <= pace + 1
}

type SlowPace = Int where 3 <= it < 60  // Steps in a second.

// At three steps to a degree, a standard turn and a climb of 500 feet a minute are both 9 steps a
// second.
test "a slow change is shown without dashing from reading to reading" (
  gaps: [Gap; 12],
  pace: SlowPace,
) {
  path = fly(small_altimeter(), pace, gaps.map(gap => Int(gap)), 10_000).paths[0]

  // How far it trails the true reading at each of its steps, in 10,000ths of a step.
  var lags = List<Int>()
  for tick in 19_000..40_000 {
    if path[tick] != path[tick - 1] { lags.push(tick * pace - 10_000 * path[tick]) }
  }

  // It wanders by no more than a faster needle may, which is a step either way.
  lags.sort()
  expect lags[lags.size - 1] - lags[0] <= 20_000
}

test "longer smoothing bridges longer gaps between readings" {
  gaps = [380, 20, 150, 7, 300]
  rate = each(1000, 10_000)
  (slowest, fastest) = climb(Instrument { ..small_altimeter(), smoothing: 400ms }, 200, gaps, rate)
  expect 9 <= slowest and fastest <= 11
  expect climb(small_altimeter(), 200, gaps, rate).0 == 0
}

test "a needle trails a reading by its smoothing time and its room to brake, at any tick rate" {
  (smoothing, rate) = each((100ms, 1000), (100ms, 50_000), (30ms, 10_000), (500ms, 10_000))
  cockpit = fly(Instrument { ..small_altimeter(), smoothing }, 200, [10], rate)

  // A step takes 5 ms, and braking from this speed takes 13 steps. On average the latest reading is
  // a step old, and the motor may be up to a step behind its ideal position.
  expected = smoothing.ms() / 5 + 13 + 1
  expect expected <= 800 - cockpit.position() <= expected + 1
}

test "uneven readings make a needle stutter without smoothing, and not with it" {
  gaps = [90, 5, 8, 80, 30]
  expect climb(small_altimeter(), 60, gaps).0 >= 2
  expect climb(Instrument { ..small_altimeter(), smoothing: 0s }, 60, gaps).0 <= 1
}

test "a needle never passes a reading that stops changing" {
  var cockpit = Cockpit.showing(small_altimeter(), 0.0)
  for step in 1..=40 {
    cockpit.panel.show(0, F64(step * 12))
    cockpit.run(30)
  }

  cockpit.settle()
  expect cockpit.paths[0].is_sorted() and cockpit.position() == 480
}

test "smoothing is 100 ms unless it's set" { expect small_gauge().smoothing == 100ms }

// Slow needles on quick motors, and on slow timers.

test "a slow climb's steps are evenly spaced" {
  (fitted, rate, steps_per_second, reading_ms, smoothing, shortest, longest) = each(
    (quick_motor, second, 9, 500, 600ms, 90ms, 135ms),
    (quick_motor, second, 9, 500, 5s, 90ms, 135ms),
    (quick_motor, second, 9, 1000, 1.2s, 90ms, 135ms),
    (quick_motor, second, 9, 80, 2s, 90ms, 135ms),
    (quick_motor, second, 30, 500, 600ms, 30ms, 37ms),
    (full_size.motor, 1000, 2, 1000, 5s, 450ms, 550ms),
  )

  instrument = Instrument { ..loose_altimeter(), motor: fitted, smoothing }
  var cockpit = Cockpit.showing(instrument, 0.0, rate, start: 300)
  for ms in 0..40_000 by reading_ms {
    cockpit.panel.show(0, F64(ms * steps_per_second) / 1080.0)
    cockpit.run(reading_ms * rate / 1000)
  }

  for gap in cockpit.step_gaps(20s) { expect shortest <= gap <= longest }
}

type WideSpeed = Int where 200 <= it <= 1_000_000
type WideAcceleration = Int where 1000 <= it <= 1_000_000_000
type TicksPerMs = Int where 1 <= it <= 12
type Steps = Int where 1 <= it <= 12
type Interval = Int where 100 <= it <= 1000  // In milliseconds.
type Multiple = Int where 1 <= it <= 3

// Each reading is a whole step here, so there's no rounding to excuse an uneven needle.
test "with any motor and timer, a needle's steps are as even as its readings" (
  max_speed: WideSpeed,
  max_acceleration: WideAcceleration,
  ticks_per_ms: TicksPerMs,
  steps: Steps,
  reading_ms: Interval,
  multiple: Multiple,
  is_upward: Bool,
) {
  interval = Duration.from_ms(reading_ms)
  instrument = small_altimeter(Motor { ..full_size.motor, max_speed, max_acceleration })
  start = if is_upward { 0 } else { 400 }
  var cockpit = Cockpit.showing(
    Instrument { ..instrument, smoothing: interval * multiple },
    F64(start),
    1000 * ticks_per_ms,
  )

  for readings in 1..=28 {
    cockpit.panel.show(0, F64(start + readings * if is_upward { steps } else { -steps }))
    cockpit.run(reading_ms * ticks_per_ms)
  }

  // A step can only fall on a tick, and the needle is still settling to its pace by under 1%.
  even = interval / steps
  leeway = even / 100 + 1ms / ticks_per_ms
  for gap in cockpit.step_gaps(interval * 24) { expect even - leeway <= gap <= even + leeway }
}

test "a step a second is even on the quickest motor, at the highest tick rate" {
  quickest = Motor {
    ..full_size.motor,
    max_speed: Int.max_value(),
    max_acceleration: Int.max_value(),
  }

  instrument = Instrument { ..loose_altimeter(), motor: quickest, smoothing: 2s }
  var cockpit = Cockpit.showing(instrument, 0.0, 1_000_000, start: 300)
  for steps in [2, 4, 6] {
    cockpit.panel.show(0, F64(steps) / 1.08)
    cockpit.run(2_000_000)
  }

  for gap in cockpit.step_gaps(1s) { expect 990ms <= gap <= 1010ms }
}

test "a short move takes its whole smoothing time, however quick the motor" {
  instrument = Instrument {
    ..loose_altimeter(),
    motor: each(full_size.motor, quick_motor),
    smoothing: 2s,
  }

  var cockpit = Cockpit.showing(instrument, 0.0, second, start: 300)
  cockpit.go_to(10.0)
  expect cockpit.position() == 11 and cockpit.steps_made() == 11
  expect cockpit.paths[0].find(11) is some(at) and 19_900 <= at + 1 <= 20_100
}
