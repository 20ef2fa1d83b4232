// Slow needles on quick motors, and on slow timers.
import needles { Instrument, Motor }
import ./cockpit { Cockpit, small_altimeter }
import ./full_size { loose_altimeter, second }

const quick_motor = Motor { ..full_size.motor, max_speed: 5000, max_acceleration: 200_000 }

test "a slow climb's steps are evenly spaced" {
  (fitted, rate, steps_per_second, reading_ms, smoothing, shortest, longest) = each(
    (quick_motor, second, 9, 500, 600ms, 90ms, 135ms),
    (quick_motor, second, 9, 500, 5s, 90ms, 135ms),
    (quick_motor, second, 9, 1000, 1.2s, 90ms, 135ms),
    (quick_motor, second, 9, 80, 2s, 90ms, 135ms),
    (quick_motor, second, 30, 500, 600ms, 30ms, 37ms),
    (full_size.motor, 1000, 2, 1000, 5s, 450ms, 550ms),
  )

  instrument = Instrument { ..loose_altimeter(), motor: fitted, smoothing }
  var cockpit = Cockpit.showing(instrument, 0.0, rate, start: 300)
  for ms in 0..40_000 by reading_ms {
    cockpit.panel.show(0, F64(ms * steps_per_second) / 1080.0)
    cockpit.run(reading_ms * rate / 1000)
  }

  for gap in cockpit.step_gaps(20s) { expect shortest <= gap <= longest }
}

test "an even climb isn't bought with a slower needle" {
  (fitted, rate, ticks) = each((quick_motor, second, 2415), (full_size.motor, 1000, 1335))
  instrument = Instrument { ..loose_altimeter(), motor: fitted, smoothing: 0s }
  var cockpit = Cockpit.showing(instrument, 0.0, rate, start: 300)
  cockpit.panel.show(0, 1000.0)
  cockpit.run(ticks)
  expect cockpit.position() == 1080
  cockpit.settle()
  expect cockpit.paths[0].max() == 1080 and cockpit.position() == 1080
}

type Speed = Int where 200 <= it <= 1_000_000
type Acceleration = Int where 1000 <= it <= 1_000_000_000
type TicksPerMs = Int where 1 <= it <= 12
type Steps = Int where 1 <= it <= 12
type Interval = Int where 100 <= it <= 1000  // In milliseconds.
type Multiple = Int where 1 <= it <= 3

// Each reading is a whole step here, so there's no rounding to excuse an uneven needle.
test "with any motor and timer, a needle's steps are as even as its readings" (
  max_speed: Speed,
  max_acceleration: Acceleration,
  ticks_per_ms: TicksPerMs,
  steps: Steps,
  reading_ms: Interval,
  multiple: Multiple,
  is_upward: Bool,
) {
  interval = Duration.from_ms(reading_ms)
  instrument = small_altimeter(Motor { ..full_size.motor, max_speed, max_acceleration })
  start = if is_upward { 0 } else { 400 }
  var cockpit = Cockpit.showing(
    Instrument { ..instrument, smoothing: interval * multiple },
    F64(start),
    1000 * ticks_per_ms,
  )

  for readings in 1..=28 {
    cockpit.panel.show(0, F64(start + readings * if is_upward { steps } else { -steps }))
    cockpit.run(reading_ms * ticks_per_ms)
  }

  // A step can only fall on a tick, and the needle is still settling to its pace by under 1%.
  even = interval / steps
  leeway = even / 100 + 1ms / ticks_per_ms
  for gap in cockpit.step_gaps(interval * 24) { expect even - leeway <= gap <= even + leeway }
}

test "a step a second is even on the quickest motor, at the highest tick rate" {
  quickest = Motor {
    ..full_size.motor,
    max_speed: Int.max_value(),
    max_acceleration: Int.max_value(),
  }

  instrument = Instrument { ..loose_altimeter(), motor: quickest, smoothing: 2s }
  var cockpit = Cockpit.showing(instrument, 0.0, 1_000_000, start: 300)
  for steps in [2, 4, 6] {
    cockpit.panel.show(0, F64(steps) / 1.08)
    cockpit.run(2_000_000)
  }

  for gap in cockpit.step_gaps(1s) { expect 990ms <= gap <= 1010ms }
}

test "a short move takes its whole smoothing time, however quick the motor" {
  instrument = Instrument {
    ..loose_altimeter(),
    motor: each(full_size.motor, quick_motor),
    smoothing: 2s,
  }

  var cockpit = Cockpit.showing(instrument, 0.0, second, start: 300)
  cockpit.go_to(10.0)
  expect cockpit.position() == 11 and cockpit.steps_made() == 11
  expect cockpit.paths[0].find(11) is some(at) and 19_900 <= at + 1 <= 20_100
}
