import needles { Instrument, TickRate }
import ./cockpit { Cockpit, small_altimeter, small_compass, small_gauge, tick_rate }

// Changes a reading steadily for 4 seconds, with the given milliseconds between readings.
fn fly(instrument: Instrument, steps_per_second: Int, gaps: [Int], rate: TickRate) -> Cockpit {
  start = if steps_per_second < 0 { 1800 } else { 0 }
  var cockpit = Cockpit.showing(instrument, F64(start), rate), now = 0, readings = 0
  while now < 4000 {
    next = now + gaps[readings % gaps.size]
    cockpit.panel.show(0, F64(start) + F64(now * steps_per_second) / 1000.0)
    cockpit.run(next * rate / 1000 - now * rate / 1000)
    now = next
    readings += 1
  }

  cockpit
}

// The fewest and the most steps that such a needle makes in any 50 ms, once it's under way.
fn climb(
  instrument: Instrument,
  steps_per_second: Int,
  gaps: [Int],
  rate: TickRate = tick_rate,
) -> (Int, Int) {
  path = fly(instrument, steps_per_second, gaps, rate).paths[0]
  from = 19 * rate / 10
  paces = List.filled_by(2 * rate, at => path[from + at + rate / 20] - path[from + at])
  (paces.min() else panic("no paces"), paces.max() else panic("no paces"))
}

type Gap = Int where 1 <= it <= 90
type Pace = Int where 3 <= it <= 20  // Steps in 50 ms.

test "a steady climb is shown steadily, however the readings are spaced" (
  gaps: [Gap; 12],
  pace: Pace,
) {
  (slowest, fastest) = climb(small_altimeter(), 20 * pace, gaps.map(gap => Int(gap)))

  // Readings are rounded to whole steps, so one step either way is as even as it can be.
  expect pace - 1 <= slowest and fastest <= pace + 1
}

test "it's as steady at any tick rate, going down, and on a compass that passes north" {
  pace = each(4, -4, 17, -17)
  instrument = each(small_altimeter(), small_compass())
  (slowest, fastest) = climb(instrument, 20 * pace, [90, 5, 8, 80, 30], each(500, 2500, 10_000))
  expect pace - 1 <= slowest and fastest <= pace + 1
}

type SlowPace = Int where 3 <= it < 60  // Steps in a second.

// At three steps to a degree, a standard turn and a climb of 500 feet a minute are both 9 steps a
// second.
test "a slow change is shown without dashing from reading to reading" (
  gaps: [Gap; 12],
  pace: SlowPace,
) {
  path = fly(small_altimeter(), pace, gaps.map(gap => Int(gap)), 10_000).paths[0]

  // How far it trails the true reading at each of its steps, in 10,000ths of a step.
  var lags = List<Int>()
  for tick in 19_000..40_000 {
    if path[tick] != path[tick - 1] { lags.push(tick * pace - 10_000 * path[tick]) }
  }

  // It wanders by no more than a faster needle may, which is a step either way.
  lags.sort()
  expect lags[lags.size - 1] - lags[0] <= 20_000
}

test "longer smoothing bridges longer gaps" {
  gaps = [380, 20, 150, 7, 300]
  rate = each(1000, 10_000)
  (slowest, fastest) = climb(Instrument { ..small_altimeter(), smoothing: 400ms }, 200, gaps, rate)
  expect 9 <= slowest and fastest <= 11
  expect climb(small_altimeter(), 200, gaps, rate).0 == 0
}

test "a needle trails a reading by its smoothing time and its room to brake, at any tick rate" {
  (smoothing, rate) = each((100ms, 1000), (100ms, 50_000), (30ms, 10_000), (500ms, 10_000))
  cockpit = fly(Instrument { ..small_altimeter(), smoothing }, 200, [10], rate)

  // A step takes 5 ms, and braking from this speed takes 13 steps. On average the latest reading is
  // a step old, and the motor may be up to a step behind its ideal position.
  expected = smoothing.ms() / 5 + 13 + 1
  expect expected <= 800 - cockpit.position() <= expected + 1
}

test "without smoothing, the same climb stutters" {
  gaps = [90, 5, 8, 80, 30]
  expect climb(small_altimeter(), 60, gaps).0 >= 2
  expect climb(Instrument { ..small_altimeter(), smoothing: 0s }, 60, gaps).0 <= 1
}

test "a reading that's sent over and over is reached as soon as one that's sent once" {
  var once = Cockpit.showing(small_gauge(), 20.0), repeated = Cockpit.showing(small_gauge(), 20.0)
  once.panel.show(0, 40.0)
  once.run(400)
  for _ in 0..40 {
    repeated.panel.show(0, 40.0)
    repeated.run(10)
  }

  expect repeated.paths == once.paths and once.panel.is_settled(0) and once.position() == 40
}

test "a needle never passes a reading that stops changing" {
  var cockpit = Cockpit.showing(small_altimeter(), 0.0)
  for step in 1..=40 {
    cockpit.panel.show(0, F64(step * 12))
    cockpit.run(30)
  }

  cockpit.settle()
  expect cockpit.paths[0].is_sorted() and cockpit.position() == 480
}

test "smoothing is 100 ms unless it's set" { expect small_gauge().smoothing == 100ms }
