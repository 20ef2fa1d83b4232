import needles { Instrument }
import ./cockpit { Cockpit, altimeter, gauge }

// Climbs at a steady rate, with the given ticks between readings. Returns the fewest and the most
// steps that the needle makes in any 50 ticks, once it's under way.
fn climb(instrument: Instrument, steps_per_second: Int, gaps: [Int]) -> (Int, Int) {
  var cockpit = Cockpit.showing(instrument, 0.0), now = 0, readings = 0
  while now < 4000 {
    gap = gaps[readings % gaps.size]
    cockpit.panel.show(0, F64(now * steps_per_second) / 1000.0)
    cockpit.run(gap)
    now += gap
    readings += 1
  }

  path = cockpit.paths[0]
  paces = List.filled_by(2000, at => path[1950 + at] - path[1900 + at])
  (paces.min() else panic("no paces"), paces.max() else panic("no paces"))
}

type Gap = Int where 1 <= it <= 90
type Pace = Int where 3 <= it <= 20  // Steps in 50 ticks.

test "a steady climb is shown steadily, however the readings are spaced" (
  gaps: [Gap; 12],
  pace: Pace,
) {
  (slowest, fastest) = climb(altimeter(), 20 * pace, gaps.map(gap => Int(gap)))

  // Readings are rounded to whole steps, so one step either way is as even as it can be.
  expect pace - 1 <= slowest and fastest <= pace + 1
}

test "without smoothing, the same climb stutters" {
  gaps = [90, 5, 8, 80, 30]
  expect climb(altimeter(), 60, gaps).0 >= 2
  expect climb(Instrument { ..altimeter(), smoothing: 0s }, 60, gaps).0 <= 1
}

test "a reading that's sent over and over is reached as soon as one that's sent once" {
  var once = Cockpit.showing(gauge(), 20.0), repeated = Cockpit.showing(gauge(), 20.0)
  once.panel.show(0, 40.0)
  once.run(400)
  for _ in 0..40 {
    repeated.panel.show(0, 40.0)
    repeated.run(10)
  }

  expect repeated.paths == once.paths and once.panel.is_settled(0) and once.position() == 40
}

test "a needle never passes a reading that stops changing" {
  var cockpit = Cockpit.showing(altimeter(), 0.0)
  for step in 1..=40 {
    cockpit.panel.show(0, F64(step * 12))
    cockpit.run(30)
  }

  cockpit.settle()
  expect cockpit.paths[0].is_sorted() and cockpit.position() == 480
}
