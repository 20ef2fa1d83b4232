import random
import ./dial { Dial }

// Each pulse is the step where it began, and the one where it ended.
fn edges_of(pulses: [(Int, Int)]) -> Edges {
  var edges = Edges.of(pulses[0].0, pulses[0].1)
  for (on, off) in pulses[1..] { edges.add(on, off) }
  edges
}

fn shifted_first(first: Int, dials_first: Step) -> Int? {
  up = Edges.of(first, first + 23)
  down = Edges.of(first + 19, first - 4)
  sensor =
    try Evidence { up, down, coils: :six_state, travel: :compass(1080), dials_first }.best_fit()
  expect sensor.width() == 20 and sensor.hysteresis == 3 and sensor.tolerance == 0
  sensor.first
}

test shifted_first {
  100, 0       => -2
  104, 0       => 2
  105, 0       => -3
  -999, 0      => -3
  100, 1       => -2
  100, 5000    => 5002
  100, 1 << 24 => none
}

// The slow model's rule, which looks at each pulse.
fn fits(sensor: Sensor, ups: [(Int, Int)], downs: [(Int, Int)]) -> Bool {
  Sensor { first, last, hysteresis, tolerance } = sensor
  ups.all(
    ((on, off)) => max((on - first).abs(), (off - (last + hysteresis + 1)).abs()) <= tolerance
  )
    and downs.all(
      ((on, off)) => max((on - last).abs(), (off - (first - hysteresis - 1)).abs()) <= tolerance
    )
}

const span = 40

fn is_accepted(sensor: Sensor, coils: Coils) -> Bool {
  _ = Dial.with_stops(span, [(0.0, 4), (1.0, span - 4)], sensor) catch _ { return false }
  2 * sensor.tolerance < coils.cycle
}

fn least_tolerance(ups: [(Int, Int)], downs: [(Int, Int)], coils: Coils) -> Int? {
  for tolerance in 0..=4 {
    for first in 0..span {
      for last in first..span {
        for hysteresis in 0..min(first, span - last) {
          sensor = Sensor { first, last, hysteresis, tolerance }
          if fits(sensor, ups, downs) and is_accepted(sensor, coils) { return tolerance }
        }
      }
    }
  }

  none
}

test "the best fit is as good as any that's found by trying every sensor" (
  coils: Coils,
  seed: u32,
) {
  var rng = random.new(seed)
  for _ in 0..10 {
    first = 8 + rng.below(10)
    last = first + rng.below(18)
    lag = rng.below(5)
    choices = 1 + rng.below(8)
    ups = List.filled_by(3, _ => (first + rng.below(choices), last + lag + rng.below(choices)))
    downs = List.filled_by(3, _ => (last + rng.below(choices), first - lag + rng.below(choices)))
    evidence = Evidence {
      up: edges_of(ups),
      down: edges_of(downs),
      coils,
      travel: :end_stops(span),
      dials_first: 20,
    }

    if evidence.best_fit() is some(sensor) {
      expect fits(sensor, ups, downs) and is_accepted(sensor, coils)
      expect least_tolerance(ups, downs, coils) == sensor.tolerance
    } else {
      expect least_tolerance(ups, downs, coils) is none
    }
  }
}
