const sensor = Sensor { first: 100, last: 109 }

fn airspeed_step(knots: F64) -> Int? {
  Dial.with_stops(945, [(0.0, 10), (40.0, 50), (100.0, 470), (200.0, 900)]).step_for(knots)
}

test airspeed_step {
  0.0            => 10
  40.0           => 50
  20.4           => 30
  20.6           => 31
  70.0           => 260
  150.0          => 685
  200.0          => 900
  -5.0           => 10
  1e308          => 900
  F64.nan()      => none
  F64.infinity() => none
}

fn heading_step(degrees: F64) -> Int? {
  Dial.compass(1080, [(0.0, 0), (90.0, 280), (360.0, 1080)], sensor).step_for(degrees)
}

test heading_step {
  45.0   => 140
  360.0  => 0
  405.0  => 140
  -270.0 => 280
  359.99 => 1080
}

test "a scale may run backward, and a compass may start anywhere" {
  card = Dial.compass(720, [(-180.0, 360), (180.0, -360)], sensor)
  expect card.step_for(90.0) == -180 and card.step_for(270.0) == 180
}

test "an altimeter's steps count every turn" {
  altimeter = Dial.multi_turn(1080, [(-1000.0, -1080), (20_000.0, 21_600)], sensor)
  expect altimeter.step_for(3500.0) == 3780 and altimeter.step_for(-500.0) == -540
}

test "a dial that couldn't work is refused" {
  scale: List<Mark> = [(0.0, 4), (1.0, 196)]
  expect Dial.with_stops(200, scale, Sensor { first: 8, last: 192 }) succeeds
  expect Dial.with_stops(200, [(0.0, 10)]) fails :too_few_marks
  expect Dial.with_stops(200, [(1.0, 10), (1.0, 20)]) fails :readings_must_rise(1)
  expect Dial.with_stops(200, [(F64.nan(), 10), (1.0, 20)]) fails :readings_must_rise(0)
  expect Dial.with_stops(200, [(-1e308, 10), (1e308, 20)]) fails :readings_must_rise(1)
  expect Dial.with_stops(200, [(0.0, 3), (1.0, 20)]) fails :mark_too_near_stop(0)
  expect Dial.with_stops(199, scale) fails :mark_too_near_stop(1)
  expect Dial.with_stops(200, scale, Sensor { first: 7, last: 20 }) fails :sensor_too_near_stop
  expect Dial.with_stops(200, scale, Sensor { first: 99, last: 193 }) fails :sensor_too_near_stop
  expect Dial.with_stops(200, scale, Sensor { first: 50, last: 50 }) fails :sensor_too_narrow
  expect Dial.multi_turn(each(20, 0, -5), scale, sensor) fails :sensor_too_wide
  expect Dial.compass(200, scale, sensor) fails :marks_must_span_one_turn
}

test "hysteresis and tolerance count at both ends of a sensor" {
  scale: List<Mark> = [(0.0, 4), (1.0, 196)]
  (hysteresis, tolerance) = each((5, 0), (3, 2), (0, 5))
  widest = Sensor { first: 13, last: 187, hysteresis, tolerance }
  expect Dial.with_stops(200, scale, widest) succeeds
  expect Dial.with_stops(200, scale, Sensor { ..widest, first: 12 }) fails :sensor_too_near_stop
  expect Dial.with_stops(200, scale, Sensor { ..widest, last: 188 }) fails :sensor_too_near_stop
  expect Dial.multi_turn(371, scale, widest) succeeds
  expect Dial.multi_turn(370, scale, widest) fails :sensor_too_wide
}

test "any scale is exact at its marks, and stays among them" (unsorted: List<Mark>, reading: F64) {
  var marks = unsorted.filter(mark => mark.0.abs() < 1e307).sorted_by(mark => mark.0)
  marks.dedup_by(mark => mark.0 + 0.0)
  if marks.size < 2 or not reading.is_finite() { return }
  dial = Dial.multi_turn(1080, marks, sensor)
  for (marked, step) in marks { expect dial.step_for(marked) == step }
  found = dial.step_for(reading) else panic("the reading is finite")
  expect marks.any(mark => mark.1 <= found) and marks.any(mark => mark.1 >= found)
}

test "any finite reading is somewhere on any compass" (low: F64, high: F64, reading: F64) {
  dial = Dial.compass(1080, [(low, 0), (high, 1080)], sensor) catch :readings_must_rise(_) {
    return
  }

  if reading.is_finite() {
    expect dial.step_for(reading) is some(step) and 0 <= step <= 1080
  }
}

type Lowest = Int where -1000 <= it <= 1000

// Whether a step is a nearest one to the straight line between two marks, in exact arithmetic.
fn is_nearest(step: Int, reading: Int, marks: [(Int, Int)]) -> Bool {
  shown = reading.clamp(marks[0].0, marks[marks.size - 1].0)
  for at in 1..marks.size {
    (low, from) = marks[at - 1]
    (high, to) = marks[at]
    if shown <= high {
      return 2 * ((step - from) * (high - low) - (shown - low) * (to - from)).abs() <= high - low
    }
  }

  false
}

test "every reading on an uneven scale goes to the nearest step" (
  lowest: Lowest,
  first: Step,
  rest: [(u8, Step); 4],
) {
  var marks: List<(Int, Int)> = [(lowest, first)]
  for at, (gap, step) in rest { marks.push((marks[at].0 + 1 + gap, step)) }
  dial = Dial.multi_turn(1080, marks.map(((reading, step)) => (F64(reading), Step(step))), sensor)
  for reading in marks[0].0 - 2..=marks[4].0 + 2 {
    expect dial.step_for(F64(reading)) is some(step) and is_nearest(step, reading, marks)
  }
}

test "a compass shows the same step a whole turn later, wherever its scale starts" (
  lowest: Lowest,
  turns: i8,
) {
  marks: List<(Int, Int)> = [(lowest, 50), (lowest + 90, 331), (lowest + 360, 1130)]
  dial = Dial.compass(1080, marks.map(((reading, step)) => (F64(reading), Step(step))), sensor)
  for reading in Int(lowest)..lowest + 360 {
    expect dial.step_for(F64(reading + 360 * Int(turns))) is some(step)
      and is_nearest(step, reading, marks)
  }
}
