// What a panel refuses. A refused call says why, and changes nothing.
import needles {
  Dial, Instrument, Motor, NoSensor, NotFinite, NotMultiTurn, Panel, Sensor, TimerTooFast,
  ToleranceTooLarge, TrimTooLarge, TurnNotWholeCycles,
}
import ./helpers/cockpit { Cockpit, expect_same_words, small_compass, small_gauge, small_motor }
import ./helpers/full_size { loose_altimeter, loose_compass, loose_gauge, loose_sensor, second }

test "a motor that's too sluggish for the timer is named" {
  sluggish = small_gauge(Motor { ..small_motor, max_acceleration: 900 })
  expect Panel.new(1_000_000, [small_gauge(), sluggish]) fails TimerTooFast { needle: 1 }
}

test "a tolerance of half a coil cycle is refused" {
  gauge = full_size.gauge(Sensor { ..loose_sensor(462, 479), tolerance: 3 })
  expect Panel.new(second, [full_size.gauge(), gauge]) fails ToleranceTooLarge { needle: 1 }
  finer = Instrument { ..gauge, motor: Motor { ..full_size.motor, coils: :half_step } }
  expect Panel.new(second, [finer]) succeeds
}

test "a sensor needs width and clearance for its tolerance" {
  expect full_size.gauge(loose_sensor(462, 470)) fails :sensor_too_narrow
  expect full_size.gauge(loose_sensor(14, 31)) fails :sensor_too_near_stop
  sensor = each(loose_sensor(462, 471), loose_sensor(15, 32))
  expect Panel.new(second, [full_size.gauge(sensor)]) succeeds
}

test "a tolerance needs a turn of whole coil cycles" {
  tolerance = each(0, 1)
  sensor = Sensor { ..loose_sensor(0, 17), tolerance }
  dial = each(
    Dial.compass(1000, [(0.0, 0), (360.0, 1000)], sensor),
    Dial.multi_turn(1000, [(0.0, 0), (360.0, 1000)], sensor),
  )

  instruments = [Instrument { motor: full_size.motor, dial }]
  if tolerance == 0 {
    expect Panel.new(second, instruments) succeeds
  } else {
    expect Panel.new(second, instruments) fails TurnNotWholeCycles { needle: 0 }
  }
}

test "a reading that isn't a number is refused, and the needle carries on" {
  var cockpit = Cockpit.showing(each(small_gauge(), small_compass()), 10.0)
  cockpit.panel.show(0, 50.0)
  expect cockpit.panel.show(0, each(F64.nan(), F64.infinity())) fails NotFinite { needle: 0 }
  cockpit.settle()
  expect cockpit.panel.position(0) == 50
}

test "a trim that's refused, or is the same again, changes nothing" {
  var left_alone =
    Cockpit.new([loose_gauge(), loose_compass(), loose_altimeter()], 300, rate: second)
  for needle in 0..3 { left_alone.panel.set_trim(needle, 2) }
  left_alone.settle()
  for needle, reading in [70.0, 40.0, 300.0] { left_alone.panel.show(needle, reading) }
  left_alone.run(second / 4)

  var asked = copy left_alone
  for needle, limit in [472, 540, 540] {
    expect not asked.panel.is_settled(needle)
    for steps in [limit + 1, -limit - 1, Int.max_value(), Int.min_value()] {
      expect asked.panel.set_trim(needle, steps) fails TrimTooLarge { needle, limit }
    }

    expect asked.panel.trim(needle) == 2
    asked.panel.set_trim(needle, 2)
    expect asked.panel.trim(needle) == 2
  }

  expect_same_words(edit left_alone, edit asked, 2 * second)
}

test "a gauge or a compass can't be told its step, and carries on as if it hadn't been" {
  var untold = Cockpit.showing(each(full_size.gauge(), full_size.compass()), 0.0, second)
  untold.panel.show(0, 150.0)
  untold.run(second / 4)
  var told = copy untold
  expect told.panel.home_from(0, 300) fails NotMultiTurn { needle: 0 }
  expect_same_words(edit untold, edit told, 2 * second)
}

test "a needle that can't be measured carries on as if it hadn't been asked" {
  dial = Dial.compass(1000, [(0.0, 0), (360.0, 1000)], Sensor { first: 0, last: 17, hysteresis: 5 })
  instrument = each(Instrument { motor: full_size.motor, dial }, full_size.gauge(none))
  var unasked = full_size.start(instrument, 300)
  unasked.panel.show(0, 150.0)
  unasked.run(each(0, 3 * second))
  var asked = copy unasked
  if instrument.dial.sensor is none {
    expect asked.panel.measure(0) fails NoSensor { needle: 0 }
  } else {
    expect asked.panel.measure(0) fails TurnNotWholeCycles { needle: 0 }
  }

  expect_same_words(edit unasked, edit asked, 4 * second)
}

// What a call's failure says, or none if it succeeds.
fn refusal<E: Shown>(call: fn() fails E) -> Text? {
  call() catch failure { return "{failure}" }
  none
}

test "a refused reading, step, measuring or setting names what's at fault" {
  first = loose_gauge()
  var panel = Panel.new(second, [first, first])
  expect refusal(() => panel.show(1, F64.nan())) == "the reading for needle 1 isn't a finite number"
  expect refusal(() => panel.home_from(1, 300))
    == "needle 1 can't be told its step, as its dial isn't multi-turn"

  panel = Panel.new(second, [first, full_size.gauge(none)])
  expect refusal(() => panel.measure(1)) == "needle 1 has no index sensor to measure"

  too_loose = full_size.gauge(Sensor { ..loose_sensor(462, 479), tolerance: 3 })
  expect refusal(() => { _ = Panel.new(second, [first, too_loose]) })
    == "needle 1's sensor needs a tolerance of under half a coil cycle"
  expect refusal(() => { _ = Dial.with_stops(945, [(0.0, 10), (0.0, 50)]) })
    == "mark 1 needs a finite reading, above the one before it"
}

test "a refused trim names its needle and its limit" {
  expect "{TrimTooLarge { needle: 3, limit: 472 }}"
    == "needle 3's trim must be within half its span or turn, which is 472 steps"
}
