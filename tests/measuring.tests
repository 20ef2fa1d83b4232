// Measuring the sensors of full-size instruments.
import needles { Dial, Instrument, Measurement, NoSensor, Panel, Sensor, Step, TurnNotWholeCycles }
import ./cockpit { Cockpit, expect_same_words }
import ./full_size { loose_altimeter, loose_gauge, loose_sensor, second }

test "a needle that can't be measured carries on as if it hadn't been asked" {
  dial = Dial.compass(1000, [(0.0, 0), (360.0, 1000)], Sensor { first: 0, last: 17, hysteresis: 5 })
  instrument = each(Instrument { motor: full_size.motor, dial }, full_size.gauge(none))
  var unasked = full_size.start(instrument, 300)
  unasked.panel.show(0, 150.0)
  unasked.run(each(0, 3 * second))
  var asked = copy unasked
  if instrument.dial.sensor is none {
    expect asked.panel.measure(0) fails NoSensor { needle: 0 }
  } else {
    expect asked.panel.measure(0) fails TurnNotWholeCycles { needle: 0 }
  }

  expect_same_words(edit unasked, edit asked, 4 * second)
}

const real_sensor = Sensor { first: 440, last: 459, hysteresis: 7 }

fn misdescribed_gauge() -> Cockpit {
  var cockpit = full_size.start(full_size.gauge(Sensor { first: 468, last: 473 }), 300)
  cockpit.rig.needle(0).sensor = real_sensor
  cockpit
}

test "a gauge that can't home is measured, and then works with those numbers" {
  var cockpit = misdescribed_gauge()
  expect cockpit.measure() == :measured(real_sensor)
  cockpit.expect_given_up(4)
  expect cockpit.paths[0].max() == 941
  expect cockpit.panel.measurement(0) == :measured(real_sensor)

  cockpit.panel = Panel.new(second, [full_size.gauge(real_sensor)])
  cockpit.go_to(70.0)
  expect cockpit.position() == 260
}

// A gauge that has been measured before its first tick, and is shown 120 knots.
fn measured_gauge(guess: Sensor, real: Sensor) -> Cockpit {
  var cockpit = full_size.start(full_size.gauge(guess), 300)
  cockpit.rig.needle(0).sensor = real
  cockpit.panel.show(0, 120.0)
  expect cockpit.measure() == :measured(Sensor { ..real, tolerance: 0 })
  cockpit
}

// Expects the needle to have given up on a step, and to stay there for longer than homing takes.
fn Cockpit.expect_given_up(edit self, step: Int) {
  for _ in 0..8 * second {
    expect @panel.status(0) == :index_not_found and @position() == step
    @run(1)
  }
}

test "a gauge whose sensor is like its guess, but somewhere else, gives up after measuring" {
  real = each(Sensor { first: 400, last: 405 }, Sensor { first: 540, last: 545 })
  var cockpit = measured_gauge(Sensor { first: 468, last: 473 }, real)
  cockpit.expect_given_up(4)

  cockpit.panel = Panel.new(second, [full_size.gauge(real)])
  cockpit.go_to(120.0)
  expect cockpit.position() == 562
}

test "a gauge homes after measuring a sensor that's within its dial's tolerance" {
  real = each(loose_sensor(464, 481), loose_sensor(460, 477))
  var cockpit = measured_gauge(loose_sensor(462, 479), real)
  cockpit.settle()
  expect cockpit.position() == 562 and cockpit.panel.slips_corrected(0) == 0
}

test "a gauge gives up after measuring a sensor that's just beyond its dial's tolerance" {
  real = each(loose_sensor(465, 482), loose_sensor(468, 485))
  var cockpit = measured_gauge(loose_sensor(462, 479), real)
  cockpit.expect_given_up(4)
}

test "a gauge that measures no pulse gives up where it stands, and can be homed again" {
  var cockpit = full_size.start(loose_gauge(), 300)
  cockpit.rig.needle(0).forced_sensor = false
  cockpit.panel.show(0, 120.0)
  expect cockpit.measure() == :no_pulse
  cockpit.expect_given_up(941)

  cockpit.rig.needle(0).forced_sensor = none
  cockpit.panel.home(0)
  cockpit.settle()
  expect cockpit.position() == 562
}

test "a compass has no stop to hit, so it homes after measuring wherever its sensor is" {
  var cockpit = full_size.start(full_size.compass(Sensor { first: 0, last: 8 }), 300)
  cockpit.rig.needle(0).sensor = Sensor { first: 100, last: 108 }
  cockpit.panel.show(0, 90.0)
  expect cockpit.measure() == :measured(Sensor { first: -2, last: 6 })
  cockpit.settle()
  expect cockpit.panel.position(0) == 270
}

// The sensor moves up by some steps, or back again, after every second crossing.
fn measure_moving_sensor(steps: Step) -> Measurement? {
  var cockpit = misdescribed_gauge(), crossings = 0
  cockpit.panel.measure(0)
  while cockpit.panel.measurement(0) is none {
    was_on = cockpit.rig.sensors[0] == 1
    cockpit.run(1)
    if was_on and cockpit.rig.sensors[0] == 0 { crossings += 1 }
    shift = crossings / 2 % 2 * steps
    cockpit.rig.needle(0).sensor = Sensor { ..real_sensor, first: 440 + shift, last: 459 + shift }
  }

  expect crossings == 6
  cockpit.panel.measurement(0)
}

test measure_moving_sensor {
  2 => :measured(Sensor { first: 441, last: 460, hysteresis: 7, tolerance: 1 })
  6 => :nothing_fits
}

test "a compass's sensor is shifted by whole coil cycles, to be nearest its dial's" {
  var cockpit = full_size.start(full_size.compass(), 300)
  cockpit.rig.needle(0).sensor = Sensor { first: 100, last: 119, hysteresis: 3 }
  expect cockpit.measure() == :measured(Sensor { first: -2, last: 17, hysteresis: 3 })
}

test "an altimeter keeps its turn and its latest reading, whether or not its sensor gives a pulse" {
  sensor = Sensor { first: 1, last: 18, hysteresis: 5 }
  var cockpit = full_size.start(loose_altimeter(), 300)
  cockpit.rig.needle(0).sensor = sensor
  cockpit.go_to(5400.0)
  cockpit.panel.measure(0)
  cockpit.run(second)
  cockpit.panel.show(0, 1000.0)
  expect cockpit.finish_measuring() == :measured(sensor)
  cockpit.settle()
  expect cockpit.position() == 1080 and cockpit.panel.slips_corrected(0) == 0

  cockpit.rig.needle(0).forced_sensor = false
  expect cockpit.measure() == :no_pulse
  cockpit.finish_homing()
  expect cockpit.panel.status(0) == :index_not_found

  cockpit.rig.needle(0).forced_sensor = none
  cockpit.panel.home(0)
  cockpit.settle()
  expect cockpit.position() == 1080 and cockpit.panel.measurement(0) == :no_pulse
}

test "homing trusts a gauge's dial, even after measuring has found its sensor somewhere else" {
  real = Sensor { first: 400, last: 405 }
  var cockpit = measured_gauge(Sensor { first: 468, last: 473 }, real)
  cockpit.expect_given_up(4)

  cockpit.panel.home(0)
  cockpit.settle()
  expect cockpit.panel.status(0) == :homed and cockpit.panel.position(0) == 562
  expect cockpit.position() == 494 and cockpit.panel.measurement(0) == :measured(real)
}
