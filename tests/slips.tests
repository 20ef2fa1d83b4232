import needles { Dial, Instrument, Motor, Sensor }
import ./cockpit { Cockpit, altimeter, compass, gauge, motor }

test "a knocked gauge is corrected as it passes its sensor, in either direction" {
  (from, to) = each((30, 150), (150, 30))
  slip = each(-18, -6, 6, 18)
  var cockpit = Cockpit.showing(gauge(), F64(from))
  cockpit.rig.needle(0).knock(slip)
  cockpit.run(5)
  expect cockpit.position() == from + slip

  cockpit.go_to(F64(to))
  expect cockpit.position() == to and cockpit.panel.slips_corrected(0) == 1
}

test "an altimeter that jams for a moment is corrected, and keeps its turns" {
  var cockpit = Cockpit.showing(altimeter(), 1000.0)
  cockpit.panel.show(0, 1480.0)
  cockpit.run(400)
  cockpit.rig.needle(0).is_jammed = true
  cockpit.run(each(15, 80))
  cockpit.rig.needle(0).is_jammed = false
  cockpit.settle()
  expect cockpit.position() == 1480 and cockpit.panel.slips_corrected(0) == 1
}

test "a compass is corrected however far it has slipped" {
  var cockpit = Cockpit.showing(compass(), 30.0)
  cockpit.rig.needle(0).knock(6 * each(1..20))
  for heading in [70.0, 110.0, 150.0, 190.0] { cockpit.go_to(heading) }
  expect cockpit.position().floor_mod(120) == 70 and cockpit.panel.slips_corrected(0) == 1
}

test "a needle that turns back on its sensor hasn't slipped" {
  var cockpit = Cockpit.showing(gauge(), 50.0)
  for reading in [60.0, 59.0, 64.0, 61.0, 65.0, 64.0, 66.0, 62.0, 50.0] { cockpit.go_to(reading) }
  expect cockpit.position() == 50 and cockpit.panel.slips_corrected(0) == 0
}

test "a spike of noise on a sensor's line moves nothing" {
  var cockpit = Cockpit.showing(gauge(), 40.0)
  cockpit.panel.show(0, 100.0)
  cockpit.run(each(0..80) * 6)
  cockpit.rig.needle(0).forced_sensor = cockpit.rig.sensors[0] == 0
  cockpit.run(3)
  cockpit.rig.needle(0).forced_sensor = none
  cockpit.settle()
  expect cockpit.position() == 100 and cockpit.panel.slips_corrected(0) == 0
}

test "a needle that finds a slip at full speed, near a stop, still brakes in time" {
  (sensor, from, slip, to) = each(
    (Sensor { first: 20, last: 23 }, 590, -240, 4),
    (Sensor { first: 8, last: 9 }, 590, -240, 4),
    (Sensor { first: 577, last: 580 }, 10, 240, 596),
  )

  dial = Dial.with_stops(600, [(4.0, 4), (596.0, 596)], sensor)
  instrument = Instrument { motor: Motor { ..motor, coils: :half_step }, dial }
  var cockpit = Cockpit.new([instrument], 0, low_stop: each(-3, 4))
  cockpit.go_to(F64(from))
  bumps = cockpit.rig.needle(0).bumps
  cockpit.rig.needle(0).knock(slip)
  cockpit.go_to(F64(to))
  expect cockpit.position() == to and cockpit.panel.slips_corrected(0) == 1
  expect cockpit.rig.needle(0).bumps == bumps and cockpit.rig.needle(0).rushed_steps == 0
}

test "no sensor input, however wild, breaks the speed limit" (pulses: List<(u8, i8)>) {
  var cockpit = Cockpit.showing(each(gauge(), compass(), altimeter()), 100.0)
  for at, (ticks, reading) in pulses {
    cockpit.rig.needle(0).forced_sensor = at % 2 == 0
    cockpit.panel.show(0, F64(reading))
    cockpit.run(ticks)
  }

  expect cockpit.rig.needle(0).rushed_steps == 0
}
