import ./needles { Dial, Motor, Sensor }
import ./rig { Rig }

// Its claim would say nothing if it took every sensor for a liar.
test "find_turn follows the rig's needle and sensor" {
  motor = Motor { coils: :full_step, max_speed: 500, max_acceleration: 1500 }
  (sensor, distance) = each(
    (Sensor { first: 30, last: 33 }, 550),
    (Sensor { first: 30, last: 37, hysteresis: 3, tolerance: 1 }, 548),
  )

  fitted = RealSensor { sensor, turn: 100 }
  dial = Dial.multi_turn(fitted.turn, [(0.0, 0), (1.0, 1000)], fitted.sensor)
  start = each(-1, 1) * distance
  var panel = Panel.new(1000, [Instrument { motor, dial }]), rig = Rig.new(1000)
  rig.mount(motor, dial, start)
  rig.needle(0).sensor = Sensor {
    ..sensor,
    first: sensor.first - sensor.tolerance,
    last: sensor.last + sensor.tolerance,
  }

  var recorded = copy panel, calls = List<Call>()
  recorded.home_from(0, start + 49)
  while recorded.status(0) == :homing {
    calls.push(:tick(rig.sensors))
    recorded.tick(rig.sensors)
    rig.latch(recorded.words)
  }

  expect find_turn(edit panel, 0, fitted, start, start + 49, calls) == rig.needle(0).position
}
