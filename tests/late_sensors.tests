// Sensors that the panel reads some ticks late, within the limit that README.md gives.
import needles { Instrument, Motor }
import ./full_size { loose_gauge, loose_sensor }

test "a late sensor is exact if its lag's steps and its wander fit in the tolerance" {
  (max_speed, lag_ticks, wander) = each((650, 30, 0), (330, 30, 1), (330, 30, -1), (1500, 13, 0))
  instrument = Instrument { ..loose_gauge(), motor: Motor { ..full_size.motor, max_speed } }
  var cockpit = full_size.start(instrument, 300)
  cockpit.rig.needle(0).sensor = loose_sensor(462 + wander, 479 + wander)
  cockpit.delay_sensors(lag_ticks)
  for (knots, step) in [(200.0, 930), (0.0, 10), (70.0, 260)] {
    cockpit.go_to(knots)
    expect cockpit.position() == step and cockpit.panel.slips_corrected(0) == 0
  }

  cockpit.rig.needle(0).knock(60)
  cockpit.go_to(120.0)
  expect cockpit.position() == 562 and cockpit.panel.slips_corrected(0) == 1
}
