// Sensors that don't switch on exact steps.
import needles { Sensor }
import ./full_size

test "a sensor's hysteresis isn't taken for a slip" {
  var cockpit =
    full_size.start(full_size.gauge(Sensor { first: 468, last: 471, hysteresis: 2 }), 300)
  for (knots, step) in [(120.0, 562), (70.0, 260)] {
    cockpit.go_to(knots)
    expect cockpit.position() == step and cockpit.panel.slips_corrected(0) == 0
  }
}
