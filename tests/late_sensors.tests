// Sensors that the panel reads some ticks late, within the limit that README.md gives.
import needles { Instrument, Motor, Step }
import ./cockpit { Cockpit }
import ./full_size { loose_gauge, loose_sensor, motor }

type LateGauge {
  cockpit: Cockpit,
  unread: Deque<u8>,  // What the sensor has said, oldest first.
}

// Its dial has a tolerance of 2, and its real sensor is `wander` steps from there.
fn LateGauge.new(max_speed: Int, lag_ticks: Size, wander: Step = 0) -> LateGauge {
  gauge = Instrument { ..loose_gauge(), motor: Motor { ..motor, max_speed } }

  var cockpit = full_size.start(gauge, 300), unread = Deque<u8>()
  cockpit.rig.needle(0).sensor = loose_sensor(462 + wander, 479 + wander)
  for _ in 0..lag_ticks { unread.push_back(0) }
  LateGauge { cockpit, unread }
}

// Returns the real step at which it comes to rest, and how many slips it has counted.
fn LateGauge.go_to(edit self, knots: F64) -> (Int, Int) {
  edit cockpit = @cockpit
  cockpit.panel.show(0, knots)
  while not cockpit.panel.is_settled(0) {
    expect cockpit.panel.status(0) != :index_not_found
    @unread.push_back(cockpit.rig.sensors[0])
    cockpit.panel.tick([@unread.pop_front() else panic("one was just added")])
    cockpit.rig.latch(cockpit.panel.words)
  }

  (cockpit.position(), cockpit.panel.slips_corrected(0))
}

test "a late sensor is exact if its lag's steps and its wander fit in the tolerance" {
  (max_speed, lag_ticks, wander) = each((650, 30, 0), (330, 30, 1), (330, 30, -1), (1500, 13, 0))
  var gauge = LateGauge.new(max_speed, lag_ticks, wander)
  for (knots, step) in [(200.0, 930), (0.0, 10), (70.0, 260)] {
    expect gauge.go_to(knots) == (step, 0)
  }

  gauge.cockpit.rig.needle(0).knock(60)
  expect gauge.go_to(120.0) == (562, 1)
}
