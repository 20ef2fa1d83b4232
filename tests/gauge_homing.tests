// A gauge can't feel its stop, so only its sensor can show that it really moved.
import ./cockpit { Cockpit }
import ./full_size { second }

// A gauge that couldn't move for its first 2 seconds, and has just been freed.
fn held_gauge(start: Int, knots: F64) -> Cockpit {
  var cockpit = full_size.start(full_size.gauge(), start)
  cockpit.panel.show(0, knots)
  cockpit.jam(2 * second)
  cockpit
}

test "a gauge that was held above its sensor gives up, and can be homed again" {
  var cockpit = held_gauge(900, 120.0)
  cockpit.finish_homing()
  expect cockpit.panel.status(0) == :index_not_found and cockpit.panel.position(0) is none
  expect cockpit.paths[0].size <= 20 * second

  cockpit.panel.home(0)
  cockpit.finish_homing()
  bumps = cockpit.rig.needle(0).bumps
  cockpit.settle()
  expect cockpit.position() == 562 and cockpit.rig.needle(0).bumps == bumps
}

test "a gauge that was held, but got below its sensor, is put right with no slip counted" {
  var cockpit = held_gauge(600, 40.0)
  cockpit.settle()
  expect cockpit.position() == 50 and cockpit.panel.slips_corrected(0) == 0
}
