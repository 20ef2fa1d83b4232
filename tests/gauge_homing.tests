// A gauge can't feel its stop, so only its sensor can show that it really moved.
import needles { Coils, Dial, Instrument, Motor, Sensor }
import ./cockpit { Cockpit, motor }
import ./full_size { second }

// A gauge that couldn't move for its first 2 seconds, and has just been freed.
fn held_gauge(start: Int, knots: F64) -> Cockpit {
  var cockpit = full_size.start(full_size.gauge(), start)
  cockpit.panel.show(0, knots)
  cockpit.jam(2 * second)
  cockpit
}

test "a gauge that was held above its sensor gives up, and can be homed again" {
  var cockpit = held_gauge(900, 120.0)
  cockpit.finish_homing()
  expect cockpit.panel.status(0) == :index_not_found and cockpit.panel.position(0) is none
  expect cockpit.paths[0].size <= 20 * second

  cockpit.panel.home(0)
  cockpit.finish_homing()
  bumps = cockpit.rig.needle(0).bumps
  cockpit.settle()
  expect cockpit.position() == 562 and cockpit.rig.needle(0).bumps == bumps
}

test "a gauge that was held, but got below its sensor, is put right with no slip counted" {
  var cockpit = held_gauge(600, 40.0)
  cockpit.settle()
  expect cockpit.position() == 50 and cockpit.panel.slips_corrected(0) == 0
}

type Start = Int where 0 <= it <= 200
type First = Int where 8 <= it <= 181
type Width = Int where 2 <= it <= 12
type Ticks = Int where 0 <= it <= 3500
type Reading = Int where 4 <= it <= 196

test "however long a gauge was held, it only says that it's homed if it reads right" (
  coils: Coils,
  first: First,
  width: Width,
  start: Start,
  held_for: Ticks,
  reading: Reading,
) {
  dial = Dial.with_stops(200, [(4.0, 4), (196.0, 196)], Sensor { first, last: first + width - 1 })
  var cockpit = Cockpit.new([Instrument { motor: Motor { ..motor, coils }, dial }], start)
  cockpit.panel.show(0, F64(reading))
  cockpit.jam(held_for)
  cockpit.finish_homing()
  if cockpit.panel.status(0) == :index_not_found {
    expect held_for > 0
    cockpit.panel.home(0)
    cockpit.finish_homing()
  }

  expect cockpit.panel.position(0) == cockpit.position()
  bumps = cockpit.rig.needle(0).bumps
  cockpit.settle()
  expect cockpit.position() == reading and cockpit.panel.slips_corrected(0) == 0
  expect cockpit.rig.needle(0).bumps == bumps and cockpit.rig.needle(0).rushed_steps == 0
}
