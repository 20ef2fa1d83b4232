// A compass goes the short way around, and an altimeter makes every turn.
import needles { Instrument }
import ./helpers/cockpit { Cockpit, small_altimeter, small_compass }
import ./helpers/full_size { loose_compass, second }

fn compass_move(from: F64, to: F64) -> (Int, Int) {
  var cockpit = Cockpit.showing(small_compass(), from)
  start = cockpit.position()
  cockpit.go_to(to)
  (cockpit.position() - start, cockpit.steps_made())
}

test compass_move {
  115.0, 5.0   => (10, 10)
  5.0, 115.0   => (-10, 10)
  10.0, 70.0   => (60, 60)
  70.0, 10.0   => (60, 60)
  10.0, 71.0   => (-59, 59)
  0.0, 120.0   => (0, 0)
  20.0, -700.0 => (0, 0)
}

test "a compass keeps turning one way for as long as its heading does" {
  var cockpit = Cockpit.showing(small_compass(), 0.0)
  start = cockpit.position()
  direction = each(1, -1)
  for step in 1..=600 {
    cockpit.panel.show(0, F64((direction * step).floor_mod(120)))
    cockpit.run(5)
  }

  cockpit.settle()
  expect cockpit.position() - start == direction * 600 and cockpit.steps_made() == 600
  expect cockpit.panel.position(0) == 0
}

test "an altimeter makes every turn, up and down" {
  var cockpit = Cockpit.showing(small_altimeter(), 0.0)
  cockpit.go_to(790.0)
  expect cockpit.position() == 790 and cockpit.panel.position(0) == 790
  cockpit.go_to(-10.0)
  expect cockpit.position() == -10 and cockpit.steps_made() == 1590
}

// It turns at 120 degrees a second, so a smoothing of 2 s leaves it over half a turn behind.
test "a compass that's turning steadily only goes backward if it trails by over half a turn" {
  (smoothing, goes_backward) = each((1s, false), (2s, true))
  instrument = Instrument { ..loose_compass(), smoothing }
  var cockpit = Cockpit.showing(instrument, 0.0, second, start: 300)
  for readings in 1..=1500 {
    cockpit.panel.show(0, 2.4 * F64(readings))
    cockpit.run(second / 50)
  }

  cockpit.settle()
  expect cockpit.paths[0].is_sorted() == not goes_backward
  expect cockpit.panel.position(0) == 0 and cockpit.position().floor_mod(1080) == 0
}
