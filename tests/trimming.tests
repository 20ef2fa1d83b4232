// Trimming full-size instruments, whose sensors have hysteresis and tolerance.
import needles { Panel, Sensor, TrimTooLarge }
import ./cockpit { Cockpit, expect_same_words }
import ./full_size { loose_altimeter, loose_compass, loose_gauge, second }

// Trims the needle and lets it settle, leaving just that move as its path.
fn Cockpit.trim_by(edit self, steps: Int) {
  @paths[0] = [@position()]
  @panel.set_trim(0, steps)
  @settle()
}

// Runs for long enough to cross a dial, and expects the needle to be homed in every tick.
fn Cockpit.run_homed(edit self) {
  for _ in 0..2 * second {
    expect @panel.status(0) == :homed
    @run(1)
  }
}

test "each trim replaces the last, and is added to every reading" {
  var cockpit = Cockpit.showing(loose_gauge(), 70.0, second, start: 300)
  expect cockpit.position() == 260 and cockpit.panel.trim(0) == 0

  cockpit.panel.set_trim(0, 5)
  cockpit.run_homed()
  expect cockpit.position() == 265

  cockpit.panel.set_trim(0, -3)
  cockpit.run_homed()
  expect cockpit.position() == 257 and cockpit.panel.trim(0) == -3

  cockpit.panel.show(0, 120.0)
  cockpit.run_homed()
  expect cockpit.position() == 559

  cockpit.panel.set_trim(0, 0)
  cockpit.run_homed()
  expect cockpit.position() == 562 and cockpit.panel.slips_corrected(0) == 0
}

test "a trim moves where a needle waits for a reading, and is kept when it's homed again" {
  var cockpit = full_size.start(loose_gauge(), 300)
  cockpit.trim_by(4)
  expect cockpit.position() == 14

  cockpit.go_to(100.0)
  expect cockpit.position() == 474

  cockpit.panel.home(0)
  cockpit.settle()
  expect cockpit.position() == 474 and cockpit.panel.trim(0) == 4
}

test "a compass goes the short way to its trim" {
  var cockpit = Cockpit.showing(loose_compass(), 359.0, second, start: 300)
  expect cockpit.position().floor_mod(1080) == 1077

  for (trim, moved, position) in [(10, 10, 7), (-10, -20, 1067), (540, -530, 537), (-540, 0, 537)] {
    before = cockpit.position()
    cockpit.trim_by(trim)
    expect cockpit.position() - before == moved and cockpit.steps_made() == moved.abs()
    expect cockpit.panel.position(0) == position and cockpit.panel.slips_corrected(0) == 0
  }
}

test "an altimeter's position, and the step that it's told, have no trim taken off" {
  var cockpit = Cockpit.showing(loose_altimeter(), 5400.0, second, start: 300)
  expect cockpit.position() == 5832

  cockpit.trim_by(-25)
  expect cockpit.position() == 5807 and cockpit.panel.position(0) == 5807

  (is_trimmed, rests_on) = each((true, 5807), (false, 5832))
  cockpit.panel = Panel.new(second, [loose_altimeter()])
  if is_trimmed { cockpit.panel.set_trim(0, -25) }
  cockpit.panel.home_from(0, 5807)
  cockpit.go_to(5400.0)
  expect cockpit.position() == rests_on and cockpit.panel.slips_corrected(0) == 0
}

test "a trimmed needle's sensor corrects a slip, and is measured, just where it is" {
  var cockpit = full_size.start(loose_gauge(), 300)
  cockpit.panel.set_trim(0, 5)
  cockpit.go_to(70.0)
  cockpit.rig.needle(0).knock(60)
  cockpit.go_to(120.0)
  expect cockpit.position() == 567 and cockpit.panel.slips_corrected(0) == 1

  expect cockpit.measure() == :measured(Sensor { first: 462, last: 479, hysteresis: 5 })
  cockpit.settle()
  expect cockpit.position() == 567
}

test "a needle that has given up stays still when it's trimmed, until it's homed" {
  var cockpit = full_size.start(loose_compass(), 300)
  cockpit.rig.needle(0).forced_sensor = false
  cockpit.finish_homing()
  cockpit.paths[0] = [cockpit.position()]
  cockpit.panel.set_trim(0, 9)
  cockpit.panel.show(0, 90.0)
  cockpit.run(second)
  expect cockpit.steps_made() == 0 and cockpit.panel.status(0) == :index_not_found

  cockpit.rig.needle(0).forced_sensor = none
  cockpit.panel.home(0)
  cockpit.settle()
  expect cockpit.position().floor_mod(1080) == 279
}

test "a trim that's refused, or is the same again, changes nothing" {
  var left_alone =
    Cockpit.new([loose_gauge(), loose_compass(), loose_altimeter()], 300, rate: second)
  for needle in 0..3 { left_alone.panel.set_trim(needle, 2) }
  left_alone.settle()
  for needle, reading in [70.0, 40.0, 300.0] { left_alone.panel.show(needle, reading) }
  left_alone.run(second / 4)

  var asked = copy left_alone
  for needle, limit in [472, 540, 540] {
    expect not asked.panel.is_settled(needle)
    for steps in [limit + 1, -limit - 1, Int.max_value(), Int.min_value()] {
      expect asked.panel.set_trim(needle, steps) fails TrimTooLarge { needle, limit }
    }

    expect asked.panel.trim(needle) == 2
    asked.panel.set_trim(needle, 2)
    expect asked.panel.trim(needle) == 2
  }

  expect_same_words(edit left_alone, edit asked, 2 * second)
}

test "a refusal says why" {
  expect "{TrimTooLarge { needle: 3, limit: 472 }}"
    == "needle 3's trim must be within half its span or turn, which is 472 steps"
}

test "no trim takes a gauge nearer than 4 steps to a stop, and other readings get all of it" {
  (trim, reading, rests_on) = each(
    (-6, 0.0, 4),
    (-7, 0.0, 4),
    (-472, 100.0, 4),
    (-472, 120.0, 90),
    (11, 200.0, 941),
    (12, 200.0, 941),
    (472, 100.0, 941),
    (472, 70.0, 732),
  )

  instrument = each(loose_gauge(), full_size.gauge(none))
  var cockpit = Cockpit.new([instrument], 300, low_stop: each(-2, 3), rate: second)
  cockpit.go_to(reading)
  bumps = cockpit.rig.needle(0).bumps
  cockpit.trim_by(trim)
  expect cockpit.position() == rests_on and cockpit.rig.needle(0).bumps == bumps
  expect cockpit.panel.trim(0) == trim
}

// With no reading it waits at its trim, and no sensor can tell half a turn up from half down.
test "an altimeter that was left at a trim of half a turn has to be told its step" {
  var cockpit = full_size.start(loose_altimeter(), 300)
  cockpit.trim_by(-540)
  saved = cockpit.panel.position(0) else panic("it's homed")

  (is_told, rests_on) = each((true, 540), (false, -540))
  cockpit.panel = Panel.new(second, [loose_altimeter()])
  cockpit.panel.set_trim(0, -540)
  if is_told { cockpit.panel.home_from(0, saved) }
  cockpit.go_to(1000.0)
  expect cockpit.position() == rests_on
}
