// A trim is added to every reading, and changes nothing else.
import needles { Dial, Instrument, Panel, Sensor }
import ./helpers/cockpit { Cockpit, Design, Mishap, small_altimeter, small_compass, small_gauge }
import ./helpers/full_size { loose_altimeter, loose_compass, loose_gauge, loose_sensor, second }

// Trims the needle and lets it settle, leaving just that move as its path.
fn Cockpit.trim_by(edit self, steps: Int) {
  @paths[0] = [@position()]
  @panel.set_trim(0, steps)
  @settle()
}

// Runs for long enough to cross a dial, and expects the needle to be homed in every tick.
fn Cockpit.run_homed(edit self) {
  for _ in 0..2 * second {
    expect @panel.status(0) == :homed
    @run(1)
  }
}

test "each trim replaces the last, and is added to every reading" {
  var cockpit = Cockpit.showing(loose_gauge(), 70.0, second, start: 300)
  expect cockpit.position() == 260 and cockpit.panel.trim(0) == 0

  cockpit.panel.set_trim(0, 5)
  cockpit.run_homed()
  expect cockpit.position() == 265

  cockpit.panel.set_trim(0, -3)
  cockpit.run_homed()
  expect cockpit.position() == 257 and cockpit.panel.trim(0) == -3

  cockpit.panel.show(0, 120.0)
  cockpit.run_homed()
  expect cockpit.position() == 559

  cockpit.panel.set_trim(0, 0)
  cockpit.run_homed()
  expect cockpit.position() == 562 and cockpit.panel.slips_corrected(0) == 0
}

test "a trim moves where a needle waits for a reading, and is kept when it's homed again" {
  var cockpit = full_size.start(loose_gauge(), 300)
  cockpit.trim_by(4)
  expect cockpit.position() == 14

  cockpit.go_to(100.0)
  expect cockpit.position() == 474

  cockpit.panel.home(0)
  cockpit.settle()
  expect cockpit.position() == 474 and cockpit.panel.trim(0) == 4
}

test "a compass goes the short way to its trim" {
  var cockpit = Cockpit.showing(loose_compass(), 359.0, second, start: 300)
  expect cockpit.position().floor_mod(1080) == 1077

  for (trim, moved, position) in [(10, 10, 7), (-10, -20, 1067), (540, -530, 537), (-540, 0, 537)] {
    before = cockpit.position()
    cockpit.trim_by(trim)
    expect cockpit.position() - before == moved and cockpit.steps_made() == moved.abs()
    expect cockpit.panel.position(0) == position and cockpit.panel.slips_corrected(0) == 0
  }
}

test "an altimeter's position, and the step that it's told, have no trim taken off" {
  var cockpit = Cockpit.showing(loose_altimeter(), 5400.0, second, start: 300)
  expect cockpit.position() == 5832

  cockpit.trim_by(-25)
  expect cockpit.position() == 5807 and cockpit.panel.position(0) == 5807

  (is_trimmed, rests_on) = each((true, 5807), (false, 5832))
  cockpit.panel = Panel.new(second, [loose_altimeter()])
  if is_trimmed { cockpit.panel.set_trim(0, -25) }
  cockpit.panel.home_from(0, 5807)
  cockpit.go_to(5400.0)
  expect cockpit.position() == rests_on and cockpit.panel.slips_corrected(0) == 0
}

test "a trimmed needle's sensor corrects a slip, and is measured, just where it is" {
  var cockpit = full_size.start(loose_gauge(), 300)
  cockpit.panel.set_trim(0, 5)
  cockpit.go_to(70.0)
  cockpit.rig.needle(0).knock(60)
  cockpit.go_to(120.0)
  expect cockpit.position() == 567 and cockpit.panel.slips_corrected(0) == 1

  expect cockpit.measure() == :measured(Sensor { first: 462, last: 479, hysteresis: 5 })
  cockpit.settle()
  expect cockpit.position() == 567
}

test "a needle that has given up stays still when it's trimmed, until it's homed" {
  var cockpit = full_size.start(loose_compass(), 300)
  cockpit.rig.needle(0).forced_sensor = false
  cockpit.finish_homing()
  cockpit.paths[0] = [cockpit.position()]
  cockpit.panel.set_trim(0, 9)
  cockpit.panel.show(0, 90.0)
  cockpit.run(second)
  expect cockpit.steps_made() == 0 and cockpit.panel.status(0) == :index_not_found

  cockpit.rig.needle(0).forced_sensor = none
  cockpit.panel.home(0)
  cockpit.settle()
  expect cockpit.position().floor_mod(1080) == 279
}

test "no trim takes a gauge nearer than 4 steps to a stop, and other readings get all of it" {
  (trim, reading, rests_on) = each(
    (-6, 0.0, 4),
    (-7, 0.0, 4),
    (-472, 100.0, 4),
    (-472, 120.0, 90),
    (11, 200.0, 941),
    (12, 200.0, 941),
    (472, 100.0, 941),
    (472, 70.0, 732),
  )

  instrument = each(loose_gauge(), full_size.gauge(none))
  var cockpit = Cockpit.new([instrument], 300, low_stop: each(-2, 3), rate: second)
  cockpit.go_to(reading)
  bumps = cockpit.rig.needle(0).bumps
  cockpit.trim_by(trim)
  expect cockpit.position() == rests_on and cockpit.rig.needle(0).bumps == bumps
  expect cockpit.panel.trim(0) == trim
}

// With no reading it waits at its trim, and no sensor can tell half a turn up from half down.
test "an altimeter that was left at a trim of half a turn has to be told its step" {
  var cockpit = full_size.start(loose_altimeter(), 300)
  cockpit.trim_by(-540)
  saved = cockpit.panel.position(0) else panic("it's homed")

  (is_told, rests_on) = each((true, 540), (false, -540))
  cockpit.panel = Panel.new(second, [loose_altimeter()])
  cockpit.panel.set_trim(0, -540)
  if is_told { cockpit.panel.home_from(0, saved) }
  cockpit.go_to(1000.0)
  expect cockpit.position() == rests_on
}

test "a trim is toward higher steps, even on a scale that runs backward" {
  dial = Dial.with_stops(945, [(0.0, 930), (200.0, 10)], loose_sensor(462, 479))
  var cockpit = full_size.start(Instrument { motor: full_size.motor, dial }, 300)
  for (trim, knots, step) in [(0, 50.0, 700), (5, 50.0, 705), (20, 0.0, 941)] {
    cockpit.panel.set_trim(0, trim)
    cockpit.go_to(knots)
    expect cockpit.position() == step
  }
}

// Trimming at awkward times, on dials that are small enough to try many.

type MidDialReading = Int where 40 <= it <= 104
type Trim = Int where -36 <= it <= 36
type Event = show(MidDialReading) | trim(Trim) | other(Mishap)
type Events = List<(Event, u8)> where it.size <= 12

// On these dials a reading is its own step, so a twin that's never trimmed can be shown the sum.
test "at any status or speed, a trim does just what a new reading would" (
  design: Design,
  events: Events,
) {
  var trimmed = Cockpit.new([design.instrument(design.sensor())], 17), reading = 72, trim = 0
  trimmed.panel.show(0, F64(reading))
  var twin = copy trimmed
  for (event, wait) in events {
    match event {
      :show(step) => {
        reading = step
        trimmed.panel.show(0, F64(reading))
      }
      :trim(steps) => {
        trim = steps
        trimmed.panel.set_trim(0, trim)
      }
      :other(:show(_) | :trim(_)) => {}
      :other(mishap) => {
        trimmed.suffer(0, mishap)
        twin.suffer(0, mishap)
      }
    }

    twin.panel.show(0, F64(reading + trim))
    trimmed.run(17 * Int(wait))
    twin.run(17 * Int(wait))
    expect trimmed.paths == twin.paths and trimmed.panel.trim(0) == trim
    expect trimmed.panel.status(0) == twin.panel.status(0)
    expect trimmed.panel.position(0) == twin.panel.position(0)
    expect trimmed.panel.slips_corrected(0) == twin.panel.slips_corrected(0)
    expect trimmed.panel.measurement(0) == twin.panel.measurement(0)
  }
}

test "with no reading, a needle waits at its trim, which may be half its span or turn" {
  (instrument, trim, waits_at) = each(
    (small_gauge(), 100, 104),
    (small_gauge(), -100, 4),
    (small_compass(), 60, 60),
    (small_compass(), -7, 113),
    (small_altimeter(), 50, 50),
    (small_altimeter(), -50, -50),
  )

  var cockpit = Cockpit.new([instrument], 17)
  if each(false, true) { cockpit.settle() }
  cockpit.panel.set_trim(0, trim)
  cockpit.settle()
  expect cockpit.panel.position(0) == waits_at and (cockpit.position() - waits_at) % 120 == 0
}

// Its count jumps by a turn as it's aimed, which mustn't spoil the pulse that's under way.
test "a compass that's trimmed across north while it's on its sensor still finds a slip" {
  var cockpit = Cockpit.showing(small_compass(), 60.0)
  cockpit.rig.needle(0).knock(6)
  cockpit.panel.set_trim(0, 54)
  cockpit.settle()
  expect cockpit.position().floor_mod(120) == 0

  cockpit.panel.set_trim(0, -40)
  cockpit.settle()
  expect cockpit.position().floor_mod(120) == 20 and cockpit.panel.slips_corrected(0) == 1
}
