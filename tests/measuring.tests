// Measuring finds a sensor's numbers, and harms nothing on the way.
import needles { Coils, Dial, Instrument, Measurement, Motor, Panel, Sensor, Step }
import random
import ./helpers/cockpit {
  Cockpit, Design, DesignStart, Kind, Mishap, Wander, design_size, small_motor,
}
import ./helpers/full_size { loose_altimeter, loose_gauge, loose_sensor, second }

const real_sensor = Sensor { first: 440, last: 459, hysteresis: 7 }

fn misdescribed_gauge() -> Cockpit {
  var cockpit = full_size.start(full_size.gauge(Sensor { first: 468, last: 473 }), 300)
  cockpit.rig.needle(0).sensor = real_sensor
  cockpit
}

test "a gauge that can't home is measured, and then works with those numbers" {
  var cockpit = misdescribed_gauge()
  expect cockpit.measure() == :measured(real_sensor)
  cockpit.expect_given_up(4)
  expect cockpit.paths[0].max() == 941
  expect cockpit.panel.measurement(0) == :measured(real_sensor)

  cockpit.panel = Panel.new(second, [full_size.gauge(real_sensor)])
  cockpit.go_to(70.0)
  expect cockpit.position() == 260
}

// A gauge that has been measured before its first tick, and is shown 120 knots.
fn measured_gauge(guess: Sensor, real: Sensor) -> Cockpit {
  var cockpit = full_size.start(full_size.gauge(guess), 300)
  cockpit.rig.needle(0).sensor = real
  cockpit.panel.show(0, 120.0)
  expect cockpit.measure() == :measured(Sensor { ..real, tolerance: 0 })
  cockpit
}

// Expects the needle to have given up on a step, and to stay there for longer than homing takes.
fn Cockpit.expect_given_up(edit self, step: Int) {
  for _ in 0..8 * second {
    expect @panel.status(0) == :index_not_found and @position() == step
    @run(1)
  }
}

test "a gauge whose sensor is like its guess, but somewhere else, gives up after measuring" {
  real = each(Sensor { first: 400, last: 405 }, Sensor { first: 540, last: 545 })
  var cockpit = measured_gauge(Sensor { first: 468, last: 473 }, real)
  cockpit.expect_given_up(4)

  cockpit.panel = Panel.new(second, [full_size.gauge(real)])
  cockpit.go_to(120.0)
  expect cockpit.position() == 562
}

test "a gauge homes after measuring a sensor that's within its dial's tolerance" {
  real = each(loose_sensor(464, 481), loose_sensor(460, 477))
  var cockpit = measured_gauge(loose_sensor(462, 479), real)
  cockpit.settle()
  expect cockpit.position() == 562 and cockpit.panel.slips_corrected(0) == 0
}

test "a gauge gives up after measuring a sensor that's just beyond its dial's tolerance" {
  real = each(loose_sensor(465, 482), loose_sensor(468, 485))
  var cockpit = measured_gauge(loose_sensor(462, 479), real)
  cockpit.expect_given_up(4)
}

test "a gauge that measures no pulse gives up where it stands, and can be homed again" {
  var cockpit = full_size.start(loose_gauge(), 300)
  cockpit.rig.needle(0).forced_sensor = false
  cockpit.panel.show(0, 120.0)
  expect cockpit.measure() == :no_pulse
  cockpit.expect_given_up(941)

  cockpit.rig.needle(0).forced_sensor = none
  cockpit.panel.home(0)
  cockpit.settle()
  expect cockpit.position() == 562
}

test "a compass has no stop to hit, so it homes after measuring wherever its sensor is" {
  var cockpit = full_size.start(full_size.compass(Sensor { first: 0, last: 8 }), 300)
  cockpit.rig.needle(0).sensor = Sensor { first: 100, last: 108 }
  cockpit.panel.show(0, 90.0)
  expect cockpit.measure() == :measured(Sensor { first: -2, last: 6 })
  cockpit.settle()
  expect cockpit.panel.position(0) == 270
}

// The sensor moves up by some steps, or back again, after every second crossing.
fn measure_moving_sensor(steps: Step) -> Measurement? {
  var cockpit = misdescribed_gauge(), crossings = 0
  cockpit.panel.measure(0)
  while cockpit.panel.measurement(0) is none {
    was_on = cockpit.rig.sensors[0] == 1
    cockpit.run(1)
    if was_on and cockpit.rig.sensors[0] == 0 { crossings += 1 }
    shift = crossings / 2 % 2 * steps
    cockpit.rig.needle(0).sensor = Sensor { ..real_sensor, first: 440 + shift, last: 459 + shift }
  }

  expect crossings == 6
  cockpit.panel.measurement(0)
}

test measure_moving_sensor {
  2 => :measured(Sensor { first: 441, last: 460, hysteresis: 7, tolerance: 1 })
  6 => :nothing_fits
}

test "a compass's measured sensor is shifted by whole coil cycles, to be nearest its dial's" {
  var cockpit = full_size.start(full_size.compass(), 300)
  cockpit.rig.needle(0).sensor = Sensor { first: 100, last: 119, hysteresis: 3 }
  expect cockpit.measure() == :measured(Sensor { first: -2, last: 17, hysteresis: 3 })
}

test "measuring keeps an altimeter's turn and reading, whether or not its sensor gives a pulse" {
  sensor = Sensor { first: 1, last: 18, hysteresis: 5 }
  var cockpit = full_size.start(loose_altimeter(), 300)
  cockpit.rig.needle(0).sensor = sensor
  cockpit.go_to(5400.0)
  cockpit.panel.measure(0)
  cockpit.run(second)
  cockpit.panel.show(0, 1000.0)
  expect cockpit.finish_measuring() == :measured(sensor)
  cockpit.settle()
  expect cockpit.position() == 1080 and cockpit.panel.slips_corrected(0) == 0

  cockpit.rig.needle(0).forced_sensor = false
  expect cockpit.measure() == :no_pulse
  cockpit.finish_homing()
  expect cockpit.panel.status(0) == :index_not_found

  cockpit.rig.needle(0).forced_sensor = none
  cockpit.panel.home(0)
  cockpit.settle()
  expect cockpit.position() == 1080 and cockpit.panel.measurement(0) == :no_pulse
}

test "homing trusts a gauge's dial, even after measuring has found its sensor somewhere else" {
  real = Sensor { first: 400, last: 405 }
  var cockpit = measured_gauge(Sensor { first: 468, last: 473 }, real)
  cockpit.expect_given_up(4)

  cockpit.panel.home(0)
  cockpit.settle()
  expect cockpit.panel.status(0) == :homed and cockpit.panel.position(0) == 562
  expect cockpit.position() == 494 and cockpit.panel.measurement(0) == :measured(real)
}

// From awkward starts and through faults, on dials that are small enough to try many.

fn typical(kind: Kind) -> Design {
  Design { kind, coils: :six_state, place: 0, spare_width: 2, hysteresis: 3, looseness: 2 }
}

// What's measured of a sensor that switches on exact steps.
fn exactly(sensor: Sensor) -> Measurement { :measured(Sensor { ..sensor, tolerance: 0 }) }

// A cockpit that has yet to tick, whose real sensor needn't be its dial's.
fn fitted_with(sensor: Sensor, instrument: Instrument, start: Int) -> Cockpit {
  var cockpit = Cockpit.new([instrument], start)
  cockpit.rig.needle(0).alignment = 0
  cockpit.rig.needle(0).sensor = sensor
  cockpit
}

// How many times a path goes from one step straight to another, on any turn.
fn count_steps(path: [Int], from: Int, to: Int) -> Int {
  places = path.map(step => step.floor_mod(design_size))
  List.filled_by(path.size - 1, at => at).count(at => places[at] == from and places[at + 1] == to)
}

type DesignReading = Int where 4 <= it <= 140
type History = List<(Mishap, u8)> where it.size <= 8

test "whatever a needle has been through, it's measured exactly, and goes to its reading" (
  design: Design,
  start: DesignStart,
  history: History,
  reading: DesignReading,
) {
  sensor = design.sensor()
  var cockpit = fitted_with(sensor, design.instrument(sensor), start)
  for (mishap, wait) in history {
    cockpit.suffer(0, mishap)
    cockpit.run(17 * Int(wait))
  }

  if not history.is_empty() { cockpit.clear_faults() }
  slips = cockpit.panel.slips_corrected(0)
  trimmed = reading + cockpit.panel.trim(0)
  cockpit.paths[0].clear()
  cockpit.panel.measure(0)
  cockpit.panel.show(0, F64(reading))
  expect cockpit.finish_measuring() == exactly(sensor)
  expect count_steps(cockpit.paths[0], sensor.first, sensor.first + 1) >= 3
  expect count_steps(cockpit.paths[0], sensor.first + 1, sensor.first) >= 3

  // The history may have cost an altimeter turns. Tests below show that measuring doesn't.
  cockpit.settle()
  rests_on = if design.kind == :gauge { trimmed.clamp(4, 140) } else { trimmed }
  expect (cockpit.position() - rests_on) % design_size == 0
  expect cockpit.panel.slips_corrected(0) == slips and cockpit.rig.needle(0).rushed_steps == 0
}

test "a needle that's measured at any speed keeps to its limits, and an altimeter to its turn" {
  design = typical(each(:compass, :altimeter))
  instrument = Instrument { ..design.instrument(design.sensor()), smoothing: 0s }
  var cockpit = Cockpit.showing(instrument, 330.0)
  reading = each(-900, 970)
  cockpit.panel.show(0, F64(reading))
  cockpit.run(each(0..20) * 37)
  expect cockpit.measure() == exactly(design.sensor())
  cockpit.settle()
  expect design.shows(cockpit.position(), reading) and cockpit.panel.slips_corrected(0) == 0
  expect cockpit.rig.needle(0).rushed_steps == 0 and cockpit.keeps_to_acceleration(small_motor)
}

test "after its run down, a gauge that's measuring stays 4 steps from its stops" {
  design = typical(:gauge)
  var cockpit = Cockpit.new([design.instrument(design.sensor())], 100, low_stop: each(-2..=3))
  cockpit.panel.measure(0)
  while cockpit.rig.needle(0).bumps == 0 { cockpit.run(1) }
  while cockpit.position() < 8 { cockpit.run(1) }
  bumps = cockpit.rig.needle(0).bumps
  cockpit.paths[0].clear()
  expect cockpit.finish_measuring() == exactly(design.sensor())
  expect cockpit.paths[0].min() == 4 and cockpit.paths[0].max() == design_size - 4
  expect cockpit.rig.needle(0).bumps == bumps and cockpit.keeps_to_acceleration(small_motor)
}

test "a sensor that wanders is measured to within that, from any start on it or near it" (
  design: Design,
  seed: u8,
) {
  set_time_limit(120s)
  real = design.sensor()
  instrument = design.instrument(Sensor { first: real.first, last: real.first + 1 })
  for edge in [real.first, real.last] {
    for start in edge - 12..=edge + 4 by 3 {
      var cockpit = fitted_with(real, instrument, start)
      cockpit.wander = Wander.from_seed(real, seed)
      cockpit.run(seed % 100)
      :measured(found) = cockpit.measure() else panic("the real sensor fits")
      slack = real.tolerance + found.tolerance
      expect found.tolerance <= real.tolerance and (found.first - real.first).abs() <= slack
      expect (found.width() - real.width()).abs() <= 2 * slack
      expect (found.hysteresis - real.hysteresis).abs() <= 2 * slack
    }
  }
}

test "a sensor that moves onto the place where its first crossing began is still measured" {
  design = typical(:compass)
  early = Sensor { first: 60, last: 71, hysteresis: 3 }
  var cockpit = fitted_with(Sensor { ..early, first: 62 }, design.instrument(early), 54)
  cockpit.panel.measure(0)
  while cockpit.position() < 100 { cockpit.run(1) }
  cockpit.rig.needle(0).sensor = early
  expect cockpit.finish_measuring() == :measured(early)
}

test "on a tiny compass, every sensor is measured or refused, from every start" {
  coils = each(Coils.all)
  turn = Int(coils.cycle) * each(2, 3)
  quick = Motor { coils, max_speed: 1000, max_acceleration: 100_000 }
  dial = Dial.compass(turn, [(0.0, 0), (1.0, turn)], Sensor { first: 1, last: 2 })
  for last in 1..turn - 1 {
    for hysteresis in 0..=(turn - last - 2) / 3 {
      sensor = Sensor { first: 1, last, hysteresis }
      is_accepted = last >= 2 and 2 * (last + 2 * hysteresis) < turn
      for start in 0..turn {
        var cockpit = fitted_with(sensor, Instrument { motor: quick, dial }, start)
        expect cockpit.measure() == if is_accepted { exactly(sensor) } else { :nothing_fits }
      }
    }
  }
}

test "short pulses of noise don't change a measurement" (kind: Kind, start: DesignStart, seed: u8) {
  design = typical(kind)
  sensor = design.sensor()
  var cockpit = fitted_with(sensor, design.instrument(sensor), start), rng = random.new(seed)
  cockpit.panel.measure(0)
  while cockpit.panel.measurement(0) is none {
    is_clear = not (50 < cockpit.position().floor_mod(design_size) < 80)
    cockpit.rig.needle(0).forced_sensor = if is_clear and rng.below(3) == 0 { true } else { none }
    cockpit.run(1)
  }

  expect cockpit.panel.measurement(0) == exactly(sensor)
}

test "noise that carries a first crossing over the sensor's next turn doesn't spoil it" {
  design = typical(:altimeter)
  sensor = design.sensor()
  var cockpit = fitted_with(sensor, design.instrument(sensor), 24)
  cockpit.panel.measure(0)
  while cockpit.panel.measurement(0) is none {
    cockpit.rig.needle(0).forced_sensor = if cockpit.position() is 173..=174 { true } else { none }

    cockpit.run(1)
  }

  expect cockpit.paths[0].max() == 246 and cockpit.panel.measurement(0) == exactly(sensor)
}

// A needle that has just been measured, and whose real sensor was its dial's in all crossings but
// one.
fn measured_with_odd_crossing(design: Design, odd_crossing: Int, odd_sensor: Sensor?) -> Cockpit {
  sensor = design.sensor()
  var cockpit = fitted_with(sensor, design.instrument(sensor), 24), crossings = 0
  cockpit.panel.measure(0)
  while cockpit.panel.measurement(0) is none {
    cockpit.rig.needle(0).sensor = if crossings == odd_crossing { odd_sensor } else { sensor }
    cockpit.run(1)
    if cockpit.position() == [100, 40][crossings % 2] { crossings += 1 }
  }

  cockpit
}

test "each of measuring's six crossings counts, and needs a pulse" {
  design = typical(each(Kind.all))
  sensor = design.sensor()
  odd_crossing = each(0..6)
  (odd_sensor, outcome) = each<(Sensor?, Measurement)>(
    (none, :no_pulse),
    (Sensor { ..sensor, first: 65, last: 76 }, :nothing_fits),
  )

  expect measured_with_odd_crossing(design, odd_crossing, odd_sensor).panel.measurement(0)
    == outcome
}

type Shift = Int where -45 <= it <= 35
type Nudge = Int where -3 <= it <= 3

// Homing can't tell such a sensor from the dial's, since its pulse is just as long.
test "wherever its sensor is, a gauge that has measured it reads exactly or gives up" (
  any_design: Design,
  start: DesignStart,
  far: Shift,
  near: Nudge,
  reading: DesignReading,
) {
  design = Design { ..any_design, kind: :gauge }
  guess = design.sensor()
  for shift in [far, near] {
    real = Sensor { ..guess, first: guess.first + shift, last: guess.last + shift }
    var cockpit = fitted_with(real, design.instrument(guess), start)
    cockpit.panel.show(0, F64(reading))
    is_too_near_stop = real.first - real.hysteresis < 8
    expect cockpit.measure() == if is_too_near_stop { :nothing_fits } else { exactly(real) }
    cockpit.finish_homing()
    bumps = cockpit.rig.needle(0).bumps
    cockpit.run(1000)
    expect cockpit.rig.needle(0).bumps == bumps
    expect (cockpit.panel.status(0), cockpit.position())
      == if shift.abs() <= guess.tolerance { (:homed, reading) } else { (:index_not_found, 4) }
  }
}

test "a gauge only homes after measuring if both ends of every pulse were within its tolerance" {
  design = typical(:gauge)
  sensor = design.sensor()
  odd_crossing = each(0..6)
  steps = each(-3..=3)
  odd_sensor = if each(true, false) {
    Sensor { ..sensor, hysteresis: sensor.hysteresis + steps }
  } else if odd_crossing % 2 == 0 {
    Sensor { ..sensor, first: sensor.first + steps }
  } else {
    Sensor { ..sensor, last: sensor.last + steps }
  }

  var cockpit = measured_with_odd_crossing(design, odd_crossing, odd_sensor)
  cockpit.finish_homing()
  expect cockpit.panel.status(0) == if steps.abs() <= 2 { :homed } else { :index_not_found }
}

test "a gauge whose sensor wanders within its dial's numbers homes after measuring" (
  any_design: Design,
  start: DesignStart,
  seed: u8,
  reading: DesignReading,
) {
  design = Design { ..any_design, kind: :gauge }
  sensor = design.sensor()
  var cockpit = fitted_with(sensor, design.instrument(sensor), start)
  cockpit.wander = Wander.from_seed(sensor, seed)
  expect cockpit.measure() is :measured(_)
  cockpit.go_to(F64(reading))
  expect cockpit.position() == reading and cockpit.panel.slips_corrected(0) == 0
}

fn measure_gauge(first: Step, last: Step) -> Measurement {
  design = typical(:gauge)
  var cockpit =
    fitted_with(Sensor { first, last, hysteresis: 2 }, design.instrument(design.sensor()), 100)
  cockpit.measure()
}

// A sensor that's still on where the gauge turns round never ends its pulse.
test measure_gauge {
  10, 134  => :measured(Sensor { first: 10, last: 134, hysteresis: 2, tolerance: 0 })
  9, 20    => :nothing_fits
  120, 135 => :nothing_fits
  6, 20    => :no_pulse
  120, 138 => :no_pulse
}

test "homing cancels measuring, and measuring again starts over" {
  design = typical(each(Kind.all))
  reading = if design.kind == :altimeter { each(-500, 700) } else { 100 }
  var cockpit = Cockpit.showing(design.instrument(design.sensor()), F64(reading))
  expect cockpit.measure() == exactly(design.sensor())
  cockpit.panel.measure(0)
  expect cockpit.panel.measurement(0) is none

  // Nothing would fit, if any of this were remembered.
  cockpit.rig.needle(0).sensor = Sensor { first: 20, last: 30 }
  cockpit.run(each(0, 900, 3000, 6000))
  cockpit.rig.needle(0).sensor = design.sensor()
  var outcome: Measurement? = none
  if each(true, false) {
    cockpit.panel.measure(0)
    outcome = exactly(design.sensor())
  } else if design.kind == :altimeter and each(true, false) {
    cockpit.panel.home_from(0, cockpit.position() + 71)
  } else {
    cockpit.panel.home(0)
  }

  cockpit.settle()
  expect cockpit.panel.measurement(0) == outcome
  expect design.shows(cockpit.position(), reading) and cockpit.panel.slips_corrected(0) == 0
}

test "no fault that spoils its measuring costs an altimeter a turn" {
  design = typical(:altimeter)
  reading = each(-500, 0, 640, 700)
  var cockpit = Cockpit.showing(design.instrument(design.sensor()), F64(reading))
  cockpit.suffer(0, each(:jam(true), :force_sensor(false), :force_sensor(true)))
  if each(true, false) {
    expect cockpit.measure() == :no_pulse
    if each(true, false) { cockpit.finish_homing() }
  } else {
    cockpit.panel.measure(0)
    cockpit.run(1000)
    cockpit.panel.home(0)
    cockpit.finish_homing()
  }

  cockpit.clear_faults()
  cockpit.panel.home(0)
  cockpit.settle()
  expect cockpit.position() == reading and cockpit.panel.slips_corrected(0) == 0
}

test "measuring that keeps being restarted doesn't wind an altimeter up" {
  design = typical(:altimeter)
  var cockpit = Cockpit.new([design.instrument(design.sensor())])
  for _ in 0..10 {
    cockpit.panel.measure(0)
    cockpit.run(1000)
  }

  expect cockpit.paths[0].all(step => step.abs() <= 2 * design_size)
}
