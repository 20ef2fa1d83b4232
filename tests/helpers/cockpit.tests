// A panel wired to simulated hardware, with small dials so that tests are quick.
import needles { Coils, Dial, Instrument, Measurement, Motor, Panel, Sensor, TickRate }
import random
import ../../rig { Rig }

pub const tick_rate = 1000
pub const small_motor = Motor { coils: :six_state, max_speed: 500, max_acceleration: 1500 }

// On all three dials, a reading is the number of its own step.
pub fn small_gauge(fitted: Motor = small_motor) -> Instrument {
  dial = Dial.with_stops(200, [(4.0, 4), (196.0, 196)], Sensor { first: 60, last: 64 })
  Instrument { motor: fitted, dial }
}

pub fn small_compass(fitted: Motor = small_motor) -> Instrument {
  dial = Dial.compass(120, [(0.0, 0), (120.0, 120)], Sensor { first: -2, last: 2 })
  Instrument { motor: fitted, dial }
}

pub fn small_altimeter(fitted: Motor = small_motor) -> Instrument {
  dial = Dial.multi_turn(100, [(-100.0, -100), (5000.0, 5000)], Sensor { first: 30, last: 33 })
  Instrument { motor: fitted, dial }
}

pub type Kind = gauge | compass | altimeter

pub fn Kind.instrument(self, fitted: Motor) -> Instrument {
  match self {
    :gauge => small_gauge(fitted)
    :compass => small_compass(fitted)
    :altimeter => small_altimeter(fitted)
  }
}

pub data Cockpit {
  rate: TickRate,
  panel: Panel,
  rig: Rig,
  paths: List<List<Int>>,  // Each needle's real position after each tick.
  wander: Wander? = none,

  // What the sensors have said, oldest first, while it's on its way to the panel.
  unread: Deque<List<u8>> = Deque(),
}

// Makes the first needle's real sensor switch anywhere within a sensor's tolerance. Its places are
// drawn again every so many ticks.
pub data Wander { sensor: Sensor, ticks: Int, rng: random.Rng }

// A sensor that's drawn again at every tick flickers, and a slow needle nearly always sets it off
// at its widest. It only meets the other places if they last a while. So the seed also picks how
// long they last: a tick, about one step at homing speed, or several steps.
pub fn Wander.from_seed(sensor: Sensor, seed: u8) -> Wander {
  Wander { sensor, ticks: [1, 7, 50][seed % 3], rng: random.new(seed) }
}

fn Wander.draw(edit self) -> Sensor {
  Sensor { first, last, hysteresis, tolerance } = @sensor
  low = first - tolerance + @rng.below(2 * tolerance + 1)
  high = last - tolerance + @rng.below(2 * tolerance + 1)
  Sensor { first: low, last: high, hysteresis }
}

pub fn Cockpit.new(
  instruments: [Instrument],
  start: Int = 0,
  low_stop: Int = 0,
  rate: TickRate = tick_rate,
) -> Cockpit {
  var rig = Rig.new(rate)
  for instrument in instruments {
    rig.mount(instrument.motor, instrument.dial, start, low_stop)
  }

  Cockpit {
    rate,
    panel: Panel.new(rate, instruments),
    rig,
    paths: instruments.map(_ => List<Int>()),
  }
}

// A cockpit with one needle, which is homed and at rest on a reading, and has no path yet.
pub fn Cockpit.showing(
  instrument: Instrument,
  reading: F64,
  rate: TickRate = tick_rate,
  start: Int = 0,
) -> Cockpit {
  var cockpit = Cockpit.new([instrument], start, rate: rate)
  cockpit.go_to(reading)
  cockpit.paths[0].clear()
  cockpit
}

// Has the panel read its sensors some ticks late. Call it before the first tick.
pub fn Cockpit.delay_sensors(edit self, ticks: Size) {
  for _ in 0..ticks { @unread.push_back(@rig.sensors) }
}

pub fn Cockpit.run(edit self, ticks: Int) {
  for _ in 0..ticks {
    if edit @wander is some(wander) and @paths[0].size % wander.ticks == 0 {
      @rig.needle(0).sensor = wander.draw()
    }

    if @unread.pop_front() is some(late) {
      @unread.push_back(@rig.sensors)
      @panel.tick(late)
    } else {
      @panel.tick(@rig.sensors)
    }

    @rig.latch(@panel.words)
    for at in 0..@paths.size { @paths[at].push(@position(at)) }
  }
}

// Runs two cockpits side by side, and expects the same words from both in every tick.
pub fn expect_same_words(edit one: Cockpit, edit other: Cockpit, ticks: Int) {
  for _ in 0..ticks {
    one.run(1)
    other.run(1)
    expect one.panel.words == other.panel.words
  }
}

pub fn Cockpit.settle(edit self) {
  for _ in 0..3 * @rate {
    @run(20)
    if List.filled_by(@panel.size(), at => at).all(at => @panel.is_settled(at)) { return }
  }

  panic("the needles didn't settle in a minute")
}

// Runs until the very tick in which the first needle is homed, or gives up.
pub fn Cockpit.finish_homing(edit self) {
  for _ in 0..60 * @rate {
    if @panel.status(0) != :homing { return }
    @run(1)
  }

  panic("the needle was still homing after a minute")
}

// Runs until the very tick in which the first needle's measuring has an outcome.
pub fn Cockpit.finish_measuring(edit self) -> Measurement {
  for _ in 0..60 * @rate {
    if @panel.measurement(0) is some(outcome) { return outcome }
    expect @panel.status(0) == :homing
    @run(1)
  }

  panic("the needle was still measuring after a minute")
}

pub fn Cockpit.measure(edit self) -> Measurement {
  @panel.measure(0)
  @finish_measuring()
}

// Runs with the first needle held still, and then frees it.
pub fn Cockpit.jam(edit self, ticks: Int) {
  @rig.needle(0).is_jammed = true
  @run(ticks)
  @rig.needle(0).is_jammed = false
}

pub fn Cockpit.go_to(edit self, reading: F64) {
  @panel.show(0, reading)
  @settle()
}

pub fn Cockpit.send_all(edit self, reading: F64) {
  for at in 0..@panel.size() { @panel.show(at, reading) }
  @settle()
}

pub fn Cockpit.position(self, needle: Int = 0) -> Int { @rig.needle(needle).position }

// How many steps the first needle has really made along its path, in either direction.
pub fn Cockpit.steps_made(self) -> Int {
  var steps = 0
  for at in 1..@paths[0].size { steps += (@paths[0][at] - @paths[0][at - 1]).abs() }
  steps
}

// The times between each of the first needle's steps and the next, from some time on its path.
pub fn Cockpit.step_gaps(self, from: Duration = 0s) -> List<Duration> {
  path = @paths[0]
  var gaps = List<Duration>(), last_step: Int? = none
  for tick in max(from.ms() * @rate / 1000, 1)..path.size {
    if path[tick] == path[tick - 1] { continue }
    if last_step is some(last) { gaps.push(1s * (tick - last) / @rate) }
    last_step = tick
  }

  expect not gaps.is_empty()
  gaps
}

// Over any two windows in a row, the distances differ by at most the acceleration times a window
// squared. Each of the positions may be up to a step from the ideal one, which allows 4 steps more.
pub fn Cockpit.keeps_to_acceleration(self, fitted: Motor) -> Bool {
  path = @paths[0]
  for ms in [10, 40, 120] {
    window = ms * @rate / 1000
    for at in window..path.size - window {
      change = (path[at + window] - 2 * path[at] + path[at - window]).abs()
      if (change - 4) * @rate * @rate >= fitted.max_acceleration * window * window { return false }
    }
  }

  true
}

// Limits for a drawn motor.
pub type Speed = Int where 150 <= it <= 1200
pub type Acceleration = Int where 400 <= it <= 20_000

pub type Few = Int where 0 <= it <= 9

// Any kind of instrument, with any sensor that its coils allow. A reading is its own step.
pub data Design {
  kind: Kind,
  coils: Coils,
  place: Few,
  spare_width: Few,
  hysteresis: Few,
  looseness: Few,
}

pub const design_size = 144  // A gauge's span, or a turn. It's whole cycles of any coils.

pub type DesignStart = Int where 0 <= it <= design_size

// It can only be on between steps 48 and 103.
pub fn Design.sensor(self) -> Sensor {
  tolerance = @looseness % (@coils.cycle / 2)
  first = 60 + @place
  Sensor {
    first,
    last: first + 4 * tolerance + 1 + @spare_width,
    hysteresis: @hysteresis,
    tolerance,
  }
}

pub fn Design.instrument(self, sensor: Sensor) -> Instrument {
  dial = match @kind {
    :gauge => Dial.with_stops(design_size, [(4.0, 4), (140.0, 140)], sensor)
    :compass => Dial.compass(design_size, [(0.0, 0), (144.0, 144)], sensor)
    :altimeter => Dial.multi_turn(design_size, [(-1000.0, -1000), (1000.0, 1000)], sensor)
  }

  Instrument { motor: Motor { ..small_motor, coils: @coils }, dial }
}

// Whether a real needle at this step shows a reading.
pub fn Design.shows(self, step: Int, reading: Int) -> Bool {
  if @kind == :compass { (step - reading) % design_size == 0 } else { step == reading }
}

// This runs past both ends of a small gauge or compass, and below a small altimeter's marks.
pub type AnyReading = Int where -150 <= it <= 350

pub type Mishap =
  | show(AnyReading)
  | home
  | home_from(AnyReading)
  | measure
  | trim(i8)
  | knock(i8)
  | jam(Bool)
  | force_sensor(Bool?)

pub fn Cockpit.suffer(edit self, needle: Int, mishap: Mishap) {
  match mishap {
    :show(reading) => @panel.show(needle, F64(reading))
    :home => @panel.home(needle)
    :home_from(step) => @panel.home_from(needle, step) catch _ {}
    :measure => @panel.measure(needle) catch _ {}
    :trim(steps) => @panel.set_trim(needle, steps) catch _ {}
    :knock(steps) => @rig.needle(needle).knock(steps)
    :jam(is_jammed) => @rig.needle(needle).is_jammed = is_jammed
    :force_sensor(is_on) => @rig.needle(needle).forced_sensor = is_on
  }
}

// A rotor may be left balanced opposite its field, with half its slip to come. So this taps it, and
// twice, since a step in the same tick could cancel one tap.
pub fn Cockpit.clear_faults(edit self) {
  @rig.needle(0).is_jammed = false
  @rig.needle(0).forced_sensor = none
  for tap in [0, 1, 1] {
    @rig.needle(0).knock(tap)
    @run(1)
  }
}
