// Simulated hardware for a panel: a chain of shift registers, stepper motors, end stops and index
// sensors. It only sees the output words, and shares no logic with the driver, so it can judge it.

pub module

import ./needles { Coils, Dial, Motor, Sensor, TickRate, Travel }

// One motor and its needle, as they really are.
pub type Mechanism {
  motor: Motor,
  travel: Travel,
  low_stop: Int,
  phase: Int? = none,  // Which pattern the coils have, once they have one.
  ticks_since_step: Int = 0,
  is_sensor_on: Bool = false,

  // The step that the needle points at. It counts every turn, even on a compass.
  pub readonly position: Int,

  // How many steps have pushed the needle against an end stop.
  pub readonly bumps: Int = 0,

  // How many steps came sooner after the last than the motor's top speed allows.
  pub readonly rushed_steps: Int = 0,

  // Set this to hold the needle still, so that its motor loses steps.
  pub is_jammed: Bool = false,

  // A step at which the first coil pattern holds the rotor. It starts as 0 on a dial with end stops
  // or a tolerance, and otherwise as the step where the needle was mounted.
  pub alignment: Int,

  // The real index sensor, which starts as the dial's. It switches on exact steps, whatever its
  // tolerance, so to make it wander, change it between ticks.
  pub sensor: Sensor?,

  // Set this to make the index sensor read on or off wherever the needle is.
  pub forced_sensor: Bool? = none,
}

pub type Rig {
  tick_rate: TickRate,
  mechanisms: List<Mechanism> = [],
  registers: List<u8> = [],  // Nearest first. Each drives two motors.

  // The index sensors as of the last latch, in the form that Panel.tick takes.
  pub readonly sensors: List<u8> = [],
}

pub fn Rig.new(tick_rate: TickRate) -> Rig { Rig { tick_rate } }

// Adds a motor at the far end of the chain, with its needle at any step. A real end stop needn't
// line up with the coils, so `low_stop` can put it up to half a coil cycle from step 0.
pub fn Rig.mount(edit self, motor: Motor, dial: Dial, position: Int = 0, low_stop: Int = 0) {
  require -motor.coils.cycle < 2 * low_stop <= motor.coils.cycle

  has_tolerance = dial.sensor is some(sensor) and sensor.tolerance > 0
  alignment = if dial.travel is :end_stops(_) or has_tolerance { 0 } else { position }
  var mechanism = Mechanism {
    motor,
    travel: dial.travel,
    sensor: dial.sensor,
    alignment,
    low_stop,
    position,
  }

  mechanism.knock(0)
  @mechanisms.push(mechanism)
  @registers.grow_to(@mechanisms.size.ceil_div(2), 0)
  @sensors.grow_to(@mechanisms.size.ceil_div(8), 0)
}

// A needle, by the order in which it was mounted.
pub fn Rig.needle(self, needle: Int) -> edit Mechanism {
  require 0 <= needle < @mechanisms.size

  @mechanisms[needle]
}

// Shifts one tick's words down the chain, highest bits first, and lets the motors follow them.
pub fn Rig.latch(edit self, words: [u32]) {
  if @registers.is_empty() { return }
  for word in words {
    for byte in word.be_bytes() {
      _ = @registers.pop()
      @registers.insert(0, byte)
    }
  }

  @sensors.fill(0)
  for at in 0..@mechanisms.size {
    @mechanisms[at].drive((@registers[at / 2] >> (4 * (at % 2))) & 0xf, @tick_rate)
    if @mechanisms[at].sense() { @sensors[at / 8] |= u8(1) << (at % 8) }
  }
}

// Turns the needle by force. The coils then pull it to the nearest place where they hold it, so it
// ends up having slipped by a whole number of coil cycles.
pub fn Mechanism.knock(edit self, steps: Int) { @position = @stopped(@position + steps) }

fn Mechanism.drive(edit self, pattern: u8, tick_rate: TickRate) {
  @ticks_since_step += 1
  phase = phase_of(@motor.coils, pattern) else return
  stepped = if @phase is some(last) { @pull(last, phase) } else { 0 }
  if @phase is none { @ticks_since_step = tick_rate }
  if @phase is some(last) and last != phase {
    if @ticks_since_step < tick_rate.ceil_div(@motor.max_speed) { @rushed_steps += 1 }
    @ticks_since_step = 0
  }

  @phase = phase
  if @is_jammed { return }

  pulled_to = @position + @pull(@position - @alignment, phase)
  @position = @stopped(pulled_to)
  if (pulled_to - @position) * stepped > 0 { @bumps += 1 }
}

// The steps from one place in the coil cycle to another, by the nearer way. A rotor that's exactly
// opposite its field feels no pull.
fn Mechanism.pull(self, from: Int, to: Int) -> Int {
  cycle = Int(@motor.coils.cycle)
  ahead = (to - from).floor_mod(cycle)
  if 2 * ahead < cycle { ahead } else if 2 * ahead == cycle { 0 } else { ahead - cycle }
}

fn Mechanism.stopped(self, position: Int) -> Int {
  if @travel is :end_stops(span) { position.clamp(@low_stop, @low_stop + span) } else { position }
}

// Lets the sensor switch, and returns what its line reads.
fn Mechanism.sense(edit self) -> Bool {
  @is_sensor_on = @is_in_sensor_range()
  @forced_sensor else @is_sensor_on
}

fn Mechanism.is_in_sensor_range(self) -> Bool {
  sensor = @sensor else return false
  margin = if @is_sensor_on { sensor.hysteresis } else { 0 }
  low = sensor.first - margin
  high = sensor.last + margin
  match @travel {
    :end_stops(_) => low <= @position <= high
    :compass(turn) | :multi_turn(turn) => (@position - low).floor_mod(turn) <= high - low
  }
}

const full_step: [u8; 4] = [0b0011, 0b0110, 0b1100, 0b1001]
const half_step: [u8; 8] = [0b0001, 0b0011, 0b0010, 0b0110, 0b0100, 0b1100, 0b1000, 0b1001]
const six_state: [u8; 6] = [0b1001, 0b0001, 0b0111, 0b0110, 0b1110, 0b1000]

fn phase_of(coils: Coils, pattern: u8) -> Int? {
  match coils {
    :full_step => full_step.find(pattern)
    :half_step => half_step.find(pattern)
    :six_state => six_state.find(pattern)
  }
}
