// Drives a panel of stepper-driven instrument needles from one timer.

pub module

part panel/chain

import ./driver/bank { Bank, lanes }
import ./driver/dial
import ./driver/motion { Motion }
import ./driver/motor
import ./driver/needle as needle_module { Needle }
import ./driver/survey

pub type Coils = motor.Coils
pub type Motor = motor.Motor
pub type Positive = motor.Positive
pub type TickRate = motor.TickRate

pub type Dial = dial.Dial
pub type DialError = dial.DialError
pub type Mark = dial.Mark
pub type Position = dial.Position
pub type Sensor = dial.Sensor
pub type Step = dial.Step
pub type Travel = dial.Travel

pub type Instrument = needle_module.Instrument
pub type Smoothing = needle_module.Smoothing
pub type Status = needle_module.Status

pub type Measurement = survey.Measurement

// The timer is so fast, and this needle's motor so slow to speed up, that its gain in one tick is
// too small to count. max_acceleration has to be at least tick_rate * tick_rate / 2^30.
pub data TimerTooFast { needle: Int }

TimerTooFast is Shown {
  fn text(self) -> Text {
    "needle {@needle}'s max_acceleration is too low for this tick rate"
  }
}

// A sensor's tolerance is half a coil cycle or more, so the coils couldn't say which step a pass
// meant.
pub data ToleranceTooLarge { needle: Int }

ToleranceTooLarge is Shown {
  fn text(self) -> Text {
    "needle {@needle}'s sensor needs a tolerance of under half a coil cycle"
  }
}

// A dial's turn isn't a whole number of coil cycles, so its sensor doesn't keep its place in them.
pub data TurnNotWholeCycles { needle: Int }

TurnNotWholeCycles is Shown {
  fn text(self) -> Text {
    "needle {@needle}'s turn must be whole coil cycles, to have a tolerance or be measured"
  }
}

// A gauge that has no index sensor was told to measure it.
pub data NoSensor { needle: Int }

NoSensor is Shown {
  fn text(self) -> Text { "needle {@needle} has no index sensor to measure" }
}

// A reading was NaN or an infinity.
pub data NotFinite { needle: Int }

NotFinite is Shown {
  fn text(self) -> Text { "the reading for needle {@needle} isn't a finite number" }
}

// A gauge or a compass was told its step. Only a dial from `Dial.multi_turn` has turns to tell.
pub data NotMultiTurn { needle: Int }

NotMultiTurn is Shown {
  fn text(self) -> Text {
    "needle {@needle} can't be told its step, as its dial isn't multi-turn"
  }
}

// A trim was more than `limit` steps either way, which is half of its dial's span or turn.
pub data TrimTooLarge { needle: Int, limit: Int }

TrimTooLarge is Shown {
  fn text(self) -> Text {
    "needle {@needle}'s trim must be within half its span or turn, which is {@limit} steps"
  }
}

// All the needles on one chain of shift registers. They're numbered from 0, nearest first.
pub type Panel {
  tick_rate: ProofOnly<TickRate>,
  needles: List<Needle>,
  chain: Chain,
  last_sensors: List<u8>,
  is_any_homing: Bool = true,

  // The latest tick's output. Shift it out in order, highest bits first, and then latch it. Each
  // needle has 4 bits, and needle 0 has the lowest 4 of the last word.
  pub readonly words: List<u32>,
}
  claim @chain.word_count()
    == @words.size
    == @last_sensors.size
    == (@needles.size + lanes - 1) / lanes
  claim every at, needle in @needles { needle.is_safe(@motion(at)) }
  claim every at, needle in @needles { needle.is_homing_in_step(@motion(at), @phase(at)) }
  claim @is_any_homing or every needle in @needles { needle.status() != :homing }

  // Each lane has the limits and the coils of its own needle's motor, and a spare lane has none.
  claim every at, needle in @needles {
    needle.motor.allows(@motion(at).step_size, @motion(at).top_speed, @tick_rate)
  }

  claim every at, needle in @needles { @chain.has_coils(at, needle.motor.coils) }

  claim every at in @needles.size..@chain.word_count() * lanes { @chain.is_unconnected(at) }

  claim every method { @has_settings_of(old self) }

  // A needle keeps its trim until it's given another.
  claim every method except [set_trim] {
    every at, needle in old @needles { @needles[at].trim == needle.trim }
  }

  // A needle that's homed stays homed, until it's told to home again or to measure.
  claim every method except [home, home_from, measure] {
    every at, needle in old @needles {
      needle.status() != :homed or @needles[at].status() == :homed
    }
  }

  // One that has given up stays still, and isn't homed, until then too.
  claim every method except [home, home_from, measure] {
    every at, needle in old @needles {
      if needle.status() == :index_not_found {
        @needles[at].status() == :index_not_found
          and @motion(at) == (old self).motion(at)
          and @phase(at) == (old self).phase(at)
      }
    }
  }

  // Only a tick reads the sensors, so no other call can leave a needle newly homed.
  claim every pub method except [tick] {
    every at, needle in old @needles {
      needle.status() == :homed or @needles[at].status() != :homed
    }
  }

  // A measurement stays until the next is begun, and measuring that's canceled leaves none.
  claim every pub method except [measure, tick] {
    every at, needle in old @needles { @needles[at].measurement == needle.measurement }
  }

// Every needle starts homing at the first tick. Until it's given a reading, an altimeter then waits
// at step 0, and any other needle at its dial's lowest reading, plus any trim that it's given.
pub fn Panel.new(tick_rate: TickRate, instruments: [Instrument]) -> Panel
    fails TimerTooFast | ToleranceTooLarge | TurnNotWholeCycles {
  claim fails == any instrument in instruments {
    tick_rate * tick_rate > instrument.motor.max_acceleration * (1 << 30)
      or has_unusable_tolerance(instrument)
  }

  claim if succeeds {
    result.size() == instruments.size
      and result.tick_rate == tick_rate
      and every at, instrument in instruments {
        result.needles[at].is_set_up_for(instrument, tick_rate)
      }
  }

  claim if succeeds {
    every needle in result.needles {
      needle.status() == :homing
        and needle.is_seeking_stop() == (needle.dial.travel is :end_stops(_))
        and needle.trim == 0
    }
  }

  // No sensor can tell which turn an altimeter starts on. So until it has a reading or a trim,
  // it's wanted just where it's taken to start, which is where the next panel will look for it.
  claim if succeeds {
    every at, needle in result.needles {
      needle.dial.travel is not :multi_turn(_) or needle.goal() == result.count(at)
    }
  }

  var needles = List<Needle>(), chain = Chain.new(instruments.size)
  for at, instrument in instruments {
    coils = instrument.motor.coils
    if instrument.dial.sensor is some(sensor) and sensor.tolerance > 0 {
      if not dial.can_resolve(coils, sensor) { fail ToleranceTooLarge { needle: at } }
      if not dial.has_whole_cycles(instrument.dial.travel, coils) {
        fail TurnNotWholeCycles { needle: at }
      }
    }

    (needle, motion) = Needle.start(instrument, tick_rate) else fail TimerTooFast { needle: at }
    needles.push(needle)
    chain.connect(at, coils, motion)
  }

  word_count = chain.word_count()
  Panel {
    tick_rate: proof_only(tick_rate),
    needles,
    chain,
    last_sensors: List.filled(word_count, u8(0)),
    words: List.filled(word_count, u32(0)),
  }
}

// How many needles there are.
pub fn Panel.size(self) -> Int { @needles.size }

// Gives a needle a new reading, at any time between ticks. A refused reading changes nothing.
pub fn Panel.show(edit self, needle: Int, reading: F64) fails NotFinite {
  require 0 <= needle < @size()

  claim never allocates
  claim fails == not reading.is_finite()
  claim if succeeds {
    @needles[needle].dial.step_for(reading) == @needles[needle].wanted
  }

  claim @continues(old self) and @last_sensors == old @last_sensors
  claim @needles[needle].has_sensed_as(
    @motion(needle),
    (old @needles)[needle],
    (old self).motion(needle),
  )
  claim @status(needle) == (old self).status(needle) and @keeps_searches_of(old self)
  claim every other in 0..@size() { other == needle or @matches(old self, other) }

  // A reading that's refused, or is for the same step again, doesn't disturb its own needle either.
  claim if fails or @needles[needle].wanted == (old @needles)[needle].wanted {
    @matches(old self, needle)
  }

  claim @only_replans_for_a_new_step(old self, needle)
  claim if @status(needle) == :homed { @has_set_off(old self, needle) }

  @chain.steer(needle, (edit motion, _) => {
    if not @needles[needle].show(edit motion, reading) { fail NotFinite { needle } }
  })
}

// Sets the steps that are added to each of a needle's readings, in place of its last trim. A homed
// needle sets off at once, and any other once it's homed. A gauge still keeps 4 steps from its
// stops. A refused trim changes nothing.
pub fn Panel.set_trim(edit self, needle: Int, steps: Int) fails TrimTooLarge {
  require 0 <= needle < @size()

  claim never allocates
  claim fails == (2 * steps.abs() > span_or_turn(@needles[needle].dial.travel))
  claim if succeeds { @trim(needle) == steps }
  claim if fails { identical(self, old self) }
  claim if steps == (old self).trim(needle) { identical(self, old self) }

  claim @continues(old self) and @has_readings_of(old self) and @last_sensors == old @last_sensors
  claim @needles[needle].has_sensed_as(
    @motion(needle),
    (old @needles)[needle],
    (old self).motion(needle),
  )
  claim @status(needle) == (old self).status(needle) and @keeps_searches_of(old self)
  claim @slips_corrected(needle) == (old self).slips_corrected(needle)
  claim every other in 0..@size() { other == needle or @matches(old self, other) }
  claim @only_replans_for_a_new_step(old self, needle)
  claim if @status(needle) == :homed { @has_set_off(old self, needle) }

  limit = @needles[needle].dial.max_trim()
  if steps < -limit or steps > limit { fail TrimTooLarge { needle, limit } }
  @chain.steer(needle, (edit motion, _) => @needles[needle].set_trim(edit motion, steps))
}

// Homes a needle again, and then returns it to its latest reading.
pub fn Panel.home(edit self, needle: Int) {
  require 0 <= needle < @size()

  claim @continues(old self) and @has_readings_of(old self)
  claim @status(needle) == :homing and @last_sensors == old @last_sensors
  claim not @is_measuring(needle)
  claim @count(needle) == (old self).count(needle) and @steps_on_sensor(needle) is none
  claim @needles[needle].is_seeking_stop() == (@needles[needle].dial.travel is :end_stops(_))
  claim @search_start(needle)
    == if (old self).status(needle) == :homing {
      (old self).search_start(needle)
    } else {
      @count(needle)
    }

  claim every other in 0..@size() { other == needle or @matches(old self, other) }

  @is_any_homing = true
  @chain.steer(needle, (edit motion, phase) => @needles[needle].home(edit motion, phase))
}

// Tells an altimeter about which step it's really at now, counting all its turns. It homes from
// there, and returns to its latest reading, which is exact if `step` was out by under half a turn.
// Call it before the first tick, or between any two. A refused call changes nothing.
pub fn Panel.home_from(edit self, needle: Int, step: Position) fails NotMultiTurn {
  require 0 <= needle < @size()

  claim fails == not @is_altimeter(needle)
  claim if fails { identical(self, old self) }
  claim @continues(old self) and @has_readings_of(old self) and @last_sensors == old @last_sensors
  claim @slips_corrected(needle) == (old self).slips_corrected(needle)
  claim if succeeds {
    @status(needle) == :homing
      and @count(needle) == step
      and @search_start(needle) == step
      and @steps_on_sensor(needle) is none
      and not @is_measuring(needle)
  }

  claim every other in 0..@size() { other == needle or @matches(old self, other) }

  if @needles[needle].dial.travel is not :multi_turn(_) { fail NotMultiTurn { needle } }
  @is_any_homing = true
  @chain.steer(needle, (edit motion, phase) => @needles[needle].home_from(edit motion, phase, step))
}

// Starts measuring a needle's index sensor, however wrongly its dial describes that. The needle is
// homing meanwhile. Once `measurement` has the outcome, it homes as usual, with its dial unchanged.
// But a gauge gives up where it stands, unless every crossing found the sensor where its dial says.
// `home` or `home_from` cancels it. A refused call changes nothing.
pub fn Panel.measure(edit self, needle: Int) fails NoSensor | TurnNotWholeCycles {
  require 0 <= needle < @size()

  claim fails
    == (@needles[needle].dial.sensor is none
      or splits_a_cycle(@needles[needle].dial.travel, @needles[needle].motor.coils))
  claim if fails { identical(self, old self) }
  claim @continues(old self) and @has_readings_of(old self) and @last_sensors == old @last_sensors
  claim @count(needle) == (old self).count(needle)
  claim @slips_corrected(needle) == (old self).slips_corrected(needle)
  claim if succeeds {
    @is_measuring(needle)
      and @status(needle) == :homing
      and @measurement(needle) is none
      and @needles[needle].is_seeking_stop() == (@needles[needle].dial.travel is :end_stops(_))
  }

  claim @search_start(needle)
    == if fails or (old self).status(needle) == :homing {
      (old self).search_start(needle)
    } else {
      @count(needle)
    }

  claim every other in 0..@size() { other == needle or @matches(old self, other) }

  if @needles[needle].dial.sensor is none { fail NoSensor { needle } }
  if not dial.has_whole_cycles(@needles[needle].dial.travel, @needles[needle].motor.coils) {
    fail TurnNotWholeCycles { needle }
  }

  @is_any_homing = true
  @chain.steer(needle, (edit motion, phase) => @needles[needle].measure(edit motion, phase))
}

// Advances every needle by one tick, and builds `words`. `sensors` has a byte for each word, in
// which needle n's index sensor is bit n % 8 of byte n / 8. Read them just before the call.
pub fn Panel.tick(edit self, sensors: [u8]) {
  require sensors.size == @words.size

  claim never allocates
  claim terminates
  claim @has_readings_of(old self)

  // Whatever the sensors say, no needle's speed changes by more than its motor's limit.
  claim every at in 0..@size() { @motion(at).follows((old self).motion(at)) }

  // Each motor's coils move through their sequence by just the step that its motion made.
  claim every at, needle in @needles {
    sequence = needle.motor.coils.sequence()
    @phase(at) == ((old self).phase(at) + @step_since(old self, at)).floor_mod(sequence.size)
      and @output(at) == sequence[@phase(at)]
  }

  claim every spare in @size()..@words.size * lanes { @output(spare) == 0 }

  // Unless its sensor shows a slip, a homed needle moves on by a tick, and counts the step it made.
  claim every at in 0..@size() {
    if (old self).status(at) == :homed and @slips_corrected(at) == (old self).slips_corrected(at) {
      @motion(at) == (old self).motion(at).next()
        and @count(at) == (old self).count(at) + @step_since(old self, at)
        and if (old self).is_settled(at) {
          @is_settled(at) and @step_since(old self, at) == 0
        } else {
          true
        }
    }
  }

  // One that isn't homed counts its steps too, which is how an altimeter keeps its turns. A gauge
  // that has ended its run against its stop counts from 0.
  claim every at, needle in @needles {
    before = (old @needles)[at]
    needle.search_start == before.search_start
      and if before.is_seeking_stop() and not needle.is_seeking_stop() {
        (old self).motion(at).is_settled() and @count(at) == @step_since(old self, at)
      } else {
        needle.status() == :homed or @count(at) == (old self).count(at) + @step_since(old self, at)
      }
  }

  // Not even homing changes an altimeter's count by more than half a turn.
  claim every at, needle in @needles {
    if needle.dial.travel is :multi_turn(turn) {
      2 * (@count(at) - @step_since(old self, at) - (old self).count(at)).abs() <= turn
    }
  }

  // Every needle heeds its own sensor, before it makes its step. Only a pass over that corrects a
  // slip, or homes a needle that has one.
  claim @last_sensors == sensors
  claim every at in 0..@size() {
    @heeds_sensor(old self, at, @count(at) - @step_since(old self, at))
  }

  // A needle that's homing goes at a quarter of its top speed at most, or is braking to that.
  claim every at, needle in @needles {
    pace = Int(@motion(at).speed).abs()
    needle.status() != :homing
      or 4 * pace <= @motion(at).top_speed
      or pace < Int((old self).motion(at).speed).abs()
  }

  // A real stop may be half a coil cycle inside step 0 or `span`. No step pushes a homed needle
  // past there, even in the tick that finds a slip. One that's measuring keeps 4 steps away.
  claim every at, needle in @needles {
    if needle.is_kept_off_stops() and needle.dial.travel is :end_stops(span) {
      margin = if needle.is_measuring() { 4 } else { needle.motor.coils.sequence().size / 2 }
      (@step_since(old self, at) >= 0 or @count(at) >= margin)
        and (@step_since(old self, at) <= 0 or @count(at) <= span - margin)
    }
  }

  // A gauge that gives up is 4 steps from its high stop, or from either if it was measuring.
  claim every at, needle in @needles {
    if (old self).status(at) == :homing
        and needle.status() == :index_not_found
        and needle.dial.travel is :end_stops(span) {
      @count(at) == span - 4 or ((old self).is_measuring(at) and @count(at) == 4)
    }
  }

  // Whatever its sensor says, a needle that's measuring gets on with its runs. A gauge only goes on
  // to home if it found its sensor where its dial says.
  claim every at, needle in @needles {
    needle.has_measured_on((old @needles)[at], (old self).motion(at))
  }

  claim every at in 0..@size() {
    if (old self).is_measuring(at) and not (old self).motion(at).is_settled() {
      @motion(at) == (old self).motion(at).next()
    }
  }

  for at, byte in sensors {
    invariant @continues(old self) and @has_readings_of(old self) and @keeps_plans_of(old self)
    invariant @keeps_searches_of(old self)
    invariant @last_sensors[..at] == sensors[..at]
      and @last_sensors[at..] == (old @last_sensors)[at..]
    invariant every needle in 0..@size() {
      if needle < at * lanes {
        @heeds_sensor(old self, needle, @count(needle))
      } else {
        @matches(old self, needle)
      }
    }

    if byte != @last_sensors[at] { @sensors_changed(at, byte) }
  }

  spec sensed = self
  if @is_any_homing { @check_homing() }
  spec planned = self
  prove every at in 0..@size() { @heeds_sensor(old self, at, @count(at)) } by {
    cases @matches(sensed, at)
  }

  prove every at, needle in @needles {
    if (old @needles)[at].is_seeking_stop() and not needle.is_seeking_stop() {
      (old self).motion(at).is_settled() and @count(at) == 0
    } else {
      @count(at) == sensed.count(at)
    }
  }

  prove every at, needle in @needles { needle.moves_safely(@motion(at), @motion(at).next()) } by {
    needle_module.stays_safe(needle, @motion(at))
  }

  @chain.advance(edit @words)
  prove every at in 0..@size() { @motion(at) == planned.motion(at).next() }
  prove every at in 0..@size() { @count(at) == planned.count(at) + @step_since(old self, at) }
}

pub fn Panel.status(self, needle: Int) -> Status {
  require 0 <= needle < @size()

  @needles[needle].status()
}

// The step that a needle is at, or none unless it's homed. A compass's is within its first turn.
pub fn Panel.position(self, needle: Int) -> Int? {
  require 0 <= needle < @size()

  claim (result is not none) == (@status(needle) == :homed)
  claim if result is some(step) {
    match @needles[needle].dial.travel {
      :compass(turn) => step == @count(needle).floor_mod(turn)
      :end_stops(_) | :multi_turn(_) => step == @count(needle)
    }
  }

  claim if result is some(step) and @needles[needle].dial.travel is :end_stops(span) {
    0 <= step <= span
  }

  // A needle can only come to rest on exactly the trimmed step of its latest reading.
  claim if result is some(step) and @is_settled(needle) {
    match @needles[needle].dial.travel {
      :compass(turn) => step == @needles[needle].goal().floor_mod(turn)
      :end_stops(_) | :multi_turn(_) => step == @needles[needle].goal()
    }
  }

  if @status(needle) != :homed { return none }
  step = @needles[needle].position(@motion(needle))
  if @needles[needle].dial.travel is :compass(turn) { step.floor_mod(turn) } else { step }
}

// Whether a needle is homed, and at rest on its latest reading.
pub fn Panel.is_settled(self, needle: Int) -> Bool {
  require 0 <= needle < @size()

  @status(needle) == :homed and @motion(needle).is_settled()
}

// How many times a needle's index sensor has shown that it had slipped. A count that keeps growing
// means that the needle binds, or that its motor's limits are set too high.
pub fn Panel.slips_corrected(self, needle: Int) -> Int {
  require 0 <= needle < @size()

  @needles[needle].slips_corrected
}

// A needle's trim, as it was last set, which is 0 at first. Save it to set again at the next start.
pub fn Panel.trim(self, needle: Int) -> Int {
  require 0 <= needle < @size()

  @needles[needle].trim
}

// How a needle's latest measuring ended. It's none until then, and stays none if that's canceled.
pub fn Panel.measurement(self, needle: Int) -> Measurement? {
  require 0 <= needle < @size()

  @needles[needle].measurement
}

internal fn Panel.motion(self, needle: Size) -> Motion { @chain.motion(needle) }

fn Panel.sensors_changed(edit self, at: Size, byte: u8) {
  claim @continues(old self) and @has_readings_of(old self) and @keeps_plans_of(old self)
  claim @keeps_searches_of(old self)
  claim @last_sensors == (old @last_sensors).with_item_at(at, byte)
  claim every needle in 0..@size() {
    if needle / lanes == at {
      @heeds_sensor(old self, needle, @count(needle))
    } else {
      @matches(old self, needle)
    }
  }

  changed = byte ^ replace(edit @last_sensors[at], byte)
  for needle in at * lanes..min((at + 1) * lanes, @size()) {
    invariant every other in 0..@size() {
      if at * lanes <= other < needle {
        @heeds_sensor(old self, other, @count(other))
      } else {
        @matches(old self, other)
      }
    }

    if not has_bit(changed, needle) { continue }
    @chain.steer(needle, (edit motion, phase) => {
      @needles[needle].sensor_changed(edit motion, phase, has_bit(byte, needle))
    })
  }
}

fn Panel.check_homing(edit self) {
  claim @continues(old self) and @has_readings_of(old self)
  claim every at, before in old @needles {
    if before.is_seeking_stop() and not @needles[at].is_seeking_stop() {
      (old self).motion(at).is_settled() and @count(at) == 0
    } else {
      @count(at) == (old self).count(at)
    }
  }

  claim every at, before in old @needles {
    @matches(old self, at) or @needles[at].has_ended_run(@motion(at), before, (old self).motion(at))
  }

  claim every at, before in old @needles {
    @needles[at].has_measured_on(before, (old self).motion(at))
  }

  var is_any_homing = false
  for needle in 0..@size() {
    if @needles[needle].status() != :homing { continue }
    is_any_homing = true
    if not @motion(needle).is_settled() { continue }
    is_on = has_bit(@last_sensors[needle / lanes], needle)
    @chain.steer(
      needle,
      (edit motion, phase) => @needles[needle].end_run(edit motion, phase, is_on),
    )
  }

  @is_any_homing = is_any_homing
}

// Whether a needle's own bit is set, in a byte of sensors that it shares with seven others.
fn has_bit(byte: u8, needle: Size) -> Bool { (byte & (u8(1) << (needle % lanes))) != 0 }

// The claims are written in terms of the definitions below.

spec fn has_unusable_tolerance(instrument: Instrument) -> Bool {
  sensor = instrument.dial.sensor else return false
  coils = instrument.motor.coils
  2 * sensor.tolerance >= coils.sequence().size
    or (sensor.tolerance > 0 and splits_a_cycle(instrument.dial.travel, coils))
}

spec fn span_or_turn(travel: Travel) -> Int {
  match travel {
    :end_stops(span) => span
    :compass(turn) | :multi_turn(turn) => turn
  }
}

spec fn splits_a_cycle(travel: Travel, coils: Coils) -> Bool {
  match travel {
    :end_stops(_) => false
    :compass(turn) | :multi_turn(turn) => turn % coils.sequence().size != 0
  }
}

// The 4 bits that the chain of shift registers holds for a needle, once `words` is latched.
spec fn Panel.output(self, needle: Int) -> Int {
  bank.digit(@words[@words.size - 1 - needle / lanes], needle % lanes)
}

internal spec fn Panel.count(self, needle: Int) -> Int { @needles[needle].count(@motion(needle)) }

internal spec fn Panel.phase(self, needle: Int) -> Int { @chain.phase(needle) }

internal spec fn Panel.step_since(self, earlier: Panel, needle: Int) -> Int {
  @motion(needle).step_since(earlier.motion(needle))
}

// Whether every needle still has the speed, the limits and the coils that it had in another panel.
spec fn Panel.continues(self, other: Panel) -> Bool {
  @needles.size == other.needles.size and @words == other.words and every at in 0..@needles.size {
    @motion(at).continues(other.motion(at)) and @phase(at) == other.phase(at)
  }
}

// Whether a needle is bound for its reading's trimmed step. A compass goes the short way, and only
// forgets whole turns. Any other needle keeps its count, and has all the steps from there to go.
spec fn Panel.has_set_off(self, earlier: Panel, needle: Int) -> Bool {
  to_go = @motion(needle).steps_left
  goal = @needles[needle].goal()
  @needles[needle].dial.is_trimmed(@needles[needle].wanted, @trim(needle), goal)
    and @needles[needle].is_bound_for(goal)
    and match @needles[needle].dial.travel {
      :compass(turn) => (@count(needle) - earlier.count(needle)) % turn == 0
        and @needles[needle].is_aimed_the_short_way(@motion(needle))
        and (not earlier.is_settled(needle) or -turn < 2 * to_go <= turn)
      :end_stops(_) | :multi_turn(_) => @count(needle) == earlier.count(needle)
    }
}

// Whether a needle that was already bound for its reading's trimmed step has just the same count
// and plan.
spec fn Panel.only_replans_for_a_new_step(self, earlier: Panel, needle: Int) -> Bool {
  not earlier.needles[needle].is_bound_for(@needles[needle].goal())
    or (@motion(needle) == earlier.motion(needle) and @count(needle) == earlier.count(needle))
}

// Whether a needle has done right by what its sensor did since an earlier panel.
internal spec fn Panel.heeds_sensor(self, earlier: Panel, needle: Int, count: Int) -> Bool {
  before = earlier.needles[needle]
  motion = earlier.motion(needle)
  phase = earlier.phase(needle)
  was_on = earlier.is_sensor_on(needle)
  is_on = @is_sensor_on(needle)
  if before.status() == :homed {
    @needles[needle].heeds_sensor(count, before, motion, phase, was_on, is_on)
  } else {
    @needles[needle].is_homed_only_by_a_pass(count, before, motion, phase, was_on, is_on)
  }
}

internal spec fn Panel.is_sensor_on(self, needle: Int) -> Bool {
  ((@last_sensors[needle / 8] >> (needle % 8)) & 1) == 1
}

// Whether a needle is just as it was in another panel.
spec fn Panel.matches(self, other: Panel, needle: Int) -> Bool {
  identical(@needles[needle], other.needles[needle]) and @motion(needle) == other.motion(needle)
}

// Whether each needle that was homed in another panel has the same plan, or else had slipped.
spec fn Panel.keeps_plans_of(self, other: Panel) -> Bool {
  every at, before in other.needles {
    before.status() != :homed
      or (@needles[at].status() == :homed
        and @needles[at].slips_corrected >= before.slips_corrected
        and (@needles[at].slips_corrected > before.slips_corrected
          or @motion(at) == other.motion(at)))
  }
}

// Whether each needle still knows where its search began and what it seeks, and has the same count
// and plan unless it's homed. Even then, an altimeter's count is within half a turn.
spec fn Panel.keeps_searches_of(self, other: Panel) -> Bool {
  every at, before in other.needles {
    @needles[at].search_start == before.search_start
      and @needles[at].is_seeking_stop() == before.is_seeking_stop()
      and @needles[at].measures_as(before)
      and (@needles[at].status() == :homed
        or (@count(at) == other.count(at) and @motion(at) == other.motion(at)))
      and if before.dial.travel is :multi_turn(turn) {
        2 * (@count(at) - other.count(at)).abs() <= turn
      } else {
        true
      }
  }
}

internal spec fn Panel.search_start(self, needle: Int) -> Int { @needles[needle].search_start }

// Whether a step is the calibrated one for a reading, with the needle's trim. A compass's is within
// its first turn.
internal spec fn Panel.is_step_for(self, needle: Int, reading: F64, step: Int) -> Bool {
  face = @needles[needle].dial
  calibrated = face.step_for(reading) else return false
  if face.travel is :compass(turn) {
    step == (calibrated + @trim(needle)).floor_mod(turn)
  } else {
    face.is_trimmed(calibrated, @trim(needle), step)
  }
}

internal spec fn Panel.drives(self, needle: Int, fitted: Motor, tick_rate: TickRate) -> Bool {
  @needles[needle].motor == fitted and @tick_rate == tick_rate
}

internal spec fn Panel.coils(self, needle: Int) -> Coils { @needles[needle].motor.coils }

internal spec fn Panel.is_measuring(self, needle: Int) -> Bool { @needles[needle].is_measuring() }

// Whether a needle that has just been measured is homing, or else is a gauge that has given up. A
// gauge is only homing if it found its sensor where its dial says.
internal spec fn Panel.heeds_measurement(self, needle: Int) -> Bool {
  if @needles[needle].dial.travel is not :end_stops(_) { return @status(needle) == :homing }
  @status(needle) == :index_not_found
    or (@status(needle) == :homing and @needles[needle].has_measured_dials_sensor())
}

internal spec fn Panel.measuring_left(self, needle: Int) -> Int {
  @needles[needle].measuring_left()
}

internal spec fn Panel.is_altimeter(self, needle: Int) -> Bool {
  @needles[needle].dial.travel is :multi_turn(_)
}

internal spec fn Panel.has_turn_and_sensor(self, needle: Int, turn: Step, sensor: Sensor) -> Bool {
  @needles[needle].dial.travel == :multi_turn(turn) and @needles[needle].dial.sensor == sensor
}

internal spec fn Panel.steps_on_sensor(self, needle: Int) -> Int? {
  @needles[needle].steps_on_sensor(@motion(needle))
}

spec fn Panel.has_settings_of(self, other: Panel) -> Bool {
  @tick_rate == other.tick_rate
    and @needles.size == other.needles.size
    and every at, needle in @needles { needle.has_settings_of(other.needles[at]) }
}

spec fn Panel.has_readings_of(self, other: Panel) -> Bool {
  @needles.size == other.needles.size
    and every at, needle in @needles { needle.wanted == other.needles[at].wanted }
}
