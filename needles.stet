// Drives a panel of stepper-driven instrument needles from one timer. Panel's calls are all here:
//
//   To run a panel:      new, tick, show
//   To ask about it:     size, status, position, is_settled, slips_corrected, trim, measurement
//   To set a needle up:  set_trim, home, home_from, measure
//
// A call's `claim` lines are proved, in terms from panel/definitions.stet. Its failures are in
// panel/errors.stet, and the ways to make a Dial are in driver/dial.stet.

pub module

part panel/chain, panel/definitions, panel/errors, panel/ticking

import ./driver/bank { Bank, lanes }
import ./driver/dial
import ./driver/motion { Motion }
import ./driver/motor
import ./driver/needle as needle_module { Needle }
import ./driver/survey

pub type Coils = motor.Coils
pub type Motor = motor.Motor
pub type Positive = motor.Positive
pub type TickRate = motor.TickRate

pub type Dial = dial.Dial
pub type DialError = dial.DialError
pub type Mark = dial.Mark
pub type Position = dial.Position
pub type Sensor = dial.Sensor
pub type Step = dial.Step
pub type Travel = dial.Travel

pub type Instrument = needle_module.Instrument
pub type Smoothing = needle_module.Smoothing
pub type Status = needle_module.Status

pub type Measurement = survey.Measurement

// All the needles on one chain of shift registers. They're numbered from 0, nearest first.
pub type Panel {
  internal readonly tick_rate: ProofOnly<TickRate>,
  internal readonly needles: List<Needle>,
  chain: Chain,
  last_sensors: List<u8>,
  is_any_homing: Bool = true,

  // The latest tick's output. Shift it out in order, highest bits first, and then latch it. Each
  // needle has 4 bits, and needle 0 has the lowest 4 of the last word.
  pub readonly words: List<u32>,
}
  claim @chain.word_count()
    == @words.size
    == @last_sensors.size
    == (@needles.size + lanes - 1) / lanes
  claim every at, needle in @needles { needle.is_safe(@motion(at)) }
  claim every at, needle in @needles { needle.is_homing_in_step(@motion(at), @phase(at)) }
  claim @is_any_homing or every needle in @needles { needle.status() != :homing }

  // Each lane has the limits and the coils of its own needle's motor, and a spare lane has none.
  claim every at, needle in @needles {
    needle.motor.allows(@motion(at).step_size, @motion(at).top_speed, @tick_rate)
  }

  claim every at, needle in @needles { @chain.has_coils(at, needle.motor.coils) }

  claim every at in @needles.size..@chain.word_count() * lanes { @chain.is_unconnected(at) }

  claim every method { @has_settings_of(old self) }

  // Only a tick moves a motor or reads the sensors, so no other call can jolt a needle.
  claim every pub method except [tick] {
    @has_speeds_and_coils_of(old self) and @last_sensors == old @last_sensors
  }

  // A needle keeps its reading until it's shown another.
  claim every method except [show] { @has_readings_of(old self) }

  // A needle keeps its trim until it's given another.
  claim every method except [set_trim] {
    every at, needle in old @needles { @needles[at].trim == needle.trim }
  }

  // A needle that's homed stays homed, until it's told to home again or to measure.
  claim every method except [home, home_from, measure] {
    every at, needle in old @needles {
      needle.status() != :homed or @needles[at].status() == :homed
    }
  }

  // One that has given up stays still, and isn't homed, until then too.
  claim every method except [home, home_from, measure] {
    every at, needle in old @needles {
      if needle.status() == :index_not_found {
        @needles[at].status() == :index_not_found
          and @motion(at) == (old self).motion(at)
          and @phase(at) == (old self).phase(at)
      }
    }
  }

  // No call but a tick can leave a needle newly homed.
  claim every pub method except [tick] {
    every at, needle in old @needles {
      needle.status() == :homed or @needles[at].status() != :homed
    }
  }

  // A measurement stays until the next is begun, and measuring that's canceled leaves none.
  claim every pub method except [measure, tick] {
    every at, needle in old @needles { @needles[at].measurement == needle.measurement }
  }

// Every needle starts homing at the first tick. Until it's given a reading, an altimeter then waits
// at step 0, and any other needle at its dial's lowest reading, plus any trim that it's given.
pub fn Panel.new(tick_rate: TickRate, instruments: [Instrument]) -> Panel
    fails TimerTooFast | ToleranceTooLarge | TurnNotWholeCycles {
  claim fails == any instrument in instruments {
    tick_rate * tick_rate > instrument.motor.max_acceleration * (1 << 30)
      or has_unusable_tolerance(instrument)
  }

  claim if succeeds {
    result.size() == instruments.size
      and result.tick_rate == tick_rate
      and every at, instrument in instruments {
        result.needles[at].is_set_up_for(instrument, tick_rate)
      }
  }

  claim if succeeds {
    every needle in result.needles {
      needle.status() == :homing
        and needle.is_seeking_stop() == (needle.dial.travel is :end_stops(_))
        and needle.trim == 0
    }
  }

  // No sensor can tell which turn an altimeter starts on. So until it has a reading or a trim,
  // it's wanted just where it's taken to start, which is where the next panel will look for it.
  claim if succeeds {
    every at, needle in result.needles {
      needle.dial.travel is not :multi_turn(_) or needle.goal() == result.count(at)
    }
  }

  var needles = List<Needle>(), chain = Chain.new(instruments.size)
  for at, instrument in instruments {
    coils = instrument.motor.coils
    if instrument.dial.sensor is some(sensor) and sensor.tolerance > 0 {
      if not dial.can_resolve(coils, sensor) { fail ToleranceTooLarge { needle: at } }
      if not dial.has_whole_cycles(instrument.dial.travel, coils) {
        fail TurnNotWholeCycles { needle: at }
      }
    }

    (needle, motion) = Needle.start(instrument, tick_rate) else fail TimerTooFast { needle: at }
    needles.push(needle)
    chain.connect(at, coils, motion)
  }

  word_count = chain.word_count()
  Panel {
    tick_rate: proof_only(tick_rate),
    needles,
    chain,
    last_sensors: List.filled(word_count, u8(0)),
    words: List.filled(word_count, u32(0)),
  }
}

// Advances every needle by one tick, and builds `words`. `sensors` has a byte for each word, in
// which needle n's index sensor is bit n % 8 of byte n / 8. Read them just before the call.
pub fn Panel.tick(edit self, sensors: [u8]) {
  require sensors.size == @words.size

  claim never allocates
  claim terminates

  // Whatever the sensors say, no needle's speed changes by more than its motor's limit.
  claim every at in 0..@size() { @motion(at).follows((old self).motion(at)) }

  // The words move each motor by just the step that its motion made, and the needle counts that.
  claim every at in 0..@size() { @outputs_its_step(old self, at) }
  claim every spare in @size()..@words.size * lanes { @output(spare) == 0 }
  claim every at in 0..@size() { @moves_on_if_homed(old self, at) }
  claim every at in 0..@size() { @counts_steps_until_homed(old self, at) }
  claim every at in 0..@size() { @keeps_its_turn(old self, at) }

  // Every needle heeds its own sensor, before it makes its step. Only a pass over that corrects a
  // slip, or homes a needle that has one.
  claim @last_sensors == sensors
  claim every at in 0..@size() {
    @heeds_sensor(old self, at, @count(at) - @step_since(old self, at))
  }

  claim every at in 0..@size() { @keeps_to_homing_speed(old self, at) }
  claim every at in 0..@size() { @keeps_off_stops(old self, at) }
  claim every at in 0..@size() { @only_gives_up_by_a_stop(old self, at) }
  claim every at in 0..@size() { @gets_on_with_measuring(old self, at) }

  @read_sensors(sensors)
  spec sensed = self
  if @is_any_homing { @check_homing() }
  spec planned = self
  prove every at in 0..@size() { @heeds_sensor(old self, at, @count(at)) } by {
    cases @is_untouched_since(sensed, at)
  }

  prove every at, needle in @needles {
    if (old @needles)[at].is_seeking_stop() and not needle.is_seeking_stop() {
      (old self).motion(at).is_settled() and @count(at) == 0
    } else {
      @count(at) == sensed.count(at)
    }
  }

  prove every at, needle in @needles { needle.moves_safely(@motion(at), @motion(at).next()) } by {
    needle_module.stays_safe(needle, @motion(at))
  }

  @chain.advance(edit @words)
  prove every at in 0..@size() { @motion(at) == planned.motion(at).next() }
  prove every at in 0..@size() { @count(at) == planned.count(at) + @step_since(old self, at) }
}

// Gives a needle a new reading, at any time between ticks. A refused reading changes nothing.
pub fn Panel.show(edit self, needle: Int, reading: F64) fails NotFinite {
  require 0 <= needle < @size()

  claim never allocates
  claim fails == not reading.is_finite()
  claim if succeeds {
    @needles[needle].dial.step_for(reading) == @needles[needle].wanted
  }

  claim @has_sensed_as(old self, needle)
  claim @status(needle) == (old self).status(needle) and @has_homing_progress_of(old self)
  claim @leaves_others_untouched(old self, needle)

  // A reading that's refused, or is for the same step again, doesn't disturb its own needle either.
  claim if fails or @needles[needle].wanted == (old @needles)[needle].wanted {
    @is_untouched_since(old self, needle)
  }

  claim @only_replans_for_a_new_step(old self, needle)
  claim if @status(needle) == :homed { @has_set_off(old self, needle) }

  @chain.steer(needle, (edit motion, _) => {
    if not @needles[needle].show(edit motion, reading) { fail NotFinite { needle } }
  })
}

// How many needles there are.
pub fn Panel.size(self) -> Int { @needles.size }

// Whether a needle is homing or homed, or has given up.
pub fn Panel.status(self, needle: Int) -> Status {
  require 0 <= needle < @size()

  @needles[needle].status()
}

// The step that a needle is at, or none unless it's homed. A compass's is within its first turn.
pub fn Panel.position(self, needle: Int) -> Int? {
  require 0 <= needle < @size()

  claim (result is not none) == (@status(needle) == :homed)
  claim if result is some(step) {
    match @needles[needle].dial.travel {
      :compass(turn) => step == @count(needle).floor_mod(turn)
      :end_stops(_) | :multi_turn(_) => step == @count(needle)
    }
  }

  claim if result is some(step) and @needles[needle].dial.travel is :end_stops(span) {
    0 <= step <= span
  }

  // A needle can only come to rest on exactly the trimmed step of its latest reading.
  claim if result is some(step) and @is_settled(needle) {
    match @needles[needle].dial.travel {
      :compass(turn) => step == @needles[needle].goal().floor_mod(turn)
      :end_stops(_) | :multi_turn(_) => step == @needles[needle].goal()
    }
  }

  if @status(needle) != :homed { return none }
  step = @needles[needle].position(@motion(needle))
  if @needles[needle].dial.travel is :compass(turn) { step.floor_mod(turn) } else { step }
}

// Whether a needle is homed, and at rest on its latest reading.
pub fn Panel.is_settled(self, needle: Int) -> Bool {
  require 0 <= needle < @size()

  @status(needle) == :homed and @motion(needle).is_settled()
}

// How many times a needle's index sensor has shown that it had slipped. A count that keeps growing
// means that the needle binds, or that its motor's limits are set too high.
pub fn Panel.slips_corrected(self, needle: Int) -> Int {
  require 0 <= needle < @size()

  @needles[needle].slips_corrected
}

// A needle's trim, as it was last set, which is 0 at first. Save it to set again at the next start.
pub fn Panel.trim(self, needle: Int) -> Int {
  require 0 <= needle < @size()

  @needles[needle].trim
}

// How a needle's latest measuring ended. It's none until then, and stays none if that's canceled.
pub fn Panel.measurement(self, needle: Int) -> Measurement? {
  require 0 <= needle < @size()

  @needles[needle].measurement
}

// Sets the steps that are added to each of a needle's readings, in place of its last trim. A homed
// needle sets off at once, and any other once it's homed. A gauge still keeps 4 steps from its
// stops. A refused trim changes nothing.
pub fn Panel.set_trim(edit self, needle: Int, steps: Int) fails TrimTooLarge {
  require 0 <= needle < @size()

  claim never allocates
  claim fails == (2 * steps.abs() > span_or_turn(@needles[needle].dial.travel))
  claim if succeeds { @trim(needle) == steps }
  claim if fails { identical(self, old self) }
  claim if steps == (old self).trim(needle) { identical(self, old self) }

  claim @has_sensed_as(old self, needle)
  claim @status(needle) == (old self).status(needle) and @has_homing_progress_of(old self)
  claim @leaves_others_untouched(old self, needle)
  claim @only_replans_for_a_new_step(old self, needle)
  claim if @status(needle) == :homed { @has_set_off(old self, needle) }

  limit = @needles[needle].dial.max_trim()
  if steps < -limit or steps > limit { fail TrimTooLarge { needle, limit } }
  @chain.steer(needle, (edit motion, _) => @needles[needle].set_trim(edit motion, steps))
}

// Homes a needle again, and then returns it to its latest reading.
pub fn Panel.home(edit self, needle: Int) {
  require 0 <= needle < @size()

  claim @status(needle) == :homing and not @is_measuring(needle)
  claim @count(needle) == (old self).count(needle) and @steps_on_sensor(needle) is none
  claim @needles[needle].is_seeking_stop() == (@needles[needle].dial.travel is :end_stops(_))
  claim @search_start(needle)
    == if (old self).status(needle) == :homing {
      (old self).search_start(needle)
    } else {
      @count(needle)
    }

  claim @leaves_others_untouched(old self, needle)

  @is_any_homing = true
  @chain.steer(needle, (edit motion, phase) => @needles[needle].home(edit motion, phase))
}

// Tells an altimeter about which step it's really at now, counting all its turns. It homes from
// there, and returns to its latest reading, which is exact if `step` was out by under half a turn.
// Call it before the first tick, or between any two. A refused call changes nothing.
pub fn Panel.home_from(edit self, needle: Int, step: Position) fails NotMultiTurn {
  require 0 <= needle < @size()

  claim fails == not @is_altimeter(needle)
  claim if fails { identical(self, old self) }
  claim @slips_corrected(needle) == (old self).slips_corrected(needle)
  claim if succeeds {
    @status(needle) == :homing
      and @count(needle) == step
      and @search_start(needle) == step
      and @steps_on_sensor(needle) is none
      and not @is_measuring(needle)
  }

  claim @leaves_others_untouched(old self, needle)

  if @needles[needle].dial.travel is not :multi_turn(_) { fail NotMultiTurn { needle } }
  @is_any_homing = true
  @chain.steer(needle, (edit motion, phase) => @needles[needle].home_from(edit motion, phase, step))
}

// Starts measuring a needle's index sensor, however wrongly its dial describes that. The needle is
// homing meanwhile. Once `measurement` has the outcome, it homes as usual, with its dial unchanged.
// But a gauge gives up where it stands, unless every crossing found the sensor where its dial says.
// `home` or `home_from` cancels it. A refused call changes nothing.
pub fn Panel.measure(edit self, needle: Int) fails NoSensor | TurnNotWholeCycles {
  require 0 <= needle < @size()

  claim fails
    == (@needles[needle].dial.sensor is none
      or splits_a_cycle(@needles[needle].dial.travel, @needles[needle].motor.coils))
  claim if fails { identical(self, old self) }
  claim @count(needle) == (old self).count(needle)
  claim @slips_corrected(needle) == (old self).slips_corrected(needle)
  claim if succeeds {
    @is_measuring(needle)
      and @status(needle) == :homing
      and @measurement(needle) is none
      and @needles[needle].is_seeking_stop() == (@needles[needle].dial.travel is :end_stops(_))
  }

  claim @search_start(needle)
    == if fails or (old self).status(needle) == :homing {
      (old self).search_start(needle)
    } else {
      @count(needle)
    }

  claim @leaves_others_untouched(old self, needle)

  if @needles[needle].dial.sensor is none { fail NoSensor { needle } }
  if not dial.has_whole_cycles(@needles[needle].dial.travel, @needles[needle].motor.coils) {
    fail TurnNotWholeCycles { needle }
  }

  @is_any_homing = true
  @chain.steer(needle, (edit motion, phase) => @needles[needle].measure(edit motion, phase))
}
