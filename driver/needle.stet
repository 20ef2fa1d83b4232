// Decides where one needle should go. This runs when something happens to the needle, such as a
// reading or a sensor's edge, and leaves the work of each tick to its Motion.
part homing

import ./dial {
  Dial, Position, Sensor, Step, can_resolve, has_whole_cycles, is_clear_of_stops, stop_clearance,
}
import ./fit { bears_out }
import ./motion { Glide, Limits, Motion }
import ./motor { Coils, Motor, TickRate }
import ./survey { Measurement, Pulse, Survey }

pub type Smoothing = Duration where 0s <= it <= 60s

pub data Instrument {
  motor: Motor,
  dial: Dial,

  // The longest gap between readings that the needle should glide through without slowing. It
  // trails a changing reading by about this long. At 0s it takes each move as fast as it can.
  smoothing: Smoothing = 100ms,
}

// A needle is `index_not_found` if it searched for two turns, or a gauge from stop to stop, without
// passing its sensor. So is a gauge that measured its sensor, and didn't find it where its dial
// says.
pub type Status = homing | homed | index_not_found

type Direction = Int where -1 <= it <= 1

pub type Needle {
  pub readonly motor: Motor,
  pub readonly dial: Dial,
  smoothing_ticks: Glide,
  stage: Stage = :searching,
  pub readonly slips_corrected: Int = 0,

  // The calibrated step of the latest reading, and the trim that's added to it.
  pub readonly wanted: Step,
  pub readonly trim: Step = 0,

  // The step that the Motion is heading for. Until the needle is homed, it's only a guess.
  target: Int = 0,

  // Where the needle was when it began homing.
  pub readonly search_start: Int = 0,

  // Where the needle was when its sensor came on, while that's still on.
  sensor_on_at: Int? = none,

  // Which way it was going then: 1 for up, -1 for down, or 0 if it was at rest.
  entry_direction: Direction = 0,

  // The measuring of its sensor, while that's under way, and then how it ended.
  survey: Survey? = none,
  pub readonly measurement: Measurement? = none,
}
  claim if @survey is not none {
    @dial.sensor is not none and @measurement is none and @stage is :run_up | :crossing | :way_back
  } else {
    @stage != :crossing and (@stage != :run_up or @dial.travel is :end_stops(_))
  }

  claim can_use_tolerance(@motor.coils, @dial)
  claim every method { @has_settings_of(old self) }
  claim every method except [set_trim] { @trim == old @trim }

// Returns a needle that has begun homing, and its motion, or none if its motor has no Limits.
pub fn Needle.start(instrument: Instrument, tick_rate: TickRate) -> (Needle, Motion)? {
  proved require can_use_tolerance(instrument.motor.coils, instrument.dial)

  claim if result is some((needle, motion)) {
    needle.is_safe(motion)
      and instrument.motor.limits(tick_rate) is some(limits)
      and motion.step_size == limits.step_size
      and motion.top_speed <= limits.top_speed
      and instrument.motor.allows(motion.step_size, motion.top_speed, tick_rate)
      and needle.is_set_up_for(instrument, tick_rate)
  }

  Instrument { motor, dial, smoothing } = instrument
  var motion = Motion.at_rest(limits_on_dial(try motor.limits(tick_rate), dial))
  smoothing_ticks = smoothing.micros() * tick_rate / 1_000_000
  var needle = Needle { motor, dial, smoothing_ticks, wanted: dial.idle_step() }
  needle.home(edit motion, 0)
  (needle, motion)
}

// A needle that has slipped only learns where it is as it leaves its sensor, perhaps at top speed.
// So that speed is kept low enough for it to brake between the sensor and either end stop.
fn limits_on_dial(limits: Limits, dial: Dial) -> Limits {
  claim result.step_size == limits.step_size and result.top_speed <= limits.top_speed
  claim if limits.top_speed >= 4 { result.top_speed >= 4 }
  claim can_brake_after_sensor(dial, result.step_size, result.top_speed)

  :end_stops(span) = dial.travel else return limits
  sensor = dial.sensor else return limits

  // By then the motor is a step past the sensor, and the ideal position up to one more.
  room = min(sensor.lowest_on(), span - sensor.highest_on()) - 2 - stop_clearance
  safe_speed = (2 * room * limits.step_size).isqrt()
  Limits { ..limits, top_speed: i32(min(Int(limits.top_speed), safe_speed)) }
}

pub fn Needle.status(self) -> Status { @stage.status }

// The step that the motor has been sent to. On a compass it may be out by whole turns.
pub fn Needle.position(self, motion: Motion) -> Int { @target - motion.steps_left }

// The step at which the needle should come to rest, once it's homed.
pub fn Needle.goal(self) -> Int { @dial.trimmed(@wanted, @trim) }

// Heads for a reading's step, or remembers it until the needle is homed. Returns false, and changes
// nothing, if the reading isn't finite.
pub fn Needle.show(edit self, edit motion: Motion, reading: F64) -> Bool {
  proved require @is_safe(motion)

  claim @is_safe(motion) and motion.continues(old motion)
  claim result == reading.is_finite() and @status() == (old self).status()
  claim @has_sensed_as(motion, old self, old motion)
  claim if result { @dial.step_for(reading) == @wanted } else { @wanted == old @wanted }
  claim @keeps_count(@count(motion), (old self).count(old motion))

  @wanted = @dial.step_for(reading) else return false
  @follow_goal(edit motion)
  true
}

// Replaces the trim, and heads for the new step as it would for a new reading.
pub fn Needle.set_trim(edit self, edit motion: Motion, trim: Step) {
  proved require @is_safe(motion)

  claim @is_safe(motion) and motion.continues(old motion)
  claim @trim == trim and @wanted == old @wanted and @status() == (old self).status()
  claim @has_sensed_as(motion, old self, old motion)
  claim @keeps_count(@count(motion), (old self).count(old motion))

  @trim = trim
  @follow_goal(edit motion)
}

// Each new plan spreads what's left over the whole smoothing time, so a needle that was replanned
// for the same step again and again would creep, and arrive late.
fn Needle.follow_goal(edit self, edit motion: Motion) {
  proved require @is_clear(motion)

  if @status() != :homed { return }
  is_new_step = match @dial.travel {
    :compass(turn) => @target.floor_mod(turn) != @goal().floor_mod(turn)
    :end_stops(_) | :multi_turn(_) => @target != @goal()
  }

  if is_new_step { @aim(edit motion) }
}

// Call this when the index sensor goes on or off. A pass over it corrects a slip, or homes a needle
// that's searching for it. One that's measuring only records the pulse.
pub fn Needle.sensor_changed(edit self, edit motion: Motion, phase: Int, is_on: Bool) {
  proved require @is_safe(motion)

  claim @is_safe(motion) and motion.continues(old motion)
  claim @wanted == old @wanted and @slips_corrected >= old @slips_corrected
  claim @measures_as(old self)
  claim if (old self).status() == :index_not_found {
    @status() == :index_not_found and motion == old motion
  }

  claim if (old self).status() == :homed {
    @status() == :homed and (@slips_corrected > old @slips_corrected or motion == old motion)
  }

  claim if (old self).status() == :homed {
    @heeds_sensor(@count(motion), old self, old motion, phase, not is_on, is_on)
  } else {
    @is_homed_only_by_a_pass(@count(motion), old self, old motion, phase, not is_on, is_on)
  }

  sensor = @dial.sensor else return
  position = @position(motion)
  if is_on {
    @sensor_on_at = position
    @entry_direction = motion.direction()
    return
  }

  on_at = @sensor_on_at.take() else return
  if edit @survey is some(survey) {
    if @stage == :crossing { survey.add_pulse(Pulse { on: on_at, off: position }) }
    return
  }

  actual = @step_after_pass(sensor, position - on_at, phase) else return
  error = @steps_between(position, actual)
  match @stage {
    // This is the pass that homes a needle. Its count was only a guess, so it hasn't slipped.
    :searching | :way_back => {
      @target += error
      @stage = :homed
      @aim(edit motion)
    }

    // The motion is really heading for another step than was thought, so it has to be aimed again.
    :homed if error != 0 => {
      @target += error
      @slips_corrected += 1
      @aim(edit motion)

      // Aiming a compass may change its count by whole turns. Saying so keeps the proof quick.
      prove @is_same_place(@count(motion), actual)
    }

    :homed | :run_up | :crossing | :given_up => {}
  }
}

// Where a needle must be if its sensor stayed on while it moved by some steps. Only a pass over the
// sensor's whole width and its hysteresis says, and not one against the way that the needle came
// in. Anything else is noise, a jam, or a needle that turned back.
fn Needle.step_after_pass(self, sensor: Sensor, steps: Int, phase: Int) -> Int? {
  proved require @dial.sensor == sensor

  claim result == step_meant(sensor, @motor.coils, steps, @entry_direction, phase) by {
    cases @motor.coils
  }

  claim if result is some(step) { sensor.lowest_on() - 1 <= step <= sensor.highest_on() + 1 }

  Sensor { first, last, hysteresis, tolerance } = sensor
  if (steps.abs() - (sensor.width() + hysteresis)).abs() > 2 * tolerance { return none }
  if steps.sign() == -@entry_direction { return none }
  beyond = if steps > 0 { last + hysteresis + 1 } else { first - hysteresis - 1 }
  if tolerance == 0 { return beyond }

  // A motor only slips by whole coil cycles, so its coils say which of the nearby steps it's on.
  wander = short_way(beyond, phase, @motor.coils.cycle)
  if wander.abs() <= tolerance { beyond + wander } else { none }
}

// Points the motion at the goal.
fn Needle.aim(edit self, edit motion: Motion) {
  proved require @is_clear(motion) and @status() == :homed

  claim @is_safe(motion) and motion.continues(old motion)
  claim @wanted == old @wanted
  claim @is_aimed_the_short_way(motion)
  claim @keeps_count(@count(motion), (old self).count(old motion))

  goal = @goal()

  // A compass has to reach its stopping point whichever way it goes, so the short way starts there.
  to_stopping_point = motion.stopping_point()
  steps = match @dial.travel {
    :compass(turn) => to_stopping_point + short_way(@target + to_stopping_point, goal, turn)
    :end_stops(_) | :multi_turn(_) => goal - @target
  }

  motion.move_target(steps)
  motion.glide(@smoothing_ticks)

  // A compass's count may jump by whole turns here, which mustn't change the length of a pulse.
  jump = goal - (@target + steps)
  if edit @sensor_on_at is some(on_at) { on_at += jump }
  @target = goal
}

// How far it is between two steps, as far as a sensor can tell. It can't count whole turns.
fn Needle.steps_between(self, from: Int, to: Int) -> Int {
  claim @is_same_place(to, from + result)
  claim @is_same_place(to, from) == (result == 0)

  match @dial.travel {
    :end_stops(_) => to - from
    :compass(turn) | :multi_turn(turn) => short_way(from, to, turn)
  }
}

// The shortest move between two steps on a circle. Exactly half a turn is made forward.
fn short_way(from: Int, to: Int, turn: Int) -> Int {
  require turn > 0

  claim (from + result - to) % turn == 0
  claim -turn < 2 * result <= turn
  claim every way: Int {
    if -turn < 2 * way <= turn and (to - (from + way)) % turn == 0 { way == result }
  }

  forward = (to - from).floor_mod(turn)
  if forward > turn / 2 { forward - turn } else { forward }
}

// The same as `position`, in a claim's exact arithmetic.
pub spec fn Needle.count(self, motion: Motion) -> Int { @target - motion.steps_left }

// Whether a needle has an instrument's motor and dial, and its smoothing time to within a tick.
pub spec fn Needle.is_set_up_for(self, instrument: Instrument, tick_rate: Int) -> Bool {
  @motor == instrument.motor
    and identical(@dial, instrument.dial)
    and 0 <= instrument.smoothing.micros() * tick_rate - @smoothing_ticks * 1_000_000 < 1_000_000
}

pub spec fn Needle.has_settings_of(self, other: Needle) -> Bool {
  @motor == other.motor
    and identical(@dial, other.dial)
    and @smoothing_ticks == other.smoothing_ticks
}

// Whether a homed needle and its count are as they should be after its sensor is read. A pass over
// the sensor that ends at the wrong count is corrected and counted, and nothing else changes
// either.
pub spec fn Needle.heeds_sensor(
  self,
  count: Int,
  before: Needle,
  motion_before: Motion,
  phase: Int,
  was_on: Bool,
  is_on: Bool,
) -> Bool {
  count_before = before.count(motion_before)
  is_unchanged = count == count_before and @slips_corrected == before.slips_corrected
  sensor = @dial.sensor else return is_unchanged
  if is_on == was_on {
    return is_unchanged
      and @sensor_on_at == before.sensor_on_at
      and @entry_direction == before.entry_direction
  }

  if is_on {
    return is_unchanged
      and @sensor_on_at is some(step)
      and step == count_before
      and @entry_direction == motion_before.direction()
  }

  actual = before.step_beyond(sensor, count_before, phase) else return is_unchanged
  if @is_same_place(count_before, actual) { return is_unchanged }
  @is_same_place(count, actual)
    and @slips_corrected == before.slips_corrected + 1
    and if @dial.travel is :multi_turn(turn) {
      2 * (count - count_before).abs() <= turn
    } else {
      true
    }
}

// Whether a needle that wasn't homed, and has a sensor, is homed only if it has just passed that,
// and not on its way to its stop. The pass sets its count, and isn't a slip. Until then, it only
// measures a pulse from its start.
pub spec fn Needle.is_homed_only_by_a_pass(
  self,
  count: Int,
  before: Needle,
  motion_before: Motion,
  phase: Int,
  was_on: Bool,
  is_on: Bool,
) -> Bool {
  sensor = @dial.sensor else return true
  if @slips_corrected != before.slips_corrected { return false }
  count_before = before.count(motion_before)
  if @status() != :homed {
    on_at = @sensor_on_at else return true
    return count == count_before
      and if is_on == was_on {
        @sensor_on_at == before.sensor_on_at and @entry_direction == before.entry_direction
      } else {
        is_on and on_at == count and @entry_direction == motion_before.direction()
      }
  }

  actual = before.step_beyond(sensor, count_before, phase) else return false
  was_on and not is_on and not before.is_seeking_stop() and @is_same_place(count, actual)
}

// The step beyond a sensor, if a pulse that ended at this count would be a pass over it.
spec fn Needle.step_beyond(self, sensor: Sensor, count: Int, phase: Int) -> Int? {
  on_at = @sensor_on_at else return none
  step_meant(sensor, @motor.coils, count - on_at, @entry_direction, phase)
}

// The step that a pulse of some steps means, if it's a pass. With a tolerance, that's the one which
// is `phase` steps into a coil cycle.
pub spec fn step_meant(
  sensor: Sensor,
  coils: Coils,
  steps: Int,
  entry_direction: Int,
  phase: Int,
) -> Int? {
  opaque
  Sensor { first, last, hysteresis, tolerance } = sensor
  length = last - first + 1 + hysteresis
  passed_up = (steps - length).abs() <= 2 * tolerance and entry_direction >= 0
  passed_down = (steps + length).abs() <= 2 * tolerance and entry_direction <= 0
  if not passed_up and not passed_down { return none }
  place = if passed_up { last + hysteresis + 1 } else { first - hysteresis - 1 }
  if tolerance == 0 { return place }
  lowest = place - tolerance
  step = lowest + (phase - lowest).floor_mod(coils.sequence().size)
  if step <= place + tolerance { step } else { none }
}

// Whether two counts would have the needle pointing the same way.
spec fn Needle.is_same_place(self, count: Int, other: Int) -> Bool {
  match @dial.travel {
    :end_stops(_) => count == other
    :compass(turn) | :multi_turn(turn) => (count - other) % turn == 0
  }
}

// Whether a needle's count is what it was, except that a compass may forget whole turns.
spec fn Needle.keeps_count(self, count: Int, before: Int) -> Bool {
  match @dial.travel {
    :compass(turn) => (count - before) % turn == 0
    :end_stops(_) | :multi_turn(_) => count == before
  }
}

// Whether a needle is heading for a step. On a compass, a step has another number in every turn.
pub spec fn Needle.is_bound_for(self, step: Int) -> Bool {
  :compass(turn) = @dial.travel else return @target == step
  @target.floor_mod(turn) == step.floor_mod(turn)
}

// Whether two needles have had as many slips, and have made as many steps since their sensors came
// on.
pub spec fn Needle.has_sensed_as(
  self,
  motion: Motion,
  other: Needle,
  other_motion: Motion,
) -> Bool {
  @steps_on_sensor(motion) == other.steps_on_sensor(other_motion)
    and @entry_direction == other.entry_direction
    and @slips_corrected == other.slips_corrected
}

pub spec fn Needle.steps_on_sensor(self, motion: Motion) -> Int? {
  on_at = @sensor_on_at else return none
  @count(motion) - on_at
}

// Whether a needle has come to the end of one of homing's runs. A gauge that sought its low stop is
// taken to be on it, which only homes one that has no sensor. Any other needle keeps its count,
// and one that has finished measuring starts homing afresh, unless it gives up.
pub spec fn Needle.has_ended_run(
  self,
  motion: Motion,
  before: Needle,
  motion_before: Motion,
) -> Bool {
  starts_afresh = before.is_measuring() and not @is_measuring() and @status() == :homing
  before.status() == :homing
    and motion_before.is_settled()
    and (@status() == :homed) == (@dial.sensor is none)
    and @is_seeking_stop() == (starts_afresh and @dial.travel is :end_stops(_))
    and @search_start == before.search_start
    and @slips_corrected == before.slips_corrected
    and if before.is_seeking_stop() {
      @count(motion) == 0 and @sensor_on_at is none and @status() != :index_not_found
    } else {
      @count(motion) == before.count(motion_before)
        and if starts_afresh {
          @sensor_on_at is none
        } else {
          @has_sensed_as(motion, before, motion_before)
        }
    }
}

// Whether it's a gauge that's on its run against its low stop.
pub spec fn Needle.is_seeking_stop(self) -> Bool {
  @stage == :run_up and @dial.travel is :end_stops(_)
}

// A gauge's run against its stop will end with its coils at the start of their cycle.
pub spec fn Needle.is_homing_in_step(self, motion: Motion, phase: Int) -> Bool {
  not @is_seeking_stop() or (phase + motion.steps_left) % @motor.coils.sequence().size == 0
}

// What always holds of a needle and its motion.
pub spec fn Needle.is_safe(self, motion: Motion) -> Bool {
  @is_clear(motion)
    and (@status() != :homed or (@is_bound_for(@goal()) and @is_aimed_the_short_way(motion)))
    and (@status() != :homing or 4 * motion.cruise.ceiling <= motion.top_speed)
    and (@status() != :index_not_found or (motion.is_settled() and motion.steps_left == 0))
    and (@status() != :index_not_found
      or @dial.travel is not :multi_turn(_)
      or @target == @search_start)
    and (@stage != :way_back or (@dial.travel is :multi_turn(_) and @target == @search_start))
    and (@stage == :way_back or not (@survey is some(survey) and survey.is_complete()))
    and @sweeps_clear(motion)
}

// From its low stop until it's homed, a gauge only goes up, and only to 4 steps from its high stop.
// One that's measuring goes between there and 4 steps from its low stop, and may give up at either.
spec fn Needle.sweeps_clear(self, motion: Motion) -> Bool {
  :end_stops(span) = @dial.travel else return true
  if @is_seeking_stop() or @status() == :homed { return true }
  if @is_measuring() or @status() == :index_not_found { return @target == 4 or @target == span - 4 }
  @dial.sensor is not none and @target == span - 4 and motion.speed >= 0 and motion.slack >= 0
}

// A compass's target is within half a turn, give or take a step, of where it could stop.
pub spec fn Needle.is_aimed_the_short_way(self, motion: Motion) -> Bool {
  :compass(turn) = @dial.travel else return true
  2 * motion.slack.abs() < (turn + 2) * motion.step_size
}

pub spec fn Needle.is_measuring(self) -> Bool { @survey is not none }

// A number that falls with each of measuring's runs, including an altimeter's way back.
pub spec fn Needle.measuring_left(self) -> Int {
  claim result >= 0

  survey = @survey else return 0
  if @stage == :way_back { return 1 }
  2 * Int(@stage == :run_up) + survey.runs_left() + 2
}

// Whether two needles are as far on with measuring.
pub spec fn Needle.measures_as(self, other: Needle) -> Bool {
  @is_measuring() == other.is_measuring()
    and @measuring_left() == other.measuring_left()
    and @measurement == other.measurement
}

// Whether any measuring has gone on to its next run, if the needle had come to rest. After the
// last, there's an outcome, and an altimeter is back where it began. A gauge gives up, unless it
// found its sensor where its dial says.
pub spec fn Needle.has_measured_on(self, before: Needle, motion_before: Motion) -> Bool {
  if not before.is_measuring() or not motion_before.is_settled() { return @measures_as(before) }
  if @measuring_left() >= before.measuring_left() { return false }
  if @is_measuring() { return true }
  @measurement is not none and match @dial.travel {
    :end_stops(_) =>
      @status() == :index_not_found or (@status() == :homing and @has_measured_dials_sensor())
    :compass(_) => @status() == :homing
    :multi_turn(_) => @status() == :homing and before.count(motion_before) == before.search_start
  }
}

pub spec fn Needle.has_measured_dials_sensor(self) -> Bool {
  @dial.sensor is some(given) and @measurement is some(:measured(found)) and bears_out(found, given)
}

// Whether a needle is homed, or is measuring and has ended any run against its low stop.
pub spec fn Needle.is_kept_off_stops(self) -> Bool {
  @status() == :homed or (@is_measuring() and not @is_seeking_stop())
}

// If such a needle has end stops, both where it is and where it could stop are between them.
// Homing leaves it at step 0, but from there it only moves toward a stop if it can stay clear.
spec fn Needle.is_clear(self, motion: Motion) -> Bool {
  opaque
  motion.is_sound()
    and motion.top_speed >= 4
    and is_clear_of_stops(@wanted, @dial.travel)
    and can_brake_after_sensor(@dial, motion.step_size, motion.top_speed)
    and if @is_kept_off_stops() and @dial.travel is :end_stops(span) {
      motion.stays_within(-@target, span - @target)
        and motion.stops_short_of(stop_clearance - @target, span - stop_clearance - @target)
    } else {
      true
    }
}

pub spec fn can_use_tolerance(coils: Coils, dial: Dial) -> Bool {
  sensor = dial.sensor else return true
  sensor.tolerance == 0 or (can_resolve(coils, sensor) and has_whole_cycles(dial.travel, coils))
}

spec fn can_brake_after_sensor(dial: Dial, step_size: Int, top_speed: Int) -> Bool {
  :end_stops(span) = dial.travel else return true
  sensor = dial.sensor else return true
  margin = sensor.hysteresis + sensor.tolerance + 2 + stop_clearance
  top_speed * top_speed <= 2 * (sensor.first - margin) * step_size
    and top_speed * top_speed <= 2 * (span - sensor.last - margin) * step_size
}

// Whether a needle's next tick leaves it safe, at homing speed if it's homing, and off its stops.
pub spec fn Needle.moves_safely(self, motion: Motion, next: Motion) -> Bool {
  pace = Int(next.speed).abs()
  @is_safe(next)
    and (@status() != :homing or 4 * pace <= next.top_speed or pace < Int(motion.speed).abs())
    and if @is_kept_off_stops() and @dial.travel is :end_stops(span) {
      (next.step_since(motion) >= 0 or @count(next) >= 4)
        and (next.step_since(motion) <= 0 or @count(next) <= span - 4)
    } else {
      true
    }
}

pub proof fn stays_safe(needle: Needle, motion: Motion) {
  require needle.is_safe(motion)

  claim needle.moves_safely(motion, motion.next())
}
