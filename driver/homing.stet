// The runs that a needle makes while it's homing or measuring. Each ends with the needle at rest,
// and `end_run` starts the next. A pass over the sensor cuts a search short, in `sensor_changed`.
part of needle

// What a needle is doing. It skips any stage that it has no use for.
table Stage | status: Status {
  run_up    | :homing  // A gauge runs against its low stop. Others only need one to measure.
  searching | :homing  // It's looking for a pass over its sensor.
  crossing  | :homing  // It's measuring, so it crosses its sensor, and records the pulses.
  way_back  | :homing  // An altimeter is returning to where it began, after either of those.
  homed     | :homed
  given_up  | :index_not_found
}

// Starts homing, and cancels any measuring. `phase` is how far the coils are into their cycle.
pub fn Needle.home(edit self, edit motion: Motion, phase: Int) {
  proved require @is_clear(motion)

  claim @is_safe(motion) and motion.continues(old motion)
  claim @wanted == old @wanted and @is_homing_in_step(motion, phase)

  if @status() != :homing { @search_start = @position(motion) }
  to_stopping_point = motion.stopping_point()
  steps = match @dial.travel {
    // Wherever it starts, it stalls on the low stop. A stalled rotor's place depends on the last
    // pattern in its coils, so the run always ends at the start of a cycle.
    :end_stops(span) => {
      cycle = Int(@motor.coils.cycle)
      far_enough = to_stopping_point - span - 2 * cycle
      far_enough - (phase + motion.steps_left + far_enough).floor_mod(cycle)
    }

    // Searching toward step 0 keeps restarted searches from winding an altimeter up and up.
    :compass(turn) | :multi_turn(turn) => {
      to_stopping_point + if @position(motion) <= 0 { 2 * turn } else { -2 * turn }
    }
  }

  motion.move_target(steps)
  motion.crawl()
  @target += steps
  @stage = if @dial.travel is :end_stops(_) { :run_up } else { :searching }

  // A pulse that has begun may come from the very fault that the needle is being homed for.
  @sensor_on_at = none
  @survey = none
}

// Starts homing an altimeter, taking it to be at a step now.
pub fn Needle.home_from(edit self, edit motion: Motion, phase: Int, step: Position) {
  proved require @is_safe(motion) and @dial.travel is :multi_turn(_)

  claim @is_safe(motion) and motion.continues(old motion)

  @target = step + motion.steps_left
  @search_start = step
  @home(edit motion, phase)
}

// Starts measuring the sensor, after which the needle homes, or a gauge may give up.
pub fn Needle.measure(edit self, edit motion: Motion, phase: Int) {
  proved require @is_safe(motion) and @dial.sensor is not none

  claim @is_safe(motion) and motion.continues(old motion)

  @home(edit motion, phase)
  @measurement = none
  if @dial.travel is :end_stops(_) {
    @survey = Survey.new(is_upward: true)
  } else {
    // A rotor may start anywhere in its coil cycle, so it gets one cycle to fall into step. Like a
    // search, this goes toward step 0.
    is_upward = @position(motion) <= 0
    run_up = if is_upward { @motor.coils.cycle } else { -@motor.coils.cycle }
    @stage = :run_up
    @survey = Survey.new(is_upward)
    @run_to(edit motion, @target + motion.stopping_point() + run_up)
  }
}

// Call this when a needle that's homing has come to rest, to move it on to whatever comes next.
pub fn Needle.end_run(edit self, edit motion: Motion, phase: Int, is_sensor_on: Bool) {
  proved require @is_safe(motion) and @status() == :homing and motion.is_settled()

  claim @is_safe(motion) and motion.continues(old motion)
  claim @wanted == old @wanted and @has_ended_run(motion, old self, old motion)
  claim @has_measured_on(old self, old motion) and @is_homing_in_step(motion, phase)

  if is_sensor_on and @overrun() is some(step) {
    @run_to(edit motion, step)
    return
  }

  match @stage {
    :run_up => @end_run_up(edit motion)
    :crossing => @end_crossing(edit motion, phase)
    :searching => @stop_looking(edit motion, phase)
    :way_back => @conclude(edit motion, phase)
    :homed | :given_up => never
  }
}

// Where a run has to go on to, if measuring needs it to end off the sensor.
fn Needle.overrun(edit self) -> Int? {
  if @stage == :way_back { return none }
  edit survey = @survey else return none
  survey.overrun(@dial.travel, @target)
}

fn Needle.end_run_up(edit self, edit motion: Motion) {
  proved require @is_safe(motion) and @stage == :run_up and motion.is_settled()

  // A gauge is taken to be on its low stop now.
  if @dial.travel is :end_stops(_) {
    @target = 0
    @sensor_on_at = none
  }

  if edit @survey is some(survey) {
    @stage = :crossing
    @run_to(edit motion, survey.begin_crossing(@dial.travel, @target))
  } else if @dial.sensor is not none and @dial.travel is :end_stops(span) {
    // If it was held, it never got to its stop. Only its sensor can say where it really is.
    @stage = :searching
    @run_to(edit motion, span - stop_clearance)
  } else {
    @stage = :homed
    @aim(edit motion)
  }
}

fn Needle.end_crossing(edit self, edit motion: Motion, phase: Int) {
  proved require @is_safe(motion) and @stage == :crossing

  if edit @survey is some(survey)
      and survey.record_crossing(@dial.travel, @motor.coils, @target, phase)
      and not survey.is_complete() {
    @run_to(edit motion, survey.begin_crossing(@dial.travel, @target))
  } else {
    @stop_looking(edit motion, phase)
  }
}

// Call this after a search that found nothing, or a crossing that was the last or had no pulse.
fn Needle.stop_looking(edit self, edit motion: Motion, phase: Int) {
  proved require @is_clear(motion) and @status() == :homing

  if @dial.travel is :multi_turn(_) and @target != @search_start {
    // If its sensor is dead it has made those turns, and if it's stuck it hasn't. Going back makes
    // the count right either way.
    @stage = :way_back
    @run_to(edit motion, @search_start)
  } else {
    @conclude(edit motion, phase)
  }
}

// With no runs left, a search has failed, or measuring has its outcome.
fn Needle.conclude(edit self, edit motion: Motion, phase: Int) {
  proved require @is_clear(motion) and @status() == :homing

  if @survey is some(survey) and @dial.sensor is some(given) {
    @finish_measuring(edit motion, phase, survey, given)
  } else {
    @stage = :given_up
  }
}

fn Needle.finish_measuring(
  edit self,
  edit motion: Motion,
  phase: Int,
  survey: Survey,
  given: Sensor,
) {
  proved require @is_clear(motion)

  outcome = survey.outcome(@dial.travel, @motor.coils, given)
  if @dial.travel is not :end_stops(_) or survey.confirms(@dial.travel, @motor.coils, given) {
    @home(edit motion, phase)
  } else {
    // Homing believes the dial, so it could leave the count wrong, and drive the gauge into a stop.
    @survey = none
    @stage = :given_up
  }

  @measurement = outcome
}

fn Needle.run_to(edit self, edit motion: Motion, step: Int) {
  proved require motion.is_sound()

  motion.move_target(step - @target)
  @target = step
}
