// The terms in which Panel's claims are written.
part of needles

// One needle, as it is now.

internal fn Panel.motion(self, needle: Size) -> Motion { @chain.motion(needle) }

internal spec fn Panel.count(self, needle: Int) -> Int { @needles[needle].count(@motion(needle)) }

internal spec fn Panel.phase(self, needle: Int) -> Int { @chain.phase(needle) }

// The 4 bits that the chain of shift registers holds for a needle, once `words` is latched.
spec fn Panel.output(self, needle: Int) -> Int {
  bank.digit(@words[@words.size - 1 - needle / lanes], needle % lanes)
}

internal spec fn Panel.is_altimeter(self, needle: Int) -> Bool {
  @needles[needle].dial.travel is :multi_turn(_)
}

internal spec fn Panel.is_measuring(self, needle: Int) -> Bool { @needles[needle].is_measuring() }

internal spec fn Panel.search_start(self, needle: Int) -> Int { @needles[needle].search_start }

internal spec fn Panel.is_sensor_on(self, needle: Int) -> Bool {
  ((@last_sensors[needle / 8] >> (needle % 8)) & 1) == 1
}

internal spec fn Panel.steps_on_sensor(self, needle: Int) -> Int? {
  @needles[needle].steps_on_sensor(@motion(needle))
}

// What a call may refuse.

spec fn has_unusable_tolerance(instrument: Instrument) -> Bool {
  sensor = instrument.dial.sensor else return false
  coils = instrument.motor.coils
  2 * sensor.tolerance >= coils.sequence().size
    or (sensor.tolerance > 0 and splits_a_cycle(instrument.dial.travel, coils))
}

spec fn splits_a_cycle(travel: Travel, coils: Coils) -> Bool {
  match travel {
    :end_stops(_) => false
    :compass(turn) | :multi_turn(turn) => turn % coils.sequence().size != 0
  }
}

spec fn span_or_turn(travel: Travel) -> Int {
  match travel {
    :end_stops(span) => span
    :compass(turn) | :multi_turn(turn) => turn
  }
}

// What a call leaves as it was, in an earlier panel.

spec fn Panel.has_settings_of(self, earlier: Panel) -> Bool {
  @tick_rate == earlier.tick_rate
    and @needles.size == earlier.needles.size
    and every at, needle in @needles { needle.has_settings_of(earlier.needles[at]) }
}

spec fn Panel.has_readings_of(self, earlier: Panel) -> Bool {
  @needles.size == earlier.needles.size
    and every at, needle in @needles { needle.wanted == earlier.needles[at].wanted }
}

// Whether no motor has moved or been jolted, whatever has happened to its plan. Each has the speed,
// the limits and the coils that it had.
spec fn Panel.has_speeds_and_coils_of(self, earlier: Panel) -> Bool {
  @needles.size == earlier.needles.size
    and @words == earlier.words
    and every at in 0..@needles.size {
      @motion(at).continues(earlier.motion(at)) and @phase(at) == earlier.phase(at)
    }
}

// Whether each needle still knows where its search began and what it seeks, and has the same count
// and plan unless it's homed. Even then, an altimeter's count is within half a turn.
spec fn Panel.has_homing_progress_of(self, earlier: Panel) -> Bool {
  every at, before in earlier.needles {
    @needles[at].search_start == before.search_start
      and @needles[at].is_seeking_stop() == before.is_seeking_stop()
      and @needles[at].measures_as(before)
      and (@needles[at].status() == :homed
        or (@count(at) == earlier.count(at) and @motion(at) == earlier.motion(at)))
      and if before.dial.travel is :multi_turn(turn) {
        2 * (@count(at) - earlier.count(at)).abs() <= turn
      } else {
        true
      }
  }
}

// Whether each needle that was homed has the same plan, or else had slipped.
spec fn Panel.only_replans_for_a_slip(self, earlier: Panel) -> Bool {
  every at, before in earlier.needles {
    before.status() != :homed
      or (@needles[at].status() == :homed
        and @needles[at].slips_corrected >= before.slips_corrected
        and (@needles[at].slips_corrected > before.slips_corrected
          or @motion(at) == earlier.motion(at)))
  }
}

// Whether nothing at all has changed about one needle, or its motion.
spec fn Panel.is_untouched_since(self, earlier: Panel, needle: Int) -> Bool {
  identical(@needles[needle], earlier.needles[needle]) and @motion(needle) == earlier.motion(needle)
}

spec fn Panel.leaves_others_untouched(self, earlier: Panel, needle: Int) -> Bool {
  every other in 0..@size() { other == needle or @is_untouched_since(earlier, other) }
}

// Whether a needle has had as many slips, and is as far through any pulse.
spec fn Panel.has_sensed_as(self, earlier: Panel, needle: Int) -> Bool {
  @needles[needle].has_sensed_as(@motion(needle), earlier.needles[needle], earlier.motion(needle))
}

// What a reading or a trim does.

// Whether a needle is bound for its reading's trimmed step. A compass goes the short way, and only
// forgets whole turns. Any other needle keeps its count, and has all the steps from there to go.
spec fn Panel.has_set_off(self, earlier: Panel, needle: Int) -> Bool {
  to_go = @motion(needle).steps_left
  goal = @needles[needle].goal()
  @needles[needle].dial.is_trimmed(@needles[needle].wanted, @trim(needle), goal)
    and @needles[needle].is_bound_for(goal)
    and match @needles[needle].dial.travel {
      :compass(turn) => (@count(needle) - earlier.count(needle)) % turn == 0
        and @needles[needle].is_aimed_the_short_way(@motion(needle))
        and (not earlier.is_settled(needle) or -turn < 2 * to_go <= turn)
      :end_stops(_) | :multi_turn(_) => @count(needle) == earlier.count(needle)
    }
}

// Whether a needle that was already bound for its reading's trimmed step has just the same count
// and plan.
spec fn Panel.only_replans_for_a_new_step(self, earlier: Panel, needle: Int) -> Bool {
  not earlier.needles[needle].is_bound_for(@needles[needle].goal())
    or (@motion(needle) == earlier.motion(needle) and @count(needle) == earlier.count(needle))
}

// What a tick does to one needle.

internal spec fn Panel.step_since(self, earlier: Panel, needle: Int) -> Int {
  @motion(needle).step_since(earlier.motion(needle))
}

// Whether a motor's coils have moved through their sequence by just the step that its motion made.
spec fn Panel.outputs_its_step(self, earlier: Panel, needle: Int) -> Bool {
  sequence = @needles[needle].motor.coils.sequence()
  @phase(needle) == (earlier.phase(needle) + @step_since(earlier, needle)).floor_mod(sequence.size)
    and @output(needle) == sequence[@phase(needle)]
}

// Unless its sensor shows a slip, a homed needle moves on by a tick, and counts the step it made.
spec fn Panel.moves_on_if_homed(self, earlier: Panel, needle: Int) -> Bool {
  if earlier.status(needle) != :homed { return true }
  if @slips_corrected(needle) != earlier.slips_corrected(needle) { return true }
  step = @step_since(earlier, needle)
  @motion(needle) == earlier.motion(needle).next()
    and @count(needle) == earlier.count(needle) + step
    and (not earlier.is_settled(needle) or (@is_settled(needle) and step == 0))
}

// One that isn't homed counts its steps too, which is how an altimeter keeps its turns. A gauge
// that has ended its run against its stop counts from 0.
spec fn Panel.counts_steps_until_homed(self, earlier: Panel, needle: Int) -> Bool {
  step = @step_since(earlier, needle)
  @search_start(needle) == earlier.search_start(needle)
    and if earlier.needles[needle].is_seeking_stop() and not @needles[needle].is_seeking_stop() {
      earlier.motion(needle).is_settled() and @count(needle) == step
    } else {
      @status(needle) == :homed or @count(needle) == earlier.count(needle) + step
    }
}

// Not even homing changes an altimeter's count by more than half a turn.
spec fn Panel.keeps_its_turn(self, earlier: Panel, needle: Int) -> Bool {
  :multi_turn(turn) = @needles[needle].dial.travel else return true
  2 * (@count(needle) - @step_since(earlier, needle) - earlier.count(needle)).abs() <= turn
}

// Whether a needle has done right by what its sensor did since an earlier panel.
internal spec fn Panel.heeds_sensor(self, earlier: Panel, needle: Int, count: Int) -> Bool {
  before = earlier.needles[needle]
  motion = earlier.motion(needle)
  phase = earlier.phase(needle)
  was_on = earlier.is_sensor_on(needle)
  is_on = @is_sensor_on(needle)
  if before.status() == :homed {
    @needles[needle].heeds_sensor(count, before, motion, phase, was_on, is_on)
  } else {
    @needles[needle].is_homed_only_by_a_pass(count, before, motion, phase, was_on, is_on)
  }
}

// A needle that's homing goes at a quarter of its top speed at most, or is braking to that.
spec fn Panel.keeps_to_homing_speed(self, earlier: Panel, needle: Int) -> Bool {
  pace = Int(@motion(needle).speed).abs()
  @status(needle) != :homing
    or 4 * pace <= @motion(needle).top_speed
    or pace < Int(earlier.motion(needle).speed).abs()
}

// A real stop may be half a coil cycle inside step 0 or `span`. No step pushes a homed needle past
// there, even in the tick that finds a slip. One that's measuring keeps 4 steps away.
spec fn Panel.keeps_off_stops(self, earlier: Panel, needle: Int) -> Bool {
  :end_stops(span) = @needles[needle].dial.travel else return true
  if not @needles[needle].is_kept_off_stops() { return true }
  margin = if @is_measuring(needle) { 4 } else { @needles[needle].motor.coils.sequence().size / 2 }
  step = @step_since(earlier, needle)
  (step >= 0 or @count(needle) >= margin) and (step <= 0 or @count(needle) <= span - margin)
}

// A gauge that gives up is 4 steps from its high stop, or from either if it was measuring.
spec fn Panel.only_gives_up_by_a_stop(self, earlier: Panel, needle: Int) -> Bool {
  :end_stops(span) = @needles[needle].dial.travel else return true
  if earlier.status(needle) != :homing or @status(needle) != :index_not_found { return true }
  @count(needle) == span - 4 or (earlier.is_measuring(needle) and @count(needle) == 4)
}

// Whatever its sensor says, a needle that's measuring gets on with its runs. A gauge only goes on
// to home if it found its sensor where its dial says.
internal spec fn Panel.gets_on_with_measuring(self, earlier: Panel, needle: Int) -> Bool {
  motion = earlier.motion(needle)
  @needles[needle].has_measured_on(earlier.needles[needle], motion)
    and (not earlier.is_measuring(needle)
      or motion.is_settled()
      or @motion(needle) == motion.next())
}
