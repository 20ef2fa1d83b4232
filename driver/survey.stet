// Plans the runs that measure a sensor, and collects their pulses.
//
// A gauge crosses from one end to the other. A needle with no stops doesn't know where its sensor
// is, so its first crossing is a whole turn that begins and ends with the sensor off. After that it
// turns round half a turn to either side of what it found.
import ./dial { Sensor, Travel, stop_clearance }
import ./fit { Edges, Evidence }
import ./motor { Coils }

// How measuring ended. It's `no_pulse` if the sensor didn't come on and go off in some crossing,
// and `nothing_fits` if no sensor that the instrument would accept could have given the pulses.
pub type Measurement = measured(Sensor) | no_pulse | nothing_fits

const crossings_needed = 6

type Stage = run_up | crossing | ended
type Crossings = Int where 0 <= it <= crossings_needed

// The needle's count when its sensor came on, and when it went off.
pub data Pulse { on: Int, off: Int }

fn Pulse.length(self) -> Int { (@off - @on).abs() }
fn Pulse.middle(self) -> Int { (@on + @off) / 2 }

pub type Survey {
  stage: Stage,
  is_upward: Bool,
  crossings: Crossings = 0,   // How many have ended with a pulse.
  has_overrun: Bool = false,  // Whether this run has been lengthened, to get off the sensor.
  longest: Pulse? = none,     // Of this crossing's pulses.
  middle: Int = 0,            // Of the first crossing's pulse.
  up: Edges? = none,
  down: Edges? = none,
}
  claim @stage == :ended or @crossings < crossings_needed

// A gauge's run-up is its run against its low stop, which is left to its Needle.
pub fn Survey.from_low_stop() -> Survey { Survey { stage: :crossing, is_upward: true } }

pub fn Survey.with_run_up(is_upward: Bool) -> Survey { Survey { stage: :run_up, is_upward } }

// Flicker and noise make short pulses, so only a crossing's longest is kept.
pub fn Survey.add_pulse(edit self, pulse: Pulse) {
  if @stage != :crossing { return }
  if @longest is some(longest) and longest.length() >= pulse.length() { return }
  @longest = pulse
}

// Call this when a run has ended. Returns where the next one goes to, or none if that was the last.
pub fn Survey.next_run(
  edit self,
  travel: Travel,
  coils: Coils,
  position: Int,
  phase: Int,
  is_on: Bool,
) -> Int? {
  claim @runs_left() < (old self).runs_left() or (result is none and @runs_left() == 0)
  claim if result is some(step) and travel is :end_stops(span) { step == 4 or step == span - 4 }

  if @stage == :ended { return none }
  direction = if @is_upward { 1 } else { -1 }
  if travel is :compass(turn) | :multi_turn(turn) and @crossings == 0 {
    // Half a turn clears any sensor that a dial accepts, however its edges wander.
    if is_on and not @has_overrun {
      @has_overrun = true
      return position + direction * turn / 2
    }

    if @stage == :run_up {
      @stage = :crossing
      @has_overrun = false
      return position + direction * turn
    }
  }

  pulse = @longest.take() else {
    @stage = :ended
    return none
  }

  if @crossings == 0 { @middle = pulse.middle() }

  // Step 0 is to start a coil cycle. An overrun can also have reached the sensor's next turn.
  var shift = (phase - position).floor_mod(coils.cycle)
  if travel is :compass(turn) | :multi_turn(turn) {
    shift -= (pulse.middle() - @middle + turn / 2).floor_div(turn) * turn
  }

  @count_crossing(pulse.on + shift, pulse.off + shift)
  if @stage == :ended { return none }
  @is_upward = not @is_upward
  match travel {
    :end_stops(span) => if @is_upward { span - stop_clearance } else { stop_clearance }
    :compass(turn) | :multi_turn(turn) => @middle - direction * turn / 2
  }
}

fn Survey.count_crossing(edit self, on: Int, off: Int) {
  edit seen = if @is_upward { @up } else { @down }
  if edit seen is some(edges) { edges.add(on, off) } else { seen = Edges.of(on, off) }
  @crossings += 1
  if @crossings == crossings_needed { @stage = :ended }
}

// Call this once there are no more runs. Returns the outcome, and whether every crossing found the
// sensor just where the dial has it.
pub fn Survey.outcome(self, travel: Travel, coils: Coils, given: Sensor) -> (Measurement, Bool) {
  if @crossings == crossings_needed and @up is some(up) and @down is some(down) {
    evidence = Evidence { up, down, coils, travel, dials_first: given.first }
    sensor = evidence.best_fit() else return (:nothing_fits, false)
    return (:measured(sensor), evidence.agrees_with(given))
  }

  (:no_pulse, false)
}

// At least as many runs as there can still be.
pub spec fn Survey.runs_left(self) -> Int {
  claim result >= 0

  if @stage == :ended { return 0 }
  crossings_needed - @crossings + 2 * Int(@stage == :run_up) + Int(not @has_overrun)
}
