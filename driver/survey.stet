// Plans the runs that measure a sensor, and collects their pulses.
//
// A gauge crosses from one end to the other. A needle with no stops doesn't know where its sensor
// is, so its first crossing is a whole turn that begins and ends with the sensor off. After that it
// turns round half a turn to either side of what it found.
import ./dial { Sensor, Step, Travel, stop_clearance }
import ./fit { Edges, Evidence }
import ./motor { Coils }

// How measuring ended. It's `no_pulse` if the sensor didn't come on and go off in some crossing,
// and `nothing_fits` if no sensor that the instrument would accept could have given the pulses.
pub type Measurement = measured(Sensor) | no_pulse | nothing_fits

const crossings_needed = 6

// One half turn clears any sensor that a dial accepts. The second lets a wider one end a pulse, so
// that it isn't reported as dead.
const max_overruns = 2

type Stage = run_up | crossing | ended
type Crossings = Int where 0 <= it <= crossings_needed
type Overruns = Int where 0 <= it <= max_overruns

// The needle's count when its sensor came on, and when it went off.
pub data Pulse { on: Int, off: Int }

fn Pulse.length(self) -> Int { (@off - @on).abs() }

pub type Survey {
  stage: Stage,
  is_upward: Bool,
  crossings: Crossings = 0,  // How many have ended with a pulse.
  overruns: Overruns = 0,    // How many half turns have been added to this run.
  longest: Pulse? = none,    // Of this crossing's pulses.
  up: Edges? = none,
  down: Edges? = none,
}

// A gauge's run-up is its run against its low stop, which is left to its Needle.
pub fn Survey.from_low_stop() -> Survey { Survey { stage: :crossing, is_upward: true } }

pub fn Survey.with_run_up(is_upward: Bool) -> Survey { Survey { stage: :run_up, is_upward } }

// Flicker and noise make short pulses, so only a crossing's longest is kept.
pub fn Survey.add_pulse(edit self, pulse: Pulse) {
  if @stage != :crossing { return }
  if @longest is some(longest) and longest.length() >= pulse.length() { return }
  @longest = pulse
}

// Call this when a run has ended. Returns where the next one goes to, or none if that was the last.
pub fn Survey.next_run(
  edit self,
  travel: Travel,
  coils: Coils,
  position: Int,
  phase: Int,
  is_on: Bool,
) -> Int? {
  if @stage == :ended { return none }
  direction = if @is_upward { 1 } else { -1 }
  if travel is :compass(turn) | :multi_turn(turn) and @crossings == 0 {
    if is_on and @overruns < max_overruns {
      // If the run began on a wandering edge, it's about to cross the sensor again, from clear of
      // it.
      if @overruns == 0 and @longest is some(pulse) and 2 * (position - pulse.on).abs() > turn {
        @longest = none
      }

      @overruns += 1
      return position + direction * turn / 2
    }

    if @stage == :run_up {
      @stage = :crossing
      return position + direction * turn
    }
  }

  pulse = @longest.take() else {
    @stage = :ended
    return none
  }

  @count_crossing(pulse, (phase - position).floor_mod(coils.cycle))
  if @stage == :ended { return none }
  @is_upward = not @is_upward
  match travel {
    :end_stops(span) => if @is_upward { span - stop_clearance } else { stop_clearance }
    :compass(turn) | :multi_turn(turn) => (pulse.on + pulse.off - direction * turn) / 2
  }
}

// Adding `skew` to the needle's count makes step 0 start a coil cycle.
fn Survey.count_crossing(edit self, pulse: Pulse, skew: Int) {
  (on, off) = (pulse.on + skew, pulse.off + skew)
  edit seen = if @is_upward { @up } else { @down }
  if edit seen is some(edges) { edges.add(on, off) } else { seen = Edges.of(on, off) }
  @crossings += 1
  if @crossings == crossings_needed { @stage = :ended }
}

// Call this once there are no more runs.
pub fn Survey.outcome(self, travel: Travel, coils: Coils, dials_first: Step) -> Measurement {
  if @crossings == crossings_needed and @up is some(up) and @down is some(down) {
    sensor = Evidence { up, down, coils, travel, dials_first }.best_fit() else return :nothing_fits
    return :measured(sensor)
  }

  :no_pulse
}
