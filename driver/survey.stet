// Plans the runs that measure a sensor, and collects their pulses.
//
// A gauge crosses from one end to the other. A needle with no stops doesn't know where its sensor
// is, so its first crossing is a whole turn that begins and ends with the sensor off. After that it
// turns round half a turn to either side of what it found.
import ./dial { Sensor, Travel, stop_clearance }
import ./fit { Edges, Evidence }
import ./motor { Coils }

// How measuring ended. It's `no_pulse` if the sensor didn't come on and go off in some crossing,
// and `nothing_fits` if no sensor that the instrument would accept could have given the pulses.
pub type Measurement = measured(Sensor) | no_pulse | nothing_fits

const crossings_needed = 6

type Crossings = Int where 0 <= it <= crossings_needed

// The needle's count when its sensor came on, and when it went off.
pub data Pulse { on: Int, off: Int }

fn Pulse.length(self) -> Int { (@off - @on).abs() }
fn Pulse.middle(self) -> Int { (@on + @off) / 2 }

pub type Survey {
  is_upward: Bool,
  crossings: Crossings = 0,   // How many have ended with a pulse.
  has_overrun: Bool = false,  // Whether this run has been lengthened, to get off the sensor.
  longest: Pulse? = none,     // Of this crossing's pulses.
  middle: Int = 0,            // Of the first crossing's pulse.
  up: Edges? = none,
  down: Edges? = none,
}

// `is_upward` is the way that the first crossing goes.
pub fn Survey.new(is_upward: Bool) -> Survey { Survey { is_upward } }

pub fn Survey.is_complete(self) -> Bool { @crossings == crossings_needed }

// Call this when the run-up or a crossing ends with the sensor on. Returns where the run has to go
// on to, if it's one that must end with the sensor off, and hasn't been lengthened already.
pub fn Survey.overrun(edit self, travel: Travel, position: Int) -> Int? {
  if @crossings > 0 or @has_overrun { return none }
  :compass(turn) | :multi_turn(turn) = travel else return none

  // Half a turn clears any sensor that a dial accepts, however its edges wander.
  @has_overrun = true
  position + @direction() * turn / 2
}

// Call this after the run-up, and after each crossing but the last. Returns where the next one
// goes to.
pub fn Survey.begin_crossing(edit self, travel: Travel, position: Int) -> Int {
  claim if travel is :end_stops(span) { result == 4 or result == span - 4 }

  @has_overrun = false
  match travel {
    :end_stops(span) => if @is_upward { span - stop_clearance } else { stop_clearance }
    :compass(turn) | :multi_turn(turn) if @crossings == 0 => position + @direction() * turn
    :compass(turn) | :multi_turn(turn) => @middle + @direction() * turn / 2
  }
}

// Flicker and noise make short pulses, so only a crossing's longest is kept.
pub fn Survey.add_pulse(edit self, pulse: Pulse) {
  if @longest is some(longest) and longest.length() >= pulse.length() { return }
  @longest = pulse
}

// Records the pulse of the crossing that has just ended. Returns false if it had none.
pub fn Survey.record_crossing(
  edit self,
  travel: Travel,
  coils: Coils,
  position: Int,
  phase: Int,
) -> Bool {
  proved require not @is_complete()

  pulse = @longest.take() else return false
  if @crossings == 0 { @middle = pulse.middle() }

  // Step 0 is to start a coil cycle. An overrun can also have reached the sensor's next turn.
  var shift = (phase - position).floor_mod(coils.cycle)
  if travel is :compass(turn) | :multi_turn(turn) {
    shift -= (pulse.middle() - @middle + turn / 2).floor_div(turn) * turn
  }

  (on, off) = (pulse.on + shift, pulse.off + shift)
  edit seen = if @is_upward { @up } else { @down }
  if edit seen is some(edges) { edges.add(on, off) } else { seen = Edges.of(on, off) }
  @crossings += 1
  @is_upward = not @is_upward
  true
}

// Call this once there are no more crossings. `given` is the dial's sensor.
pub fn Survey.outcome(self, travel: Travel, coils: Coils, given: Sensor) -> Measurement {
  evidence = @evidence(travel, coils, given) else return :no_pulse
  if evidence.best_fit() is some(sensor) { :measured(sensor) } else { :nothing_fits }
}

// Whether every crossing found a gauge's sensor just where its dial has it.
pub fn Survey.confirms(self, travel: Travel, coils: Coils, given: Sensor) -> Bool {
  @evidence(travel, coils, given) is some(evidence) and evidence.agrees_with(given)
}

// This is none unless every crossing had a pulse.
fn Survey.evidence(self, travel: Travel, coils: Coils, given: Sensor) -> Evidence? {
  if not @is_complete() { return none }
  Evidence { up: try @up, down: try @down, coils, travel, dials_first: given.first }
}

fn Survey.direction(self) -> Int {
  if @is_upward { 1 } else { -1 }
}

// At least as many runs as the crossings can still take, since each may be lengthened once.
pub spec fn Survey.runs_left(self) -> Int {
  claim result >= 0

  2 * (crossings_needed - @crossings) + Int(not @has_overrun)
}
