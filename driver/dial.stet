// A dial's face: which step shows which reading, how far its needle can travel, and where its index
// sensor is.
import ./motor { Coils }

// The limit keeps a needle's fine position within 64 bits.
pub type Step = Int where -(1 << 24) <= it <= 1 << 24

// A step at which a needle can come to rest. A trim can take it half as far again as a mark.
pub type Position = Int where -(3 << 23) <= it <= 3 << 23

// A reading, and the step at which the needle shows it.
pub type Mark = (F64, Step)

// An index sensor, which comes on when the needle is at any step from first to last.
pub data Sensor {
  first: Step,
  last: Step,

  // Once on, it stays on until the needle is more than this many steps outside those.
  hysteresis: Size = 0,

  // Each place where it switches may be this many steps out either way, differently at every tick.
  // With any tolerance, step 0 is taken to start a coil cycle.
  tolerance: Size = 0,
}

pub fn Sensor.width(self) -> Int { @last - @first + 1 }

// The ends of the range of steps at which a sensor can be on.
internal fn Sensor.lowest_on(self) -> Int { @first - @hysteresis - @tolerance }
internal fn Sensor.highest_on(self) -> Int { @last + @hysteresis + @tolerance }

// Whether the coils can tell apart all the steps at which a sensor may switch.
pub fn can_resolve(coils: Coils, sensor: Sensor) -> Bool { 2 * sensor.tolerance < coils.cycle }

// The number is the steps between the end stops, or in one turn.
pub type Travel = end_stops(Step) | compass(Step) | multi_turn(Step)

// A stalled rotor comes to rest up to half a coil cycle from its stop, so that's how far the real
// stops may be from where homing puts them. Marks have to stay this many steps clear.
pub const stop_clearance = 4

// A sensor has to be farther from the stops, so that a needle has room to brake after passing it.
const sensor_clearance = 8

pub type DialError =
  | too_few_marks
  | readings_must_rise(Int)  // Both of these hold the position of the mark at fault.
  | mark_too_near_stop(Int)
  | marks_must_span_one_turn
  | sensor_too_narrow
  | sensor_too_wide
  | sensor_too_near_stop

DialError is Shown {
  fn text(self) -> Text {
    match self {
      :too_few_marks => "a dial needs at least two marks"
      :readings_must_rise(at) => "mark {at} needs a finite reading, above the one before it"
      :mark_too_near_stop(at) => "mark {at} must be {stop_clearance} steps clear of the end stops"
      :marks_must_span_one_turn => "a compass's last mark must be one turn from its first"
      :sensor_too_narrow =>
        "an index sensor's width must be at least 2 steps, plus 4 times its tolerance"
      :sensor_too_wide =>
        "an index sensor, with its hysteresis and tolerance, must cover less than half a turn"
      :sensor_too_near_stop =>
        "an index sensor, with its hysteresis and tolerance, must be {sensor_clearance} steps "
          + "clear of the end stops"
    }
  }
}

pub type Dial { marks: List<Mark>, pub readonly travel: Travel, pub readonly sensor: Sensor? }
  claim @marks.size >= 2
  claim every mark in @marks { is_clear_of_stops(mark.1, @travel) }
  claim if @sensor is some(sensor) {
    sensor_error(sensor, @travel) is none
  } else {
    @travel is :end_stops(_)
  }

// A dial whose needle has `span` steps between its end stops. Step 0 is at the low stop.
pub fn Dial.with_stops(span: Step, marks: [Mark], sensor: Sensor? = none) -> Dial fails DialError {
  claim if succeeds { result.is_made_of(marks, :end_stops(span), sensor) }

  checked_dial(marks, :end_stops(span), sensor)
}

// A dial whose needle goes the short way around. Its marks cover one turn, such as from 0 to 360.
pub fn Dial.compass(steps_per_turn: Step, marks: [Mark], sensor: Sensor) -> Dial fails DialError {
  claim if succeeds { result.is_made_of(marks, :compass(steps_per_turn), sensor) }

  dial = checked_dial(marks, :compass(steps_per_turn), sensor)
  if (marks[marks.size - 1].1 - marks[0].1).abs() != steps_per_turn {
    fail :marks_must_span_one_turn
  }

  dial
}

// A dial whose needle makes every turn, as on an altimeter. Its marks cover all of its turns.
pub fn Dial.multi_turn(steps_per_turn: Step, marks: [Mark], sensor: Sensor) -> Dial
    fails DialError {
  claim if succeeds {
    result.is_made_of(marks, :multi_turn(steps_per_turn), sensor)
  }

  checked_dial(marks, :multi_turn(steps_per_turn), sensor)
}

fn checked_dial(marks: [Mark], travel: Travel, sensor: Sensor?) -> Dial fails DialError {
  proved require sensor is not none or travel is :end_stops(_)

  if marks.size < 2 { fail :too_few_marks }
  for at, (reading, step) in marks {
    rises = at == 0 or reading > marks[at - 1].0
    if not rises or not (reading - marks[0].0).is_finite() { fail :readings_must_rise(at) }
    if not is_clear_of_stops(step, travel) { fail :mark_too_near_stop(at) }
  }

  if sensor is some(fitted) and sensor_error(fitted, travel) is some(error) { fail error }
  Dial { marks, travel, sensor }
}

pub fn is_clear_of_stops(step: Step, travel: Travel) -> Bool {
  :end_stops(span) = travel else return true
  stop_clearance <= step <= span - stop_clearance
}

// A pass is recognized by the sensor's width. One step is too easy for noise to imitate. With a
// tolerance, it takes 4 times that more for the shortest pass to outlast the longest flicker. At
// half a turn the two directions would look alike.
pub fn sensor_error(sensor: Sensor, travel: Travel) -> DialError? {
  spec margin = sensor.hysteresis + sensor.tolerance
  spec width = sensor.last - sensor.first + 1
  claim (result is none)
    == (width >= 4 * sensor.tolerance + 2 and match travel {
      :end_stops(span) => sensor.first - margin >= 8 and sensor.last + margin <= span - 8
      :compass(turn) | :multi_turn(turn) => 2 * (width + 2 * margin) < turn
    })

  if sensor.width() < 4 * sensor.tolerance + 2 { return :sensor_too_narrow }
  low = sensor.lowest_on()
  high = sensor.highest_on()
  match travel {
    :end_stops(span) if low < sensor_clearance or high > span - sensor_clearance =>
      :sensor_too_near_stop
    :compass(turn) | :multi_turn(turn) if 2 * (high - low + 1) >= turn => :sensor_too_wide
    else => none
  }
}

// Whether each place on a dial always comes at the same point in the coil cycle, on every turn.
pub fn has_whole_cycles(travel: Travel, coils: Coils) -> Bool {
  match travel {
    :end_stops(_) => true
    :compass(turn) | :multi_turn(turn) => turn % coils.cycle == 0
  }
}

// Where a needle waits for its first reading. It may be switched off there, so an altimeter waits
// at step 0, where it's taken to start. Any other needle shows its lowest reading.
internal fn Dial.idle_step(self) -> Step {
  claim is_clear_of_stops(result, @travel)

  if @travel is :multi_turn(_) { 0 } else { @marks[0].1 }
}

// The largest trim either way, which is half of the span or of a turn.
pub fn Dial.max_trim(self) -> Step {
  match @travel {
    :end_stops(steps) | :compass(steps) | :multi_turn(steps) => steps / 2
  }
}

// Where a trim puts a calibrated step. No trim takes a gauge nearer to a stop than a mark may be,
// or its needle could be driven into that.
internal fn Dial.trimmed(self, step: Step, trim: Step) -> Int {
  claim @is_trimmed(step, trim, result)
  claim if trim == 0 and is_clear_of_stops(step, @travel) { result == step }

  :end_stops(span) = @travel else return step + trim
  (step + trim).clamp(stop_clearance, span - stop_clearance)
}

// The calibrated step for a reading, which is the nearest one on a straight line between two marks.
// A reading beyond the marks stays at the end of the scale, or on a compass wraps around. Returns
// none for NaN or an infinity.
pub fn Dial.step_for(self, reading: F64) -> Step? {
  claim (result is not none) == reading.is_finite()
  claim if result is some(step) { is_clear_of_stops(step, @travel) }

  if not reading.is_finite() { return none }
  shown = if @travel is :compass(_) { @wrapped(reading) } else { reading }
  above = @marks.partition_point(mark => mark.0 <= shown)
  if above == 0 { return @marks[0].1 }
  if above == @marks.size { return @marks[above - 1].1 }

  (low, from) = @marks[above - 1]
  (high, to) = @marks[above]
  exact = F64(from) + (shown - low) / (high - low) * F64(to - from)
  exact.round().to_int(min(from, to), max(from, to)) else panic("it lies between its two marks")
}

fn Dial.wrapped(self, reading: F64) -> F64 {
  low = @marks[0].0
  high = @marks[@marks.size - 1].0
  if low <= reading < high { return reading }

  // Each is reduced by itself, since the difference of two huge numbers could overflow.
  turn = high - low
  low + (reading.floor_mod(turn) - low.floor_mod(turn)).floor_mod(turn)
}

// Whether a needle gets all of a trim, or else is a gauge that gets as much as its stops allow.
pub spec fn Dial.is_trimmed(self, step: Int, trim: Int, trimmed: Int) -> Bool {
  :end_stops(span) = @travel else return trimmed == step + trim
  trimmed
    == if step + trim < 4 { 4 } else if step + trim > span - 4 { span - 4 } else { step + trim }
}

pub spec fn Dial.is_made_of(self, marks: [Mark], travel: Travel, sensor: Sensor?) -> Bool {
  identical(@marks[..], marks) and @travel == travel and @sensor == sensor
}
