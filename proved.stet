// Rules that span several ticks. No program calls these functions: they're here to be proved.
import ./needles { Instrument, Motor, Panel, Position, TickRate }
import ./proofs/real_sensor { RealSensor, is_aligned, is_same_step, pass_means_real_place }

// A homed needle that's given a reading comes to rest in the end, on exactly its trimmed step,
// unless its sensor shows a slip first. It may be given a new trim just after the reading. The
// sensors take each of `inputs` in turn, so they may do anything.
pub fn settle(edit panel: Panel, needle: Int, reading: F64, trim: Int?, inputs: [List<u8>]) {
  require 0 <= needle < panel.size() and panel.status(needle) == :homed and inputs.size > 0

  claim terminates
  claim if succeeds and panel.slips_corrected(needle) == (old panel).slips_corrected(needle) {
    panel.is_settled(needle)
      and panel.position(needle) is some(step)
      and is_step_for(panel, needle, reading, step)
      and panel.trim(needle) == (trim else (old panel).trim(needle))
  }

  slips = panel.slips_corrected(needle)
  panel.show(needle, reading)
  if trim is some(steps) { panel.set_trim(needle, steps) }
  var at = 0
  while not panel.is_settled(needle) {
    invariant needle < panel.size()
      and panel.status(needle) == :homed
      and panel.slips_corrected(needle) == slips
    decreases (
      panel.motion(needle).slack.abs(),
      Int(panel.motion(needle).speed).abs(),
      panel.motion(needle).cruise.owed,
    )

    panel.tick(inputs[at])
    if panel.slips_corrected(needle) != slips { return }
    at = (at + 1) % inputs.size
  }
}

// Measuring ends with an outcome, whatever the sensors do. The needle is homing throughout, and
// counts no slip. A gauge then gives up, unless it found its sensor where its dial says.
pub fn measure(edit panel: Panel, needle: Int, inputs: [List<u8>]) {
  require 0 <= needle < panel.size() and inputs.size > 0

  claim terminates
  claim if succeeds {
    panel.measurement(needle) is not none and heeds_measurement(panel, needle)
  }

  claim panel.slips_corrected(needle) == (old panel).slips_corrected(needle)

  panel.measure(needle)
  var at = 0
  while panel.measurement(needle) is none {
    invariant needle < panel.size()
      and panel.slips_corrected(needle) == (old panel).slips_corrected(needle)
    invariant if panel.measurement(needle) is none {
      panel.is_measuring(needle) and panel.status(needle) == :homing
    } else {
      heeds_measurement(panel, needle)
    }

    decreases (
      panel.needles[needle].measuring_left(),
      panel.motion(needle).slack.abs(),
      Int(panel.motion(needle).speed).abs(),
      panel.motion(needle).cruise.owed,
    )

    spec earlier = panel
    panel.tick(inputs[at])
    prove panel.gets_on_with_measuring(earlier, needle)
    at = (at + 1) % inputs.size
  }
}

// Anything that a program can do to a panel.
pub type Call =
  | show(Int, F64)
  | set_trim(Int, Int)
  | home(Int)
  | home_from(Int, Position)
  | measure(Int)
  | tick(List<u8>)

// Makes a call, and carries on if it's refused.
fn Call.make(self, edit panel: Panel) {
  match self {
    :show(at, reading) => panel.show(at, reading) catch _ {}
    :set_trim(at, steps) => panel.set_trim(at, steps) catch _ {}
    :home(at) => panel.home(at)
    :home_from(at, step) => panel.home_from(at, step) catch _ {}
    :measure(at) => panel.measure(at) catch _ {}
    :tick(sensors) => panel.tick(sensors)
  }
}

// Makes a panel, and any calls on it. Returns whether one motor's inputs, as the words give them,
// never changed twice within the time of one step at its `max_speed`.
pub fn keeps_steps_apart(
  tick_rate: TickRate,
  instruments: [Instrument],
  needle: Int,
  calls: [Call],
) -> Bool {
  require 0 <= needle < instruments.size

  claim if succeeds { result }

  motor = instruments[needle].motor
  var panel = Panel.new(tick_rate, instruments)
  var latched: u32? = none, ticks_since_step: Size? = none
  for call in calls {
    invariant panel.size() == instruments.size and drives(panel, needle, motor, tick_rate)
    invariant if latched is some(inputs) { inputs == motor.coils.sequence()[panel.phase(needle)] }
    invariant if ticks_since_step is some(ticks) {
      Int(panel.motion(needle).offset).abs() < (ticks + 1) * panel.motion(needle).top_speed
    }

    spec earlier = panel
    call.make(edit panel)
    if call is not :tick(_) { continue }
    inputs = (panel.words[panel.words.size - 1 - needle / 8] >> (4 * (needle % 8))) & 0xf

    // The inputs only change with a step, and a step takes a whole step's distance.
    prove inputs == motor.coils.sequence()[panel.phase(needle)]
    prove panel.step_since(earlier, needle) != 0 or panel.phase(needle) == earlier.phase(needle)
    prove panel.motion(needle).follows(earlier.motion(needle))
    prove motor.allows(panel.motion(needle).step_size, panel.motion(needle).top_speed, tick_rate)
    if ticks_since_step is some(ticks) { ticks_since_step = ticks + 1 }
    if latched is some(before) and before != inputs {
      if ticks_since_step is some(ticks) and i128(ticks) * motor.max_speed < tick_rate {
        return false
      }

      ticks_since_step = 0
    }

    latched = inputs
  }

  true
}

// Homes an altimeter, perhaps from a step that it's told, and makes any calls until it's homed.
// Returns the last step that it was told. If it gives up, nothing can tell whether its sensor was
// dead or it was stuck. So it's counted as back where it began, which is right either way.
pub fn search(edit panel: Panel, needle: Int, told: Position?, calls: [Call]) -> Position? {
  require 0 <= needle < panel.size() and (told is not none or panel.status(needle) != :homing)
  proved require panel.is_altimeter(needle)

  claim succeeds
  claim if succeeds and panel.status(needle) == :index_not_found {
    panel.count(needle) == (if result is some(step) { step } else { (old panel).count(needle) })
      and panel.motion(needle).is_settled()
  }

  var last_told = told
  if told is some(step) { panel.home_from(needle, step) } else { panel.home(needle) }
  for call in calls {
    invariant needle < panel.size()
      and panel.is_altimeter(needle)
      and panel.status(needle) != :homed
    invariant panel.search_start(needle)
      == if last_told is some(step) { step } else { (old panel).count(needle) }
    invariant panel.status(needle) == :homing or panel.count(needle) == panel.search_start(needle)

    call.make(edit panel)
    if call is :home_from(at, step) and at == needle { last_told = step }
    if panel.status(needle) == :homed { break }
  }

  last_told
}

// Tells an altimeter a step that's under half a turn from where it really is, and makes any calls
// until it's homed. Its count is then the real step, which this returns. The real needle makes each
// of its motor's steps. Returns none if it's never homed, is told again, or has a sensor that's
// outside its dial's numbers.
pub fn find_turn(
  edit panel: Panel,
  needle: Int,
  fitted: RealSensor,
  start: Int,
  told: Position,
  calls: [Call],
) -> Int? {
  require 0 <= needle < panel.size() and 2 * (told - start).abs() < fitted.turn
  proved require is_fitted_with(panel, needle, fitted)
  proved require is_aligned(
    fitted.sensor,
    panel.needles[needle].motor.coils,
    start,
    panel.phase(needle),
  )

  claim if succeeds and result is some(real) { panel.position(needle) == real }

  panel.home_from(needle, told)
  var real = start, was_on = false
  spec coils = panel.needles[needle].motor.coils
  spec var last_sensed = start
  for call in calls {
    invariant needle < panel.size()
      and is_fitted_with(panel, needle, fitted)
      and panel.status(needle) != :homed
    invariant panel.count(needle) - real == told - start and (real - last_sensed).abs() <= 1
    invariant panel.needles[needle].motor.coils == coils
      and is_aligned(fitted.sensor, coils, real, panel.phase(needle))
    invariant if panel.steps_on_sensor(needle) is some(steps) {
      fitted.may_be_on(real - steps)
        and fitted.may_be_on(last_sensed)
        and panel.is_sensor_on(needle)
        and was_on
    }

    if call is :home_from(at, _) and at == needle { return none }
    :tick(sensors) = call else {
      call.make(edit panel)
      continue
    }

    is_on = ((sensors[needle / 8] >> (needle % 8)) & 1) == 1
    if not fitted.could_read(real, was_on, is_on) { return none }
    spec before = panel
    spec steps = panel.steps_on_sensor(needle) else 0
    spec phase = panel.phase(needle)
    proof pass_means_real_place(fitted, coils, last_sensed, real, steps, phase)

    was_on = is_on
    spec last_sensed = real
    offset = Int(panel.motion(needle).offset)
    panel.tick(sensors)
    real += (offset + panel.motion(needle).speed - panel.motion(needle).offset).sign()
    spec counted = last_sensed + panel.count(needle) - real
    prove real - last_sensed == panel.step_since(before, needle)
    prove panel.heeds_sensor(before, needle, counted)
    prove panel.is_sensor_on(needle) == is_on
    prove is_fitted_with(panel, needle, fitted)
    if panel.status(needle) == :homed {
      prove not is_on and before.steps_on_sensor(needle) is not none
      proof is_same_step(counted, last_sensed, fitted.place(last_sensed), fitted.turn)
      return real
    }

    // No pass was believed, so the sensor left the count alone.
    prove counted == before.count(needle)
  }

  none
}

// The claims are written in terms of the definitions below.

// Whether a step is the calibrated one for a reading, with the needle's trim. A compass's is within
// its first turn.
spec fn is_step_for(panel: Panel, needle: Int, reading: F64, step: Int) -> Bool {
  dial = panel.needles[needle].dial
  calibrated = dial.step_for(reading) else return false
  if dial.travel is :compass(turn) {
    step == (calibrated + panel.trim(needle)).floor_mod(turn)
  } else {
    dial.is_trimmed(calibrated, panel.trim(needle), step)
  }
}

// Whether a needle that has just been measured is homing, or else is a gauge that has given up. A
// gauge is only homing if it found its sensor where its dial says.
spec fn heeds_measurement(panel: Panel, needle: Int) -> Bool {
  status = panel.status(needle)
  if panel.needles[needle].dial.travel is not :end_stops(_) { return status == :homing }
  status == :index_not_found
    or (status == :homing and panel.needles[needle].has_measured_dials_sensor())
}

spec fn drives(panel: Panel, needle: Int, motor: Motor, tick_rate: TickRate) -> Bool {
  panel.needles[needle].motor == motor and panel.tick_rate == tick_rate
}

// Whether a needle is an altimeter whose dial has a real sensor's turn and numbers.
spec fn is_fitted_with(panel: Panel, needle: Int, fitted: RealSensor) -> Bool {
  dial = panel.needles[needle].dial
  dial.travel == :multi_turn(fitted.turn) and dial.sensor == fitted.sensor
}
