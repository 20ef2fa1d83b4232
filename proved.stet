// Rules that span several ticks. No program calls these functions: they're here to be proved.
import ./needles { Instrument, Panel, Sensor, Step, TickRate }

// A homed needle that's given a reading comes to rest in the end, on exactly its step, unless its
// sensor shows a slip first. The sensors take each of `inputs` in turn, so they may do anything.
pub fn settle(edit panel: Panel, needle: Int, reading: F64, inputs: [List<u8>]) {
  require 0 <= needle < panel.size() and panel.status(needle) == :homed and inputs.size > 0

  claim terminates
  claim if succeeds and panel.slips_corrected(needle) == (old panel).slips_corrected(needle) {
    panel.is_settled(needle)
      and panel.position(needle) is some(step)
      and panel.is_step_for(needle, reading, step)
  }

  slips = panel.slips_corrected(needle)
  panel.show(needle, reading)
  var at = 0
  while not panel.is_settled(needle) {
    invariant needle < panel.size()
      and panel.status(needle) == :homed
      and panel.slips_corrected(needle) == slips
    decreases (panel.motion(needle).slack.abs(), Int(panel.motion(needle).speed).abs())

    panel.tick(inputs[at])
    if panel.slips_corrected(needle) != slips { return }
    at = (at + 1) % inputs.size
  }
}

pub type Call = show(Int, F64) | home(Int) | home_from(Int, Step) | tick(List<u8>)

// Makes a panel, and any calls on it. Returns whether one motor's inputs, as the words give them,
// never changed twice within the time of one step at its `max_speed`.
pub fn keeps_steps_apart(
  tick_rate: TickRate,
  instruments: [Instrument],
  needle: Int,
  calls: [Call],
) -> Bool {
  require 0 <= needle < instruments.size

  claim if succeeds { result }

  motor = instruments[needle].motor
  var panel = Panel.new(tick_rate, instruments)
  var latched: u32? = none, ticks_since_step: Size? = none
  for call in calls {
    invariant panel.size() == instruments.size and panel.drives(needle, motor, tick_rate)
    invariant if latched is some(inputs) { inputs == motor.coils.sequence()[panel.phase(needle)] }
    invariant if ticks_since_step is some(ticks) {
      Int(panel.motion(needle).offset).abs() < (ticks + 1) * panel.motion(needle).top_speed
    }

    match call {
      :show(at, reading) => panel.show(at, reading) catch _ {}
      :home(at) => panel.home(at)
      :home_from(at, step) => panel.home_from(at, step) catch _ {}
      :tick(sensors) => {
        panel.tick(sensors)
        inputs = (panel.words[panel.words.size - 1 - needle / 8] >> (4 * (needle % 8))) & 0xf
        if ticks_since_step is some(ticks) { ticks_since_step = ticks + 1 }
        if latched is some(before) and before != inputs {
          if ticks_since_step is some(ticks) and i128(ticks) * motor.max_speed < tick_rate {
            return false
          }

          ticks_since_step = 0
        }

        latched = inputs
      }
    }
  }

  true
}

// Homes an altimeter, perhaps from a step that it's told, and makes any calls until it's homed.
// Returns the last step that it was told. If it gives up, nothing can tell whether its sensor was
// dead or it was stuck. So it's counted as back where it began, which is right either way.
pub fn search(edit panel: Panel, needle: Int, told: Step?, calls: [Call]) -> Step? {
  require 0 <= needle < panel.size() and (told is not none or panel.status(needle) != :homing)
  proved require panel.is_altimeter(needle)

  claim succeeds
  claim if succeeds and panel.status(needle) == :index_not_found {
    panel.count(needle) == (if result is some(step) { step } else { (old panel).count(needle) })
      and panel.motion(needle).is_settled()
  }

  var last_told = told
  if told is some(step) { panel.home_from(needle, step) } else { panel.home(needle) }
  for call in calls {
    invariant needle < panel.size()
      and panel.is_altimeter(needle)
      and panel.status(needle) != :homed
    invariant panel.search_start(needle)
      == if last_told is some(step) { step } else { (old panel).count(needle) }

    match call {
      :show(at, reading) => panel.show(at, reading) catch _ {}
      :home(at) => panel.home(at)
      :home_from(at, step) => {
        panel.home_from(at, step) catch _ {}
        if at == needle { last_told = step }
      }
      :tick(sensors) => panel.tick(sensors)
    }

    if panel.status(needle) == :homed { break }
  }

  last_told
}

// Tells an altimeter a step that's under half a turn from where it really is, and makes any calls
// until it's homed. Its count is then the real step, which this returns. The real needle makes each
// of its motor's steps. Returns none if it's never homed, is told again, or has a sensor that lies.
pub fn find_turn(
  edit panel: Panel,
  needle: Int,
  index: Index,
  start: Int,
  told: Step,
  calls: [Call],
) -> Int? {
  require 0 <= needle < panel.size() and 2 * (told - start).abs() < index.turn
  proved require panel.has_turn_and_sensor(needle, index.turn, index.sensor)

  claim if succeeds and result is some(real) { panel.position(needle) == real }

  panel.home_from(needle, told)
  var real = start
  spec var last_sensed = start
  for call in calls {
    invariant needle < panel.size()
      and panel.has_turn_and_sensor(needle, index.turn, index.sensor)
      and panel.status(needle) != :homed
    invariant panel.count(needle) - real == told - start and (real - last_sensed).abs() <= 1
    invariant if panel.steps_on_sensor(needle) is some(steps) {
      index.is_on(real - steps) and index.is_on(last_sensed) and panel.is_sensor_on(needle)
    }

    match call {
      :show(at, reading) => panel.show(at, reading) catch _ {}
      :home(at) => panel.home(at)
      :home_from(at, _) if at == needle => return none
      :home_from(at, step) => panel.home_from(at, step) catch _ {}
      :tick(sensors) => {
        is_on = (real - index.sensor.first).floor_mod(index.turn) < index.sensor.width()
        if is_on != (((sensors[needle / 8] >> (needle % 8)) & 1) == 1) { return none }
        proof pass_ends_beside_sensor(index, last_sensed, real)
        spec last_sensed = real
        offset = Int(panel.motion(needle).offset)
        panel.tick(sensors)
        real += (offset + panel.motion(needle).speed - panel.motion(needle).offset).sign()
        if panel.status(needle) == :homed {
          spec counted = last_sensed + panel.count(needle) - real
          proof is_same_step(counted, last_sensed, index.sensor.last + 1, index.turn)
          proof is_same_step(counted, last_sensed, index.sensor.first - 1, index.turn)
          prove counted == last_sensed
          return real
        }
      }
    }
  }

  none
}

// A real index sensor, which comes round once in each turn.
pub data Index { sensor: Sensor, turn: Step }
  where sensor.first < sensor.last and 2 * (sensor.last - sensor.first + 1) < turn

spec fn Index.is_on(self, step: Int) -> Bool {
  (step - @sensor.first).floor_mod(@turn) <= @sensor.last - @sensor.first
}

// If a sensor has just gone off, and was on a whole width ago, the needle has left by the far side.
proof fn pass_ends_beside_sensor(index: Index, before: Int, now: Int) {
  spec has_left = (now - before).abs() <= 1 and index.is_on(before) and not index.is_on(now)
  spec sensor = index.sensor
  claim if has_left and index.is_on(now - sensor.width()) {
    (now - sensor.last - 1) % index.turn == 0
  }

  claim if has_left and index.is_on(now + sensor.width()) {
    (now - sensor.first + 1) % index.turn == 0
  }
}

// Two steps that point the same way, and are less than a turn apart, are the same.
proof fn is_same_step(step: Int, other: Int, place: Int, turn: Int) {
  require (step - other).abs() < turn

  claim if (step - place) % turn == 0 and (other - place) % turn == 0 { step == other }
}
