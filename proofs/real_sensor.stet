// A model of a real index sensor that keeps within its dial's numbers, and what its pulses can
// mean. It's for the proofs in proved.stet, and no program uses it.
import ../driver/needle { step_meant }
import ../needles { Coils, Sensor, Step }

// A real index sensor, which comes round once in each turn.
pub data RealSensor { sensor: Sensor, turn: Step }
  where sensor.last - sensor.first > 4 * sensor.tolerance
    and 2 * (sensor.last - sensor.first + 1 + 2 * (sensor.hysteresis + sensor.tolerance)) < turn

// Whether it could be on, or off, at a step. This even lets it fail to come on.
pub fn RealSensor.could_read(self, step: Int, was_on: Bool, is_on: Bool) -> Bool {
  claim result
    == if is_on { @may_be_on(step) } else { not was_on or may_go_off(@sensor, @place(step)) }

  Sensor { first, last, hysteresis, tolerance } = @sensor
  lowest = first - hysteresis - tolerance - 1
  place = lowest + (step - lowest).floor_mod(@turn)
  outside = max(first - place, place - last)
  if is_on {
    outside <= hysteresis + tolerance
  } else {
    not was_on or outside > hysteresis - tolerance
  }
}

// A step, moved by whole turns to the turn that begins just below the sensor.
pub spec fn RealSensor.place(self, step: Int) -> Int {
  opaque
  lowest = @sensor.first - @sensor.hysteresis - @sensor.tolerance - 1
  lowest + (step - lowest).floor_mod(@turn)
}

pub spec fn RealSensor.may_be_on(self, step: Int) -> Bool { may_be_on(@sensor, @place(step)) }

spec fn may_be_on(sensor: Sensor, step: Int) -> Bool {
  max(sensor.first - step, step - sensor.last) <= sensor.hysteresis + sensor.tolerance
}

spec fn may_go_off(sensor: Sensor, step: Int) -> Bool {
  max(sensor.first - step, step - sensor.last) > sensor.hysteresis - sensor.tolerance
}

// Whether a real step agrees with the coils, if the sensor needs it to.
pub spec fn is_aligned(sensor: Sensor, coils: Coils, step: Int, phase: Int) -> Bool {
  opaque
  sensor.tolerance == 0 or (step - phase) % coils.sequence().size == 0
}

// A sensor that keeps within its numbers came on at one real step, and went off at another. However
// it flickered, and wherever the needle turned, the pulse is ignored or means just the real step.
// If the needle went straight across, it isn't ignored.
pub proof fn pass_means_real_step(
  sensor: Sensor,
  coils: Coils,
  on_at: Int,
  off_at: Int,
  entry_direction: Int,
  phase: Int,
) {
  require sensor.last - sensor.first > 4 * sensor.tolerance
  require 2 * sensor.tolerance < coils.sequence().size and is_aligned(sensor, coils, off_at, phase)

  spec meant = step_meant(sensor, coils, off_at - on_at, entry_direction, phase)
  spec is_true = may_be_on(sensor, on_at)
    and may_go_off(sensor, off_at)
    and (may_be_on(sensor, off_at - 1) or may_be_on(sensor, off_at + 1))
  spec went_up = (on_at - sensor.first).abs() <= sensor.tolerance
    and entry_direction >= 0
    and 2 * off_at > sensor.first + sensor.last
  spec went_down = (on_at - sensor.last).abs() <= sensor.tolerance
    and entry_direction <= 0
    and 2 * off_at < sensor.first + sensor.last
  claim if is_true and meant is some(step) { step == off_at }
  claim if is_true and (went_up or went_down) { meant is not none }
}

// The same holds of a sensor that comes round in each turn, give or take whole turns.
pub proof fn pass_means_real_place(
  real: RealSensor,
  coils: Coils,
  before: Int,
  now: Int,
  steps: Int,
  phase: Int,
) {
  require 2 * real.sensor.tolerance < coils.sequence().size
  require is_aligned(real.sensor, coils, now, phase)
    and is_aligned(real.sensor, coils, real.turn, 0)

  spec sensor = real.sensor
  spec place = real.place(now)
  spec is_true = (now - before).abs() <= 1
    and real.may_be_on(before)
    and real.may_be_on(now - steps)
    and may_go_off(sensor, place)
  claim (now - place) % real.turn == 0
  claim every direction: Int {
    if is_true and step_meant(sensor, coils, steps, direction, phase) is some(step) {
      step == place
    }
  }

  prove (now - place) % real.turn == 0

  if is_true
      and steps.abs() <= sensor.last - sensor.first + 1 + sensor.hysteresis + 2 * sensor.tolerance {
    prove every direction: Int {
      if step_meant(sensor, coils, steps, direction, phase) is some(step) { step == place }
    } by {
      pass_means_real_step(sensor, coils, place - steps, place, direction, phase)
    }
  }
}

// Two steps that point the same way, and are less than a turn apart, are the same.
pub proof fn is_same_step(step: Int, other: Int, place: Int, turn: Int) {
  require (step - other).abs() < turn

  claim if (step - place) % turn == 0 and (other - place) % turn == 0 { step == other }
}
