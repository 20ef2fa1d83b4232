// Finds the sensor that explains the pulses from a needle's crossings.
import ./dial { Sensor, Step, Travel, can_resolve, sensor_error }
import ./motor { Coils }

// The lowest and highest steps at which one of a sensor's edges was met.
pub data Spread { low: Int, high: Int } where low <= high

fn Spread.farthest_from(self, step: Int) -> Int { max(step - @low, @high - step) }

// Where pulses began and ended, over all the crossings that went one way.
pub data Edges { on: Spread, off: Spread }

pub fn Edges.of(on: Int, off: Int) -> Edges {
  Edges { on: Spread { low: on, high: on }, off: Spread { low: off, high: off } }
}

pub fn Edges.add(edit self, on: Int, off: Int) {
  @on = Spread { low: min(@on.low, on), high: max(@on.high, on) }
  @off = Spread { low: min(@off.low, off), high: max(@off.high, off) }
}

// What measuring has seen, in steps from the start of a coil cycle, and on what instrument.
pub data Evidence { up: Edges, down: Edges, coils: Coils, travel: Travel, dials_first: Step }

// Whether every pulse began and ended where a sensor would switch, to within its tolerance.
pub fn Evidence.agrees_with(self, sensor: Sensor) -> Bool {
  claim if @travel is :end_stops(_)
      and sensor_error(sensor, @travel) is none
      and can_resolve(@coils, sensor) {
    result == @is_fitted_by(sensor, 0) and every found: Sensor {
      every shift: Int {
        if result and @is_fitted_by(found, shift) and found.tolerance <= sensor.tolerance {
          bears_out(found, sensor)
        }
      }
    }
  }

  Sensor { first, last, hysteresis, tolerance } = sensor
  @up.on.farthest_from(first) <= tolerance
    and @up.off.farthest_from(last + hysteresis + 1) <= tolerance
    and @down.on.farthest_from(last) <= tolerance
    and @down.off.farthest_from(first - hysteresis - 1) <= tolerance
}

// A sensor with the least tolerance of any that fits, and that the instrument would accept.
pub fn Evidence.best_fit(self) -> Sensor? {
  claim if result is some(sensor) {
    any shift: Int { @is_fitted_by(sensor, shift) }
  }

  claim every other: Sensor {
    every shift: Int {
      if @is_fitted_by(other, shift) {
        result is some(sensor) and sensor.tolerance <= other.tolerance
      }
    }
  }

  for tolerance in 0..Int(@coils.cycle) / 2 {
    invariant every other: Sensor {
      every shift: Int {
        not @is_fitted_by(other, shift) or other.tolerance >= tolerance
      }
    }

    if @fit_within(tolerance) is some(sensor) { return sensor }
  }

  none
}

fn Evidence.fit_within(self, tolerance: Size) -> Sensor? {
  proved require 2 * tolerance < @coils.cycle

  claim if result is some(sensor) {
    sensor.tolerance == tolerance and any shift: Int { @is_fitted_by(sensor, shift) }
  } else {
    every other: Sensor {
      every shift: Int {
        other.tolerance != tolerance or not @is_fitted_by(other, shift)
      }
    }
  }

  for first in @up.on.high - tolerance..@up.on.low + tolerance + 1 {
    invariant every other: Sensor {
      every shift: Int {
        if other.tolerance == tolerance and @is_fitted_by(other, shift) {
          other.first - shift >= first
        }
      }
    }

    for last in @down.on.high - tolerance..@down.on.low + tolerance + 1 {
      invariant every other: Sensor {
        if other.tolerance == tolerance and @is_fitted_by(other, other.first - first) {
          other.last - other.first >= last - first
        }
      }

      if @fit_between(first, last, tolerance) is some(sensor) { return sensor }
    }
  }

  none
}

// Only the least hysteresis is worth trying, since a dial that refuses that would refuse more.
fn Evidence.fit_between(self, first: Int, last: Int, tolerance: Size) -> Sensor? {
  proved require 2 * tolerance < @coils.cycle
  proved require @up.on.is_near(first, tolerance) and @down.on.is_near(last, tolerance)

  claim if result is some(sensor) {
    sensor.tolerance == tolerance and @is_fitted_by(sensor, sensor.first - first)
  } else {
    every other: Sensor {
      if other.tolerance == tolerance and other.last - other.first == last - first {
        not @is_fitted_by(other, other.first - first)
      }
    }
  }

  longest_lag = max(@up.off.high - last, first - @down.off.low) - 1
  shortest_lag = min(@up.off.low - last, first - @down.off.high) - 1
  hysteresis = max(longest_lag - tolerance, 0)
  if hysteresis > shortest_lag + tolerance { return none }

  shift = @shift_for(first)
  sensor = Sensor {
    first: try Step.of(first + shift),
    last: try Step.of(last + shift),
    hysteresis,
    tolerance,
  }

  if sensor_error(sensor, @travel) is none { sensor } else { none }
}

// With no stop to count from, any coil cycle could start at step 0. This picks the one that puts a
// sensor's first step nearest the dial's, or the lower on a tie.
fn Evidence.shift_for(self, first: Int) -> Int {
  if @travel is :end_stops(_) { return 0 }
  cycle = Int(@coils.cycle)
  lowest = @dials_first - cycle / 2
  lowest + (first - lowest).floor_mod(cycle) - first
}

// The claims are written in terms of the definitions below.

// Whether the instrument would accept a sensor, and it could have given every pulse, once those are
// shifted by some steps.
spec fn Evidence.is_fitted_by(self, sensor: Sensor, shift: Int) -> Bool {
  opaque
  Sensor { first, last, hysteresis, tolerance } = sensor
  cycle = @coils.sequence().size
  sensor_error(sensor, @travel) is none
    and 2 * tolerance < cycle
    and @up.on.is_near(first - shift, tolerance)
    and @up.off.is_near(last + hysteresis + 1 - shift, tolerance)
    and @down.on.is_near(last - shift, tolerance)
    and @down.off.is_near(first - hysteresis - 1 - shift, tolerance)
    and if @travel is :end_stops(_) {
      shift == 0
    } else {
      shift % cycle == 0 and -cycle <= 2 * (first - @dials_first) < cycle
    }
}

// Whether a sensor that was measured is no looser than the one given, and switches in the same
// places, as nearly as their two tolerances can say.
pub spec fn bears_out(found: Sensor, given: Sensor) -> Bool {
  leeway = given.tolerance + found.tolerance
  found.tolerance <= given.tolerance
    and (found.first - given.first).abs() <= leeway
    and (found.last - given.last).abs() <= leeway
    and (found.first - found.hysteresis - (given.first - given.hysteresis)).abs() <= leeway
    and (found.last + found.hysteresis - (given.last + given.hysteresis)).abs() <= leeway
}

spec fn Spread.is_near(self, step: Int, tolerance: Int) -> Bool {
  step - tolerance <= @low and @high <= step + tolerance
}
