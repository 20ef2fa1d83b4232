// Instruments of a real size, with README.md's motor and tick rate.
import needles { Dial, Instrument, Motor, Sensor, Step }
import ./cockpit { Cockpit }

pub const second = 10_000  // In ticks.
pub const motor = Motor { coils: :six_state, max_speed: 1500, max_acceleration: 6000 }
pub const quick_motor = Motor { ..motor, max_speed: 5000, max_acceleration: 200_000 }

// A sensor with a typical hysteresis and tolerance.
pub fn loose_sensor(first: Step, last: Step) -> Sensor {
  Sensor { first, last, hysteresis: 5, tolerance: 2 }
}

pub fn gauge(sensor: Sensor? = Sensor { first: 468, last: 473 }) -> Instrument {
  dial = Dial.with_stops(945, [(0.0, 10), (40.0, 50), (100.0, 470), (200.0, 930)], sensor)
  Instrument { motor, dial }
}

pub fn compass(sensor: Sensor = Sensor { first: 0, last: 8 }) -> Instrument {
  dial = Dial.compass(1080, [(0.0, 0), (360.0, 1080)], sensor)
  Instrument { motor, dial }
}

pub fn altimeter(sensor: Sensor = Sensor { first: 0, last: 8 }) -> Instrument {
  dial = Dial.multi_turn(1080, [(-1000.0, -1080), (20_000.0, 21_600)], sensor)
  Instrument { motor, dial }
}

// The same three, with sensors that are as loose as real ones.
pub fn loose_gauge() -> Instrument { gauge(loose_sensor(462, 479)) }
pub fn loose_compass() -> Instrument { compass(loose_sensor(0, 17)) }
pub fn loose_altimeter() -> Instrument { altimeter(loose_sensor(0, 17)) }

// A cockpit that has yet to tick, with one needle that's really at a step.
pub fn start(instrument: Instrument, step: Int) -> Cockpit {
  Cockpit.new([instrument], step, rate: second)
}
