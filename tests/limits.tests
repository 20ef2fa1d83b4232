// A needle keeps to its motor's limits and clears its stops, and is no slower than that needs.
import needles { Coils, Dial, Instrument, Motor, Sensor, TrimTooLarge }
import ./helpers/cockpit {
  Acceleration, AnyReading, Cockpit, Kind, Speed, small_altimeter, small_compass, small_gauge,
  small_motor,
}
import ./helpers/full_size { loose_altimeter, quick_motor, second }

type Event = show(AnyReading) | trim(i8) | wait(u8) | home
type Events = List<Event> where it.size <= 30

test "whatever a needle is told, it keeps its limits, clears its stops and lands exactly" (
  kind: Kind,
  coils: Coils,
  max_speed: Speed,
  max_acceleration: Acceleration,
  events: Events,
) {
  motor = Motor { coils, max_speed, max_acceleration }
  size = match kind {
    :gauge => 200
    :compass => 120
    :altimeter => 100
  }

  var cockpit = Cockpit.showing(kind.instrument(motor), 100.0), latest = 100, trim = 0
  for event in events + [:wait(0)] {
    bumps = cockpit.rig.needle(0).bumps
    was_homed = cockpit.panel.status(0) == :homed
    match event {
      :show(reading) => {
        cockpit.panel.show(0, F64(reading))
        latest = reading
      }
      :trim(steps) if 2 * Int(steps).abs() > size => {
        expect cockpit.panel.set_trim(0, steps) fails TrimTooLarge { .. }
      }
      :trim(steps) => {
        cockpit.panel.set_trim(0, steps)
        trim = steps
        expect (cockpit.panel.status(0) == :homed) == was_homed
      }
      :wait(ticks) => cockpit.run(3 * Int(ticks))
      :home => cockpit.panel.home(0)
    }

    if was_homed { expect cockpit.rig.needle(0).bumps == bumps }
    if cockpit.panel.position(0) is some(counted) and kind != :compass {
      expect counted == cockpit.position()
    }
  }

  cockpit.settle()
  cockpit.run(50)
  match kind {
    :gauge => expect cockpit.position() == (latest.clamp(4, 196) + trim).clamp(4, 196)
    :compass => expect (cockpit.position() - latest - trim) % 120 == 0
    :altimeter => expect cockpit.position() == max(latest, -100) + trim
  }

  expect cockpit.panel.trim(0) == trim and cockpit.panel.slips_corrected(0) == 0
  expect cockpit.rig.needle(0).rushed_steps == 0

  // A needle that stalls on its stop while homing is jolted by the stop, and not by the driver.
  if kind != :gauge or not events.has(:home) { expect cockpit.keeps_to_acceleration(motor) }
}

test "no sensor input, however wild, breaks the speed limit" (pulses: List<(u8, i8)>) {
  var cockpit = Cockpit.showing(each(small_gauge(), small_compass(), small_altimeter()), 100.0)
  for at, (ticks, reading) in pulses {
    cockpit.rig.needle(0).forced_sensor = at % 2 == 0
    cockpit.panel.show(0, F64(reading))
    cockpit.run(ticks)
  }

  expect cockpit.rig.needle(0).rushed_steps == 0
}

test "an altimeter that's told its step at top speed keeps to its motor's limits" {
  var cockpit = Cockpit.showing(full_size.altimeter(), 0.0, second)
  cockpit.panel.show(0, 5400.0)
  cockpit.run(2 * second)
  cockpit.panel.home_from(0, cockpit.panel.position(0) else panic("it's homed"))
  cockpit.settle()
  expect cockpit.position() == 5832 and cockpit.panel.slips_corrected(0) == 0
  expect cockpit.rig.needle(0).rushed_steps == 0 and cockpit.keeps_to_acceleration(full_size.motor)
}

test "a gauge that's thrown from end to end stays off its stops" {
  var cockpit =
    Cockpit.new([small_gauge(Motor { ..small_motor, coils: :half_step })], 50, each(-3, 4))
  cockpit.settle()
  bumps = cockpit.rig.needle(0).bumps
  for swing in 1..12 {
    cockpit.panel.show(0, if swing % 2 == 0 { -1e9 } else { 1e9 })
    cockpit.run(swing * 90)
  }

  cockpit.settle()
  expect cockpit.rig.needle(0).bumps == bumps and cockpit.position() == 196
}

test "a needle that finds a slip at full speed, near a stop, still brakes in time" {
  (sensor, from, slip, to) = each(
    (Sensor { first: 20, last: 23 }, 590, -240, 4),
    (Sensor { first: 8, last: 9 }, 590, -240, 4),
    (Sensor { first: 577, last: 580 }, 10, 240, 596),
    (Sensor { first: 41, last: 60, hysteresis: 30, tolerance: 3 }, 590, -240, 4),
    (Sensor { first: 540, last: 559, hysteresis: 30, tolerance: 3 }, 10, 240, 596),
  )

  dial = Dial.with_stops(600, [(4.0, 4), (596.0, 596)], sensor)
  instrument = Instrument { motor: Motor { ..small_motor, coils: :half_step }, dial }
  var cockpit = Cockpit.new([instrument], 0, low_stop: each(-3, 4))
  cockpit.run(30_000)  // The last of these gauges is so slow that it takes over a minute to home.
  cockpit.go_to(F64(from))
  bumps = cockpit.rig.needle(0).bumps
  cockpit.rig.needle(0).knock(slip)
  cockpit.go_to(F64(to))
  expect cockpit.position() == to and cockpit.panel.slips_corrected(0) == 1
  expect cockpit.rig.needle(0).bumps == bumps and cockpit.rig.needle(0).rushed_steps == 0
}

// A driver that barely moved its needles would keep to every limit.
test "without smoothing, a long move takes just as long as its motor's limits make it" {
  (rate, max_speed, max_acceleration) =
    each((1000, 250, 500), (10_000, 2500, 5000), (40_000, 4000, 8000))
  fitted = Motor { coils: :half_step, max_speed, max_acceleration }
  var cockpit = Cockpit.showing(Instrument { ..small_altimeter(fitted), smoothing: 0s }, 0.0, rate)
  cockpit.panel.show(0, F64(max_speed))
  while not cockpit.panel.is_settled(0) { cockpit.run(1) }

  // Each of these takes half a second to speed up, half a second to cruise and as long to brake.
  expect (cockpit.paths[0].size - 3 * rate / 2).abs() <= 2
  expect cockpit.position() == max_speed and cockpit.rig.needle(0).rushed_steps == 0
}

test "a sensor near a stop slows a needle no more than braking needs" {
  sensor = each(Sensor { first: 36, last: 39 }, Sensor { first: 961, last: 964 })
  dial = Dial.with_stops(1000, [(4.0, 4), (996.0, 996)], sensor)
  var cockpit = Cockpit.showing(Instrument { motor: small_motor, dial, smoothing: 0s }, 4.0)
  cockpit.go_to(996.0)

  // It has 30 steps to brake in, which is enough at 300 steps a second.
  expect 299 <= cockpit.paths[0][2000] - cockpit.paths[0][1000] <= 301
}

test "without smoothing, a quick motor or a slow timer still makes a long move at full speed" {
  (fitted, rate, ticks) = each((quick_motor, second, 2415), (full_size.motor, 1000, 1335))
  instrument = Instrument { ..loose_altimeter(), motor: fitted, smoothing: 0s }
  var cockpit = Cockpit.showing(instrument, 0.0, rate, start: 300)
  cockpit.panel.show(0, 1000.0)
  cockpit.run(ticks)
  expect cockpit.position() == 1080
  cockpit.settle()
  expect cockpit.paths[0].max() == 1080 and cockpit.position() == 1080
}
