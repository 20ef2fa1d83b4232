// Sensors that don't switch on exact steps, or that switch late.
import needles { Instrument, Motor, Sensor }
import random
import ./helpers/cockpit { Cockpit, Design, DesignStart, Few, Wander }
import ./helpers/full_size { loose_altimeter, loose_compass, loose_gauge, loose_sensor }

test "a sensor's hysteresis isn't taken for a slip" {
  var cockpit =
    full_size.start(full_size.gauge(Sensor { first: 468, last: 471, hysteresis: 2 }), 300)
  for (knots, step) in [(120.0, 562), (70.0, 260)] {
    cockpit.go_to(knots)
    expect cockpit.position() == step and cockpit.panel.slips_corrected(0) == 0
  }
}

test "a gauge reads exactly, wherever in its tolerance its sensor switches" {
  sensor = loose_sensor(462, 479)
  var cockpit = full_size.start(full_size.gauge(sensor), 300)
  cockpit.rig.needle(0).sensor = each(loose_sensor(464, 477), loose_sensor(460, 481))
  cockpit.panel.show(0, 70.0)
  cockpit.finish_homing()
  bumps = cockpit.rig.needle(0).bumps
  cockpit.settle()
  expect cockpit.position() == 260

  cockpit.wander = Wander { sensor, ticks: 1, rng: random.new(1) }
  for _ in 0..10 {
    for (knots, step) in [(200.0, 930), (0.0, 10)] {
      cockpit.go_to(knots)
      expect cockpit.position() == step
    }
  }

  expect cockpit.panel.slips_corrected(0) == 0 and cockpit.rig.needle(0).bumps == bumps
}

// Slow crossings nearly always meet such a sensor at its widest, and measure no tolerance.
test "a tolerance of 1 covers flicker that measuring didn't show" {
  dial_sensor = Sensor { first: 460, last: 481, hysteresis: 1, tolerance: 1 }
  var cockpit = full_size.start(full_size.gauge(dial_sensor), 300)
  cockpit.wander = Wander { sensor: loose_sensor(462, 479), ticks: 1, rng: random.new(each(1..=3)) }
  for _ in 0..10 {
    for (knots, step) in [(200.0, 930), (0.0, 10)] {
      cockpit.go_to(knots)
      expect cockpit.position() == step and cockpit.panel.slips_corrected(0) == 0
    }
  }
}

test "a pulse that's too short, too long or at odds with the coils is ignored" {
  var cockpit = full_size.start(loose_gauge(), 300)
  cockpit.rig.needle(0).sensor = loose_sensor(464, 481)
  for (on_at, off_at) in [(101, 119), (97, 125), (99, 122)] {
    cockpit.go_to(40.0)
    cockpit.panel.show(0, 70.0)
    while cockpit.position() < on_at { cockpit.run(1) }
    cockpit.rig.needle(0).forced_sensor = true
    while cockpit.position() < off_at { cockpit.run(1) }
    cockpit.rig.needle(0).forced_sensor = none
    cockpit.settle()
    expect cockpit.position() == 260 and cockpit.panel.slips_corrected(0) == 0
  }

  cockpit.rig.needle(0).knock(60)
  cockpit.go_to(120.0)
  expect cockpit.position() == 562 and cockpit.panel.slips_corrected(0) == 1
}

test "a compass homes exactly on a sensor that's out by its tolerance" {
  var cockpit = full_size.start(loose_compass(), 301)
  cockpit.rig.needle(0).sensor = loose_sensor(-2, 15)
  cockpit.go_to(90.0)
  expect cockpit.position().floor_mod(1080) == 270
}

test "a sensor that's out by its tolerance doesn't cost an altimeter the turn that it was told" {
  var cockpit = full_size.start(loose_altimeter(), 5832)
  cockpit.rig.needle(0).sensor = each(loose_sensor(-2, 15), loose_sensor(2, 19))
  cockpit.panel.home_from(0, each(5293, 6371))
  cockpit.go_to(5400.0)
  expect cockpit.position() == 5832
}

type NearSensor = Int where 45 <= it <= 105
type Event = show(NearSensor) | wait(u8) | home
type Events = List<Event> where it.size <= 30

// A cockpit that has yet to tick, with a sensor that wanders as far as its dial allows.
fn wandering(design: Design, start: Int, seed: u8) -> Cockpit {
  sensor = design.sensor()
  var cockpit = Cockpit.new([design.instrument(sensor)], start)
  cockpit.wander = Wander.from_seed(sensor, seed)
  if design.kind == :altimeter { cockpit.panel.home_from(0, start) }
  cockpit
}

test "however its sensor wanders, a needle homes, reads exactly and counts no slip" (
  design: Design,
  start: DesignStart,
  seed: u8,
  events: Events,
  reading: NearSensor,
) {
  var cockpit = wandering(design, start, seed)
  cockpit.finish_homing()
  for event in events {
    match event {
      :show(step) => cockpit.panel.show(0, F64(step))
      :wait(ticks) => cockpit.run(3 * Int(ticks))
      :home => cockpit.panel.home(0)
    }

    if cockpit.panel.position(0) is some(counted) {
      expect design.shows(cockpit.position(), counted)
    }
  }

  cockpit.go_to(F64(reading))
  cockpit.run(200)
  expect design.shows(cockpit.position(), reading) and cockpit.panel.slips_corrected(0) == 0
}

test "however its sensor wanders, a needle that has slipped is right once it has gone across" (
  design: Design,
  seed: u8,
  size: Few,
  is_upward: Bool,
) {
  (from, to) = if is_upward { (24, 124) } else { (124, 24) }
  slip = (size % 5 - 2) * design.coils.cycle
  var cockpit = wandering(design, 0, seed)
  cockpit.go_to(F64(from))
  cockpit.rig.needle(0).knock(slip)

  // A compass would go the other way round, if it were sent there at once.
  cockpit.panel.show(0, 74.0)
  cockpit.run(250)
  cockpit.go_to(F64(to))
  expect design.shows(cockpit.position(), to)
  expect cockpit.panel.slips_corrected(0) == Int(slip != 0)
}

// README.md gives this limit on a sensor's lag.
test "a late sensor is exact if its lag's steps and its wander fit in the tolerance" {
  (max_speed, lag_ticks, wander) = each((650, 30, 0), (330, 30, 1), (330, 30, -1), (1500, 13, 0))
  instrument = Instrument { ..loose_gauge(), motor: Motor { ..full_size.motor, max_speed } }
  var cockpit = full_size.start(instrument, 300)
  cockpit.rig.needle(0).sensor = loose_sensor(462 + wander, 479 + wander)
  cockpit.delay_sensors(lag_ticks)
  for (knots, step) in [(200.0, 930), (0.0, 10), (70.0, 260)] {
    cockpit.go_to(knots)
    expect cockpit.position() == step and cockpit.panel.slips_corrected(0) == 0
  }

  cockpit.rig.needle(0).knock(60)
  cockpit.go_to(120.0)
  expect cockpit.position() == 562 and cockpit.panel.slips_corrected(0) == 1
}
