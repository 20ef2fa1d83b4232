// A gauge can't feel its stop, so only its sensor can show that it really moved.
import needles { Coils, Dial, Instrument, Motor, Sensor }
import ./cockpit { Cockpit, small_motor }
import ./full_size { loose_gauge, second }

// A gauge that couldn't move for its first 2 seconds, and has just been freed.
fn held_gauge(start: Int, knots: F64) -> Cockpit {
  var cockpit = full_size.start(full_size.gauge(), start)
  cockpit.panel.show(0, knots)
  cockpit.jam(2 * second)
  cockpit
}

test "a gauge that was held above its sensor gives up, and can be homed again" {
  var cockpit = held_gauge(900, 120.0)
  cockpit.finish_homing()
  expect cockpit.panel.status(0) == :index_not_found and cockpit.panel.position(0) is none
  expect cockpit.paths[0].size <= 20 * second

  cockpit.panel.home(0)
  cockpit.finish_homing()
  bumps = cockpit.rig.needle(0).bumps
  cockpit.settle()
  expect cockpit.position() == 562 and cockpit.rig.needle(0).bumps == bumps
}

test "a gauge that was held, but got below its sensor, is put right with no slip counted" {
  var cockpit = held_gauge(600, 40.0)
  cockpit.settle()
  expect cockpit.position() == 50 and cockpit.panel.slips_corrected(0) == 0
}

test "a gauge that moves freely is homed as it passes its sensor on the way up" {
  var cockpit = full_size.start(full_size.gauge(), each(300, 470, 900))
  cockpit.panel.show(0, 70.0)
  cockpit.finish_homing()
  expect cockpit.paths[0].has(0) and cockpit.position() == 474 and cockpit.panel.position(0) == 474
  cockpit.settle()
  expect cockpit.position() == 260
}

test "a gauge whose sensor is dead stops 4 steps short of its high stop" {
  var cockpit = full_size.start(full_size.gauge(), 300)
  cockpit.rig.needle(0).forced_sensor = each(false, true)
  cockpit.panel.show(0, 70.0)
  cockpit.run(20 * second)
  expect cockpit.panel.status(0) == :index_not_found
  expect cockpit.position() == 941 and cockpit.paths[0].max() == 941
}

// The checksum was recorded from a driver in which no gauge looked for a sensor.
test "a gauge with no sensor goes from its stop straight to its reading" {
  var cockpit = full_size.start(full_size.gauge(none), 300), checksum: u32 = 0
  cockpit.panel.show(0, 70.0)
  for _ in 0..5 * second {
    cockpit.run(1)
    checksum = checksum *% 1_000_003 +% cockpit.panel.words[0]
  }

  expect cockpit.panel.is_settled(0) and cockpit.position() == 260
  expect checksum == 2_348_945_147
}

type SmallGaugeStep = Int where 0 <= it <= 200
type SensorFirst = Int where 8 <= it <= 181
type SensorWidth = Int where 2 <= it <= 12
type HeldTicks = Int where 0 <= it <= 3500
type SmallGaugeReading = Int where 4 <= it <= 196

test "however long a gauge was held, it only says that it's homed if it reads right" (
  coils: Coils,
  first: SensorFirst,
  width: SensorWidth,
  start: SmallGaugeStep,
  held_for: HeldTicks,
  reading: SmallGaugeReading,
) {
  dial = Dial.with_stops(200, [(4.0, 4), (196.0, 196)], Sensor { first, last: first + width - 1 })
  var cockpit = Cockpit.new([Instrument { motor: Motor { ..small_motor, coils }, dial }], start)
  cockpit.panel.show(0, F64(reading))
  cockpit.jam(held_for)
  cockpit.finish_homing()
  if cockpit.panel.status(0) == :index_not_found {
    expect held_for > 0
    cockpit.panel.home(0)
    cockpit.finish_homing()
  }

  expect cockpit.panel.position(0) == cockpit.position()
  bumps = cockpit.rig.needle(0).bumps
  cockpit.settle()
  expect cockpit.position() == reading and cockpit.panel.slips_corrected(0) == 0
  expect cockpit.rig.needle(0).bumps == bumps and cockpit.rig.needle(0).rushed_steps == 0
}

test "a gauge that jams on its way up is homed exactly or not at all, unless it mimics a pass" {
  coils = each(Coils.all)
  sensor = Sensor { first: 20, last: each(21..=28) }
  dial = Dial.with_stops(60, [(4.0, 4), (56.0, 56)], sensor)
  var rising = Cockpit.new([Instrument { motor: Motor { ..small_motor, coils }, dial }])

  // A needle that's caught on its sensor for just the sensor's width may then be nearer to the coil
  // cycle behind it. It springs back off the sensor, which gives the very pulse that a pass does.
  can_spring_back = 2 * (sensor.width() % coils.cycle) > coils.cycle
  for jammed_at in sensor.first - 6..=sensor.last {
    while rising.position() < jammed_at { rising.run(1) }
    for ticks in 0..=200 by 4 {
      var cockpit = copy rising
      cockpit.jam(ticks)
      cockpit.finish_homing()
      sensed_at = cockpit.paths[0][cockpit.paths[0].size - 2]  // Before the last tick's step.
      if can_spring_back and sensed_at < sensor.first <= jammed_at { continue }
      if cockpit.panel.position(0) is some(counted) { expect counted == cockpit.position() }
    }
  }
}

test "one tick's dropout in its only pass makes a gauge give up, and it can be homed again" {
  var cockpit = full_size.start(loose_gauge(), 300)
  cockpit.panel.show(0, 70.0)
  while cockpit.position() != 470 { cockpit.run(1) }
  cockpit.rig.needle(0).forced_sensor = false
  cockpit.run(1)
  cockpit.rig.needle(0).forced_sensor = none
  cockpit.finish_homing()
  expect cockpit.panel.status(0) == :index_not_found and cockpit.position() == 941

  cockpit.panel.home(0)
  cockpit.settle()
  expect cockpit.position() == 260
}
