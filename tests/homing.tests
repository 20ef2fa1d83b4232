// Homing: how each kind of needle finds where it is, and what it does if it can't.
import needles { Coils, Dial, Instrument, Motor, Panel, Sensor }
import ./helpers/cockpit {
  AnyReading, Cockpit, Mishap, small_altimeter, small_compass, small_gauge, small_motor, tick_rate,
}
import ./helpers/full_size { loose_altimeter, loose_gauge, second }

// Finding step 0, and where the needle goes from there.

test "a gauge homes from anywhere, wherever its stop falls in the coil cycle" {
  instrument = small_gauge(Motor { ..small_motor, coils: each(Coils.all) })
  var cockpit = Cockpit.new([instrument], each(0, 97, 200), low_stop: each(-1, 0, 2))
  expect cockpit.panel.status(0) == :homing and cockpit.panel.position(0) is none
  cockpit.settle()
  expect cockpit.position() == 4 and cockpit.panel.position(0) == 4
}

test "a long gauge homes from its far end" {
  dial = Dial.with_stops(20_000, [(0.0, 4), (1.0, 19_996)])
  fast = Motor { coils: :half_step, max_speed: 10_000, max_acceleration: 100_000 }
  var cockpit = Cockpit.new([Instrument { motor: fast, dial }], 20_000, each(-3, 4), 10_000)
  cockpit.settle()
  expect cockpit.position() == 4
}

test "a compass homes on its sensor from anywhere" {
  var cockpit = Cockpit.new([small_compass()], each(-3, -2, -1, 2, 3, 60, 119))
  cockpit.go_to(77.0)
  expect cockpit.position().floor_mod(120) == 77 and cockpit.panel.position(0) == 77
}

test "an altimeter starts on the turn that's nearest to step 0" {
  var cockpit = Cockpit.new([small_altimeter()], each(-49, 0, 31, 50))
  cockpit.go_to(250.0)
  expect cockpit.position() == 250
}

test "with no reading, an altimeter goes to step 0, and any other needle to its lowest mark" {
  backward = Dial.with_stops(200, [(0.0, 190), (1.0, 10)])
  card = Dial.compass(120, [(0.0, 30), (360.0, 150)], Sensor { first: 0, last: 4 })
  dials = [small_altimeter().dial, backward, card]
  var cockpit = Cockpit.new(dials.map(dial => Instrument { motor: small_motor, dial }), 17)
  cockpit.settle()
  expect cockpit.position(0) == 0
  expect cockpit.position(1) == 190 and cockpit.position(2).floor_mod(120) == 30
}

test "homing again in mid-move returns to the latest reading" {
  var cockpit = Cockpit.showing(each(small_gauge(), small_altimeter()), 10.0)
  cockpit.panel.show(0, 190.0)
  cockpit.run(each(0, 333, 500))
  cockpit.panel.home(0)
  cockpit.run(100)
  cockpit.go_to(151.0)
  expect cockpit.position() == 151
}

test "any gauge of a panel can be homed again, wherever its coils are in their cycle" {
  var cockpit = Cockpit.new(List.filled(11, small_gauge()))
  for at in 0..11 { cockpit.panel.show(at, F64(100 + at)) }
  cockpit.settle()
  for at in 0..11 {
    cockpit.rig.needle(at).knock(12)
    cockpit.panel.home(at)
  }

  cockpit.settle()

  // A needle that homed wrongly would be put right by its sensor, which counts that as a slip.
  for at in 0..11 {
    expect cockpit.position(at) == 100 + at and cockpit.panel.slips_corrected(at) == 0
  }
}

test "every kind of needle homes at a quarter of its top speed, whatever readings come" {
  rate = each(1000, 10_000)

  // This gauge has no sensor, since one near a stop would lower its top speed.
  plain_gauge = Instrument {
    motor: small_motor,
    dial: Dial.with_stops(200, [(4.0, 4), (196.0, 196)]),
  }

  (instrument, start) = each((plain_gauge, 200), (small_compass(), 10), (small_altimeter(), 40))
  var cockpit = Cockpit.new([instrument], start, rate: rate)
  while cockpit.panel.status(0) == :homing {
    cockpit.panel.show(0, F64(cockpit.paths[0].size % 100))
    cockpit.run(1)
  }

  expect cockpit.step_gaps().min() == 4s / small_motor.max_speed
}

test "a gauge that's homed while it races toward its stop has slowed down when it gets there" {
  var cockpit = Cockpit.showing(Instrument { ..small_gauge(), smoothing: 0s }, 196.0)
  cockpit.panel.show(0, 4.0)
  cockpit.run(each(0..15) * 50)
  cockpit.panel.home(0)
  while cockpit.position() > 0 { cockpit.run(1) }
  expect cockpit.step_gaps().last_items(4).all(gap => gap >= 8ms)
}

// A needle with a sensor is only homed by passing it. A gauge can't feel its stop, so only that can
// show that it really moved.

test "a gauge that moves freely is homed as it passes its sensor on the way up" {
  var cockpit = full_size.start(full_size.gauge(), each(300, 470, 900))
  cockpit.panel.show(0, 70.0)
  cockpit.finish_homing()
  expect cockpit.paths[0].has(0) and cockpit.position() == 474 and cockpit.panel.position(0) == 474
  cockpit.settle()
  expect cockpit.position() == 260
}

// A gauge that couldn't move for its first 2 seconds, and has just been freed.
fn held_gauge(start: Int, knots: F64) -> Cockpit {
  var cockpit = full_size.start(full_size.gauge(), start)
  cockpit.panel.show(0, knots)
  cockpit.jam(2 * second)
  cockpit
}

test "a gauge that was held above its sensor gives up, and can be homed again" {
  var cockpit = held_gauge(900, 120.0)
  cockpit.finish_homing()
  expect cockpit.panel.status(0) == :index_not_found and cockpit.panel.position(0) is none
  expect cockpit.paths[0].size <= 20 * second

  cockpit.panel.home(0)
  cockpit.finish_homing()
  bumps = cockpit.rig.needle(0).bumps
  cockpit.settle()
  expect cockpit.position() == 562 and cockpit.rig.needle(0).bumps == bumps
}

test "a gauge that was held, but got below its sensor, is put right with no slip counted" {
  var cockpit = held_gauge(600, 40.0)
  cockpit.settle()
  expect cockpit.position() == 50 and cockpit.panel.slips_corrected(0) == 0
}

type SmallGaugeStep = Int where 0 <= it <= 200
type SensorFirst = Int where 8 <= it <= 181
type SensorWidth = Int where 2 <= it <= 12
type HeldTicks = Int where 0 <= it <= 3500
type SmallGaugeReading = Int where 4 <= it <= 196

test "however long a gauge was held, it only says that it's homed if it reads right" (
  coils: Coils,
  first: SensorFirst,
  width: SensorWidth,
  start: SmallGaugeStep,
  held_for: HeldTicks,
  reading: SmallGaugeReading,
) {
  dial = Dial.with_stops(200, [(4.0, 4), (196.0, 196)], Sensor { first, last: first + width - 1 })
  var cockpit = Cockpit.new([Instrument { motor: Motor { ..small_motor, coils }, dial }], start)
  cockpit.panel.show(0, F64(reading))
  cockpit.jam(held_for)
  cockpit.finish_homing()
  if cockpit.panel.status(0) == :index_not_found {
    expect held_for > 0
    cockpit.panel.home(0)
    cockpit.finish_homing()
  }

  expect cockpit.panel.position(0) == cockpit.position()
  bumps = cockpit.rig.needle(0).bumps
  cockpit.settle()
  expect cockpit.position() == reading and cockpit.panel.slips_corrected(0) == 0
  expect cockpit.rig.needle(0).bumps == bumps and cockpit.rig.needle(0).rushed_steps == 0
}

test "a gauge that jams on its way up is homed exactly or not at all, unless it mimics a pass" {
  coils = each(Coils.all)
  sensor = Sensor { first: 20, last: each(21..=28) }
  dial = Dial.with_stops(60, [(4.0, 4), (56.0, 56)], sensor)
  var rising = Cockpit.new([Instrument { motor: Motor { ..small_motor, coils }, dial }])

  // A needle that's caught on its sensor for just the sensor's width may then be nearer to the coil
  // cycle behind it. It springs back off the sensor, which gives the very pulse that a pass does.
  can_spring_back = 2 * (sensor.width() % coils.cycle) > coils.cycle
  for jammed_at in sensor.first - 6..=sensor.last {
    while rising.position() < jammed_at { rising.run(1) }
    for ticks in 0..=200 by 4 {
      var cockpit = copy rising
      cockpit.jam(ticks)
      cockpit.finish_homing()
      sensed_at = cockpit.paths[0][cockpit.paths[0].size - 2]  // Before the last tick's step.
      if can_spring_back and sensed_at < sensor.first <= jammed_at { continue }
      if cockpit.panel.position(0) is some(counted) { expect counted == cockpit.position() }
    }
  }
}

test "a sensor that came on before a gauge was homed says nothing when it goes off" {
  var cockpit = Cockpit.showing(small_gauge(), 20.0)
  cockpit.rig.needle(0).forced_sensor = true
  cockpit.run(2)
  cockpit.panel.home(0)
  cockpit.panel.show(0, 25.0)
  while cockpit.position() > 0 { cockpit.run(1) }
  while cockpit.position() < 25 { cockpit.run(1) }
  cockpit.rig.needle(0).forced_sensor = none
  cockpit.settle()
  expect cockpit.position() == 25 and cockpit.panel.slips_corrected(0) == 0
}

test "a pulse that began before an altimeter was told its step doesn't home it" {
  var cockpit = Cockpit.showing(small_altimeter(), 250.0)
  cockpit.rig.needle(0).forced_sensor = true
  cockpit.run(2)
  cockpit.go_to(each(250.0, 254.0))
  cockpit.panel.home_from(0, each(246, 250, 254))
  cockpit.rig.needle(0).forced_sensor = none
  cockpit.go_to(260.0)
  expect cockpit.position() == 260
}

// A needle that finds no pass gives up, and waits for its caller, whatever its sensor does.

test "a dead sensor is reported, and homing can be tried again" {
  var cockpit = Cockpit.new([small_altimeter()])
  cockpit.rig.needle(0).forced_sensor = each(false, true)
  cockpit.panel.show(0, 420.0)
  cockpit.run(5000)
  expect cockpit.panel.status(0) == :index_not_found and cockpit.position() == 0
  expect cockpit.panel.position(0) is none and not cockpit.panel.is_settled(0)

  cockpit.rig.needle(0).forced_sensor = none
  cockpit.panel.home(0)
  cockpit.settle()
  expect cockpit.position() == 420
}

test "a sensor that's wired the wrong way up is reported" {
  var cockpit = Cockpit.new([each(small_compass(), small_altimeter())])
  for _ in 0..5000 {
    cockpit.panel.tick([cockpit.rig.sensors[0] ^ 1])
    cockpit.rig.latch(cockpit.panel.words)
  }

  expect cockpit.panel.status(0) == :index_not_found
}

test "a compass's failed searches go two turns each" {
  var cockpit = Cockpit.new([small_compass()])
  cockpit.rig.needle(0).forced_sensor = false
  for expected in [240, 0, 240, 0] {
    cockpit.run(2500)
    expect cockpit.panel.status(0) == :index_not_found and cockpit.position() == expected
    cockpit.panel.home(0)
  }
}

test "a gauge whose sensor is dead stops 4 steps short of its high stop" {
  var cockpit = full_size.start(full_size.gauge(), 300)
  cockpit.rig.needle(0).forced_sensor = each(false, true)
  cockpit.panel.show(0, 70.0)
  cockpit.run(20 * second)
  expect cockpit.panel.status(0) == :index_not_found
  expect cockpit.position() == 941 and cockpit.paths[0].max() == 941
}

test "one tick's dropout in its only pass makes a gauge give up, and it can be homed again" {
  var cockpit = full_size.start(loose_gauge(), 300)
  cockpit.panel.show(0, 70.0)
  while cockpit.position() != 470 { cockpit.run(1) }
  cockpit.rig.needle(0).forced_sensor = false
  cockpit.run(1)
  cockpit.rig.needle(0).forced_sensor = none
  cockpit.finish_homing()
  expect cockpit.panel.status(0) == :index_not_found and cockpit.position() == 941

  cockpit.panel.home(0)
  cockpit.settle()
  expect cockpit.position() == 260
}

// A needle whose sensor was off for some steps of its search, and then stuck on.
fn failed_search(instrument: Instrument, steps_off: Int) -> Cockpit {
  var cockpit = full_size.start(instrument, 300), steps = 0
  cockpit.panel.show(0, 90.0)
  cockpit.rig.needle(0).forced_sensor = false
  cockpit.run(1)
  while steps < steps_off {
    expect cockpit.panel.status(0) == :homing
    word = cockpit.panel.words[0]
    cockpit.run(1)
    if cockpit.panel.words[0] != word { steps += 1 }
  }

  cockpit.rig.needle(0).forced_sensor = true
  cockpit.finish_homing()
  cockpit
}

// A gauge makes 960 steps down and 941 up, and an altimeter two turns out and two back.
test "a pulse that ends after a needle has given up doesn't start it again" {
  (instrument, search_steps, width, rests_on) = each(
    (full_size.compass(), 2160, 9, 2460),
    (full_size.gauge(), 1901, 6, 941),
    (full_size.altimeter(), 4320, 9, 300),
  )

  var cockpit = failed_search(instrument, search_steps - width)
  expect cockpit.position() == rests_on and cockpit.panel.status(0) == :index_not_found

  cockpit.rig.needle(0).forced_sensor = false
  cockpit.run(5 * second)
  expect cockpit.position() == rests_on and cockpit.panel.status(0) == :index_not_found
}

test "homing again forgets a pulse that's under way" {
  var cockpit = failed_search(full_size.compass(), 2151)
  expect cockpit.position() == 2460 and cockpit.panel.status(0) == :index_not_found

  cockpit.rig.needle(0).forced_sensor = none
  cockpit.panel.home(0)
  cockpit.settle()
  expect cockpit.position().floor_mod(1080) == 270
}

type Pulses = List<(AnyReading, u8)> where it.size <= 20

test "no reading or sensor input moves a needle that has given up" (pulses: Pulses) {
  var cockpit = Cockpit.new([small_gauge(), small_compass(), small_altimeter()])
  for at in 0..3 { cockpit.rig.needle(at).forced_sensor = false }
  cockpit.run(5000)
  words = copy cockpit.panel.words
  for pulse, (reading, ticks) in pulses {
    for at in 0..3 {
      cockpit.panel.show(at, F64(reading))
      cockpit.rig.needle(at).forced_sensor = pulse % 2 == 0
    }

    for _ in 0..ticks {
      cockpit.run(1)
      expect cockpit.panel.words == words
    }
  }

  for at in 0..3 { expect cockpit.panel.status(at) == :index_not_found }
}

// No sensor can count an altimeter's turns, so homing has to keep them, or be told them.

test "an altimeter's failed searches each go two turns, and come back" {
  var cockpit = Cockpit.new([small_altimeter()])
  cockpit.rig.needle(0).forced_sensor = false
  for searches in 1..=4 {
    cockpit.run(5000)
    expect cockpit.panel.status(0) == :index_not_found and cockpit.position() == 0
    expect cockpit.paths[0].max() == 200 and cockpit.steps_made() == 400 * searches
    cockpit.panel.home(0)
  }
}

test "searches that keep being restarted don't wind an altimeter up" {
  var cockpit = Cockpit.new([small_altimeter()])
  cockpit.rig.needle(0).forced_sensor = false
  for _ in 0..10 {
    cockpit.run(1000)
    cockpit.panel.home(0)
  }

  expect cockpit.paths[0].all(step => step.abs() <= 200)
}

test "an altimeter keeps its turn if its panel is restarted before any reading" {
  var cockpit = Cockpit.new([small_altimeter()])
  for _ in 0..3 {
    cockpit.settle()
    cockpit.panel = Panel.new(tick_rate, [small_altimeter()])
  }

  cockpit.go_to(250.0)
  expect cockpit.position() == 250
}

test "an altimeter that was stuck for a whole search is on the right turn once it's homed" {
  var cockpit = Cockpit.new([small_altimeter()])
  cockpit.rig.needle(0).is_jammed = true
  cockpit.run(5000)
  expect cockpit.panel.status(0) == :index_not_found

  cockpit.rig.needle(0).is_jammed = false
  cockpit.panel.home(0)
  cockpit.go_to(420.0)
  expect cockpit.position() == 420
}

type Fault = stuck_needle | sensor_off | sensor_on
type LowAltitude = Int where -100 <= it <= 1000

// A search that a fault spoils. Someone may lose patience, and start it again after some tens of
// ms.
data Search { fault: Fault, restarts: [u8?; 2] }

test "no failed search costs an altimeter a turn, whatever made it fail" (
  shown_first: LowAltitude?,
  searches: [Search?; 3],
) {
  var cockpit = Cockpit.new([small_altimeter()])
  if shown_first is some(reading) { cockpit.go_to(F64(reading)) }
  for search in searches.filter_map(search => search) {
    match search.fault {
      :stuck_needle => cockpit.rig.needle(0).is_jammed = true
      :sensor_off => cockpit.rig.needle(0).forced_sensor = false
      :sensor_on => cockpit.rig.needle(0).forced_sensor = true
    }

    cockpit.panel.home(0)
    for wait in search.restarts.filter_map(wait => wait) {
      cockpit.run(10 * Int(wait))
      cockpit.panel.home(0)
    }

    // At most it has 2 turns to go and 6 to come back, at 125 steps a second.
    cockpit.run(7000)
    expect cockpit.panel.status(0) == :index_not_found
    cockpit.rig.needle(0).is_jammed = false
    cockpit.rig.needle(0).forced_sensor = none
    cockpit.run(2)
  }

  cockpit.panel.home(0)
  cockpit.go_to(420.0)
  expect cockpit.position() == 420
}

test "an altimeter that's told its step before the first tick ends on the turn that it was told" {
  (told, rests_on) = each((5832, 5832), (5293, 5832), (6371, 5832), (6912, 4752))
  var cockpit = full_size.start(full_size.altimeter(), 5832)
  cockpit.panel.home_from(0, told)
  cockpit.go_to(5400.0)
  expect cockpit.position() == rests_on and cockpit.panel.slips_corrected(0) == 0
}

test "an altimeter that lost a turn in a jam is put right by being told its step" {
  var cockpit = Cockpit.showing(full_size.altimeter(), 0.0, second)
  cockpit.panel.show(0, 5400.0)
  cockpit.run(second)
  cockpit.jam(second / 2)
  cockpit.settle()
  expect cockpit.position() == 4752 and cockpit.panel.slips_corrected(0) == 1

  cockpit.panel.home_from(0, 4750)
  expect cockpit.panel.status(0) == :homing
  cockpit.settle()
  expect cockpit.position() == 5832 and cockpit.panel.slips_corrected(0) == 1
}

test "an altimeter whose search fails goes back to the step that it was told, and keeps that turn" {
  var cockpit = full_size.start(full_size.altimeter(), 5832)
  cockpit.rig.needle(0).forced_sensor = false
  cockpit.panel.home_from(0, 5832)
  cockpit.panel.show(0, 1000.0)
  cockpit.finish_homing()
  expect cockpit.position() == 5832 and cockpit.panel.status(0) == :index_not_found

  cockpit.rig.needle(0).forced_sensor = none
  cockpit.panel.home(0)
  cockpit.settle()
  expect cockpit.position() == 1080
}

// A new panel starts its coils at the top of their cycle, which tugs the needle by a few steps.
test "an altimeter restarts from a saved position, on its sensor or off it" {
  var cockpit = Cockpit.showing(small_altimeter(), F64(each(724..740)))
  saved = cockpit.panel.position(0) else panic("it's homed")
  cockpit.panel = Panel.new(tick_rate, [small_altimeter()])
  cockpit.panel.home_from(0, saved)
  cockpit.go_to(800.0)
  expect cockpit.position() == 800 and cockpit.panel.slips_corrected(0) == 0
}

type Altitude = Int where -100 <= it <= 5000
type UnderHalfATurn = Int where -50 < it < 50
type History = List<(Mishap, u8)> where it.size <= 12

test "whatever it has been through, an altimeter that's told about where it is ends exactly right" (
  start: Altitude,
  history: History,
  error: UnderHalfATurn,
  reading: Altitude,
) {
  var cockpit = Cockpit.new([small_altimeter()], start)
  for (mishap, wait) in history {
    cockpit.suffer(0, mishap)
    cockpit.run(17 * Int(wait))
  }

  if not history.is_empty() { cockpit.clear_faults() }
  slips = cockpit.panel.slips_corrected(0)
  trim = cockpit.panel.trim(0)
  cockpit.panel.show(0, F64(reading))
  cockpit.panel.home_from(0, cockpit.position() + error)
  cockpit.settle()
  expect cockpit.position() == reading + trim and cockpit.panel.slips_corrected(0) == slips
  expect cockpit.rig.needle(0).rushed_steps == 0
}

test "an altimeter that's powered late can end a turn out, even if it was told its step" {
  (held_for, rests_on) = each((second, 5832), (2 * second, 6912))
  var cockpit = full_size.start(loose_altimeter(), 5832)
  cockpit.panel.home_from(0, 5832)
  cockpit.panel.show(0, 5400.0)
  cockpit.jam(held_for)
  cockpit.settle()
  expect cockpit.position() == rests_on
  expect cockpit.panel.position(0) == 5832 and cockpit.panel.slips_corrected(0) == 0
}

test "an altimeter that's switched off while it homes has no position, and its old one is stale" {
  instrument = loose_altimeter()
  var cockpit = full_size.start(instrument, 900)
  cockpit.panel.home_from(0, 900)
  cockpit.run(2 * second)
  expect cockpit.panel.position(0) is none and cockpit.position() == 197

  (told, rests_on) = each((900, 4752), (200, 5832))
  cockpit.panel = Panel.new(second, [instrument])
  cockpit.panel.home_from(0, told)
  cockpit.go_to(5400.0)
  expect cockpit.position() == rests_on
}
