import needles { Coils, Dial, Instrument, Motor, Panel, Sensor }
import ./cockpit { Cockpit, small_altimeter, small_compass, small_gauge, small_motor, tick_rate }

test "a gauge homes from anywhere, wherever its stop falls in the coil cycle" {
  instrument = small_gauge(Motor { ..small_motor, coils: each(Coils.all) })
  var cockpit = Cockpit.new([instrument], each(0, 97, 200), low_stop: each(-1, 0, 2))
  expect cockpit.panel.status(0) == :homing and cockpit.panel.position(0) is none
  cockpit.settle()
  expect cockpit.position() == 4 and cockpit.panel.position(0) == 4
}

test "a compass homes on its sensor from anywhere" {
  var cockpit = Cockpit.new([small_compass()], each(-3, -2, -1, 2, 3, 60, 119))
  cockpit.go_to(77.0)
  expect cockpit.position().floor_mod(120) == 77 and cockpit.panel.position(0) == 77
}

test "an altimeter starts on the turn that's nearest to step 0" {
  var cockpit = Cockpit.new([small_altimeter()], each(-49, 0, 31, 50))
  cockpit.go_to(250.0)
  expect cockpit.position() == 250
}

test "homing again in mid-move returns to the latest reading" {
  var cockpit = Cockpit.showing(each(small_gauge(), small_altimeter()), 10.0)
  cockpit.panel.show(0, 190.0)
  cockpit.run(each(0, 333, 500))
  cockpit.panel.home(0)
  cockpit.run(100)
  cockpit.go_to(151.0)
  expect cockpit.position() == 151
}

test "a dead sensor is reported, and homing can be tried again" {
  var cockpit = Cockpit.new([small_altimeter()])
  cockpit.rig.needle(0).forced_sensor = each(false, true)
  cockpit.panel.show(0, 420.0)
  cockpit.run(5000)
  expect cockpit.panel.status(0) == :index_not_found and cockpit.position() == 0
  expect cockpit.panel.position(0) is none and not cockpit.panel.is_settled(0)

  cockpit.rig.needle(0).forced_sensor = none
  cockpit.panel.home(0)
  cockpit.settle()
  expect cockpit.position() == 420
}

test "every kind of needle homes at a quarter of its top speed, whatever readings come" {
  rate = each(1000, 10_000)

  // This gauge has no sensor, since one near a stop would lower its top speed.
  plain_gauge = Instrument {
    motor: small_motor,
    dial: Dial.with_stops(200, [(4.0, 4), (196.0, 196)]),
  }

  (instrument, start) = each((plain_gauge, 200), (small_compass(), 10), (small_altimeter(), 40))
  var cockpit = Cockpit.new([instrument], start, rate: rate)
  while cockpit.panel.status(0) == :homing {
    cockpit.panel.show(0, F64(cockpit.paths[0].size % 100))
    cockpit.run(1)
  }

  expect cockpit.step_gaps().min() == 4s / small_motor.max_speed
}

test "a gauge that's homed while it races toward its stop has slowed down when it gets there" {
  var cockpit = Cockpit.showing(Instrument { ..small_gauge(), smoothing: 0s }, 196.0)
  cockpit.panel.show(0, 4.0)
  cockpit.run(each(0..15) * 50)
  cockpit.panel.home(0)
  while cockpit.position() > 0 { cockpit.run(1) }
  expect cockpit.step_gaps().last_items(4).all(gap => gap >= 8ms)
}

test "any gauge of a panel can be homed again, wherever its coils are in their cycle" {
  var cockpit = Cockpit.new(List.filled(11, small_gauge()))
  for at in 0..11 { cockpit.panel.show(at, F64(100 + at)) }
  cockpit.settle()
  for at in 0..11 {
    cockpit.rig.needle(at).knock(12)
    cockpit.panel.home(at)
  }

  cockpit.settle()

  // A needle that homed wrongly would be put right by its sensor, which counts that as a slip.
  for at in 0..11 {
    expect cockpit.position(at) == 100 + at and cockpit.panel.slips_corrected(at) == 0
  }
}

test "a long gauge homes from its far end" {
  dial = Dial.with_stops(20_000, [(0.0, 4), (1.0, 19_996)])
  fast = Motor { coils: :half_step, max_speed: 10_000, max_acceleration: 100_000 }
  var cockpit = Cockpit.new([Instrument { motor: fast, dial }], 20_000, each(-3, 4), 10_000)
  cockpit.settle()
  expect cockpit.position() == 4
}

test "with no reading, an altimeter goes to step 0, and any other needle to its lowest mark" {
  backward = Dial.with_stops(200, [(0.0, 190), (1.0, 10)])
  card = Dial.compass(120, [(0.0, 30), (360.0, 150)], Sensor { first: 0, last: 4 })
  dials = [small_altimeter().dial, backward, card]
  var cockpit = Cockpit.new(dials.map(dial => Instrument { motor: small_motor, dial }), 17)
  cockpit.settle()
  expect cockpit.position(0) == 0
  expect cockpit.position(1) == 190 and cockpit.position(2).floor_mod(120) == 30
}

test "a sensor that came on before a gauge was homed says nothing when it goes off" {
  var cockpit = Cockpit.showing(small_gauge(), 20.0)
  cockpit.rig.needle(0).forced_sensor = true
  cockpit.run(2)
  cockpit.panel.home(0)
  cockpit.panel.show(0, 25.0)
  while cockpit.position() > 0 { cockpit.run(1) }
  while cockpit.position() < 25 { cockpit.run(1) }
  cockpit.rig.needle(0).forced_sensor = none
  cockpit.settle()
  expect cockpit.position() == 25 and cockpit.panel.slips_corrected(0) == 0
}

test "an altimeter's failed searches each go two turns, and come back" {
  var cockpit = Cockpit.new([small_altimeter()])
  cockpit.rig.needle(0).forced_sensor = false
  for searches in 1..=4 {
    cockpit.run(5000)
    expect cockpit.panel.status(0) == :index_not_found and cockpit.position() == 0
    expect cockpit.paths[0].max() == 200 and cockpit.steps_made() == 400 * searches
    cockpit.panel.home(0)
  }
}

test "searches that keep being restarted don't wind an altimeter up" {
  var cockpit = Cockpit.new([small_altimeter()])
  cockpit.rig.needle(0).forced_sensor = false
  for _ in 0..10 {
    cockpit.run(1000)
    cockpit.panel.home(0)
  }

  expect cockpit.paths[0].all(step => step.abs() <= 200)
}

test "a compass's failed searches go two turns each" {
  var cockpit = Cockpit.new([small_compass()])
  cockpit.rig.needle(0).forced_sensor = false
  for expected in [240, 0, 240, 0] {
    cockpit.run(2500)
    expect cockpit.panel.status(0) == :index_not_found and cockpit.position() == expected
    cockpit.panel.home(0)
  }
}

test "an altimeter keeps its turn if its panel is restarted before any reading" {
  var cockpit = Cockpit.new([small_altimeter()])
  for _ in 0..3 {
    cockpit.settle()
    cockpit.panel = Panel.new(tick_rate, [small_altimeter()])
  }

  cockpit.go_to(250.0)
  expect cockpit.position() == 250
}

test "an altimeter that was stuck for a whole search is on the right turn once it's homed" {
  var cockpit = Cockpit.new([small_altimeter()])
  cockpit.rig.needle(0).is_jammed = true
  cockpit.run(5000)
  expect cockpit.panel.status(0) == :index_not_found

  cockpit.rig.needle(0).is_jammed = false
  cockpit.panel.home(0)
  cockpit.go_to(420.0)
  expect cockpit.position() == 420
}

type Fault = stuck_needle | sensor_off | sensor_on
type LowAltitude = Int where -100 <= it <= 1000

// A search that a fault spoils. Someone may lose patience, and start it again after some tens of
// ms.
data Search { fault: Fault, restarts: [u8?; 2] }

test "no failed search costs an altimeter a turn, whatever made it fail" (
  shown_first: LowAltitude?,
  searches: [Search?; 3],
) {
  var cockpit = Cockpit.new([small_altimeter()])
  if shown_first is some(reading) { cockpit.go_to(F64(reading)) }
  for search in searches.filter_map(search => search) {
    match search.fault {
      :stuck_needle => cockpit.rig.needle(0).is_jammed = true
      :sensor_off => cockpit.rig.needle(0).forced_sensor = false
      :sensor_on => cockpit.rig.needle(0).forced_sensor = true
    }

    cockpit.panel.home(0)
    for wait in search.restarts.filter_map(wait => wait) {
      cockpit.run(10 * Int(wait))
      cockpit.panel.home(0)
    }

    // At most it has 2 turns to go and 6 to come back, at 125 steps a second.
    cockpit.run(7000)
    expect cockpit.panel.status(0) == :index_not_found
    cockpit.rig.needle(0).is_jammed = false
    cockpit.rig.needle(0).forced_sensor = none
    cockpit.run(2)
  }

  cockpit.panel.home(0)
  cockpit.go_to(420.0)
  expect cockpit.position() == 420
}

test "a sensor that's wired the wrong way up is reported" {
  var cockpit = Cockpit.new([each(small_compass(), small_altimeter())])
  for _ in 0..5000 {
    cockpit.panel.tick([cockpit.rig.sensors[0] ^ 1])
    cockpit.rig.latch(cockpit.panel.words)
  }

  expect cockpit.panel.status(0) == :index_not_found
}
