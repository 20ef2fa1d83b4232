// A pass over its sensor corrects a needle that has slipped, and no other pulse moves it.
import needles { Coils, Dial, Instrument, Mark, Motor, Panel, Sensor }
import ./helpers/cockpit { Cockpit, small_altimeter, small_compass, small_gauge, small_motor }

const fast_motor = Motor { ..small_motor, max_speed: 1000, max_acceleration: 4000 }

test "a knocked gauge is corrected as it passes its sensor, in either direction" {
  (from, to) = each((30, 150), (150, 30))
  slip = each(-18, -6, 6, 18)
  var cockpit = Cockpit.showing(small_gauge(), F64(from))
  cockpit.rig.needle(0).knock(slip)
  cockpit.run(5)
  expect cockpit.position() == from + slip

  cockpit.go_to(F64(to))
  expect cockpit.position() == to and cockpit.panel.slips_corrected(0) == 1
}

test "an altimeter that jams for a moment is corrected, and keeps its turns" {
  var cockpit = Cockpit.showing(small_altimeter(), 1000.0)
  cockpit.panel.show(0, 1480.0)
  cockpit.run(400)
  cockpit.rig.needle(0).is_jammed = true
  cockpit.run(each(15, 80))
  cockpit.rig.needle(0).is_jammed = false
  cockpit.settle()
  expect cockpit.position() == 1480 and cockpit.panel.slips_corrected(0) == 1
}

test "a compass is corrected however far it has slipped" {
  var cockpit = Cockpit.showing(small_compass(), 30.0)
  cockpit.rig.needle(0).knock(6 * each(1..20))
  for heading in [70.0, 110.0, 150.0, 190.0] { cockpit.go_to(heading) }
  expect cockpit.position().floor_mod(120) == 70 and cockpit.panel.slips_corrected(0) == 1
}

test "a needle that turns back on its sensor hasn't slipped" {
  var cockpit = Cockpit.showing(small_gauge(), 50.0)
  for reading in [60.0, 59.0, 64.0, 61.0, 65.0, 64.0, 66.0, 62.0, 50.0] { cockpit.go_to(reading) }
  expect cockpit.position() == 50 and cockpit.panel.slips_corrected(0) == 0
}

test "a spike of noise on a sensor's line moves nothing" {
  var cockpit = Cockpit.showing(small_gauge(), 40.0)
  cockpit.panel.show(0, 100.0)
  cockpit.run(each(0..80) * 6)
  cockpit.rig.needle(0).forced_sensor = cockpit.rig.sensors[0] == 0
  cockpit.run(3)
  cockpit.rig.needle(0).forced_sensor = none
  cockpit.settle()
  expect cockpit.position() == 100 and cockpit.panel.slips_corrected(0) == 0
}

// Each slip is a whole number of coil cycles, up to nearly the most that its dial allows.
test "a slip of thousands of steps is corrected" {
  sensor = Sensor { first: 4000, last: 4009 }
  marks: List<Mark> = [(4.0, 4), (8996.0, 8996)]
  (dial, from, to) = each(
    (Dial.with_stops(9000, marks, sensor), 3900, 8000),
    (Dial.with_stops(9000, marks, sensor), 4100, 100),
    (Dial.multi_turn(8000, marks, sensor), 3900, 8000),
    (Dial.multi_turn(8000, marks, sensor), 4100, 100),
  )

  slip = each(300, 1026, 3888) * (from - to).sign()
  var cockpit = Cockpit.showing(Instrument { motor: fast_motor, dial }, F64(from))
  cockpit.rig.needle(0).knock(slip)
  cockpit.go_to(F64(to))
  expect cockpit.position() == to and cockpit.panel.slips_corrected(0) == 1
}

test "a large compass is corrected however far it has slipped" {
  dial = Dial.compass(2400, [(0.0, 0), (360.0, 2400)], Sensor { first: 0, last: 9 })
  var cockpit = Cockpit.showing(Instrument { motor: fast_motor, dial }, 90.0)
  cockpit.rig.needle(0).knock(each(300, 1194, 1200, 1206, 2100))
  turn = each(90.0, -90.0)
  for quarters in 1..=8 { cockpit.go_to(90.0 + turn * F64(quarters)) }
  expect cockpit.position().floor_mod(2400) == 600 and cockpit.panel.slips_corrected(0) == 1
}

test "every slip is corrected and counted, and not just the first" {
  var cockpit = Cockpit.showing(small_gauge(Motor { ..small_motor, coils: :full_step }), 30.0)
  for slips in 1..=6 {
    cockpit.rig.needle(0).knock(4)
    to = if slips % 2 == 1 { 150 } else { 30 }
    cockpit.go_to(F64(to))
    expect cockpit.position() == to and cockpit.panel.slips_corrected(0) == slips
  }
}

test "a sensor that sticks on for most of a turn moves nothing" {
  var cockpit = Cockpit.showing(small_altimeter(), 50.0)
  cockpit.rig.needle(0).forced_sensor = true
  cockpit.go_to(146.0)
  cockpit.rig.needle(0).forced_sensor = none
  cockpit.settle()
  expect cockpit.position() == 146 and cockpit.panel.slips_corrected(0) == 0
}

test "only a pulse of just its sensor's width moves a needle, even one that's crossing north" {
  (instrument, width) = each((small_compass(), 5), (small_altimeter(), 4))
  direction = each(1, -1)
  var cockpit = Cockpit.showing(instrument, 360.0)
  cockpit.rig.needle(0).forced_sensor = false
  cockpit.go_to(F64(360 - direction))
  cockpit.rig.needle(0).forced_sensor = true
  for steps in 1..=260 {
    cockpit.go_to(F64(360 + direction * (steps - 1)))
    var panel = copy cockpit.panel
    panel.tick([0])
    expect panel.slips_corrected(0) == Int(steps == width)
    expect (panel.position(0) != cockpit.panel.position(0)) == (steps == width)
  }
}

test "a needle that catches on its sensor's edge, and springs back, hasn't passed it" {
  dial = Dial.with_stops(60, [(4.0, 4), (56.0, 56)], Sensor { first: 20, last: 21 })
  var cockpit = Cockpit.showing(Instrument { motor: small_motor, dial }, 20.0)
  cockpit.rig.needle(0).is_jammed = true
  cockpit.go_to(18.0)
  cockpit.rig.needle(0).is_jammed = false
  cockpit.settle()
  expect cockpit.position() == 18 and cockpit.panel.slips_corrected(0) == 0
}

// Such a needle stands still in most ticks, but it still has a way that it came in.
test "a pulse that's against the way that a very slow needle was going is ignored" {
  direction = each(1, -1)
  var cockpit = Cockpit.showing(Instrument { ..small_gauge(), smoothing: 5s }, 130.0)
  cockpit.panel.show(0, F64(130 + direction))
  cockpit.run(each(1..20))
  cockpit.rig.needle(0).forced_sensor = true
  cockpit.run(2)  // The rig latches it, and then the panel reads it.
  cockpit.go_to(F64(130 - 5 * direction))
  cockpit.rig.needle(0).forced_sensor = none
  cockpit.settle()
  expect cockpit.position() == 130 - 5 * direction and cockpit.panel.slips_corrected(0) == 0
}

// The second gauge is the first one's twin, with no sensor.
test "after a jam on or near its sensor, a needle is put right or left alone, and never misled" {
  fitted = Motor { ..fast_motor, coils: each(Coils.all) }
  sensor = Sensor { first: 20, last: each(21, 22, 23, 28) }
  marks: List<Mark> = [(4.0, 4), (56.0, 56)]
  dials = [Dial.with_stops(60, marks, sensor), Dial.with_stops(60, marks)]
  var homed = Cockpit.new(dials.map(dial => Instrument { motor: fitted, dial, smoothing: 0s }))
  homed.send_all(each(15.0, 33.0))
  for jammed_at in sensor.first - 1..=sensor.last + 1 {
    for freed_at in jammed_at - 10..=jammed_at + 10 {
      var cockpit = copy homed
      cockpit.send_all(F64(jammed_at))
      for at in 0..2 { cockpit.rig.needle(at).is_jammed = true }
      cockpit.send_all(F64(freed_at))
      for at in 0..2 { cockpit.rig.needle(at).is_jammed = false }
      for reading in [freed_at, 15, 33] {
        cockpit.send_all(F64(reading))
        expect cockpit.position(0) == reading or cockpit.position(0) == cockpit.position(1)
      }
    }
  }
}

test "sensor inputs with no sensor behind them are ignored" {
  dial = Dial.with_stops(20, [(0.0, 4), (1.0, 16)])
  var panel = Panel.new(1000, [Instrument { motor: small_motor, dial }])
  for tick in 0..1000 {
    panel.tick([if tick % 7 < 3 { 0xff } else { 0 }])
  }

  expect panel.position(0) == 4
}
