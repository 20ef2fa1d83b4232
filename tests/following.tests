import needles { Dial, Instrument, Motor, NotFinite, Panel, Sensor, TimerTooFast }
import ./cockpit { Cockpit, small_altimeter, small_compass, small_gauge, small_motor }
import ./full_size { loose_compass, loose_gauge, loose_sensor, second }

fn compass_move(from: F64, to: F64) -> (Int, Int) {
  var cockpit = Cockpit.showing(small_compass(), from)
  start = cockpit.position()
  cockpit.go_to(to)
  (cockpit.position() - start, cockpit.steps_made())
}

test compass_move {
  115.0, 5.0   => (10, 10)
  5.0, 115.0   => (-10, 10)
  10.0, 70.0   => (60, 60)
  70.0, 10.0   => (60, 60)
  10.0, 71.0   => (-59, 59)
  0.0, 120.0   => (0, 0)
  20.0, -700.0 => (0, 0)
}

test "a compass keeps turning one way for as long as its heading does" {
  var cockpit = Cockpit.showing(small_compass(), 0.0)
  start = cockpit.position()
  direction = each(1, -1)
  for step in 1..=600 {
    cockpit.panel.show(0, F64((direction * step).floor_mod(120)))
    cockpit.run(5)
  }

  cockpit.settle()
  expect cockpit.position() - start == direction * 600 and cockpit.steps_made() == 600
  expect cockpit.panel.position(0) == 0
}

test "an altimeter makes every turn, up and down" {
  var cockpit = Cockpit.showing(small_altimeter(), 0.0)
  cockpit.go_to(790.0)
  expect cockpit.position() == 790 and cockpit.panel.position(0) == 790
  cockpit.go_to(-10.0)
  expect cockpit.position() == -10 and cockpit.steps_made() == 1590
}

test "a reading that isn't a number is refused, and the needle carries on" {
  var cockpit = Cockpit.showing(each(small_gauge(), small_compass()), 10.0)
  cockpit.panel.show(0, 50.0)
  expect cockpit.panel.show(0, each(F64.nan(), F64.infinity())) fails NotFinite { needle: 0 }
  cockpit.settle()
  expect cockpit.panel.position(0) == 50
}

test "sensor inputs with no sensor behind them are ignored" {
  dial = Dial.with_stops(20, [(0.0, 4), (1.0, 16)])
  var panel = Panel.new(1000, [Instrument { motor: small_motor, dial }])
  for tick in 0..1000 {
    panel.tick([if tick % 7 < 3 { 0xff } else { 0 }])
  }

  expect panel.position(0) == 4
}

test "a panel may be empty" {
  var panel = Panel.new(1000, [])
  panel.tick([])
  expect panel.words.is_empty()
}

test "a motor that's too sluggish for the timer is named" {
  sluggish = small_gauge(Motor { ..small_motor, max_acceleration: 900 })
  expect Panel.new(1_000_000, [small_gauge(), sluggish]) fails TimerTooFast { needle: 1 }
}

test "a trim is toward higher steps, even on a scale that runs backward" {
  dial = Dial.with_stops(945, [(0.0, 930), (200.0, 10)], loose_sensor(462, 479))
  var cockpit = full_size.start(Instrument { motor: full_size.motor, dial }, 300)
  for (trim, knots, step) in [(0, 50.0, 700), (5, 50.0, 705), (20, 0.0, 941)] {
    cockpit.panel.set_trim(0, trim)
    cockpit.go_to(knots)
    expect cockpit.position() == step
  }
}

// It turns at 120 degrees a second, so a smoothing of 2 s leaves it over half a turn behind.
test "a compass that's turning steadily only goes backward if it trails by over half a turn" {
  (smoothing, goes_backward) = each((1s, false), (2s, true))
  instrument = Instrument { ..loose_compass(), smoothing }
  var cockpit = Cockpit.showing(instrument, 0.0, second, start: 300)
  for readings in 1..=1500 {
    cockpit.panel.show(0, 2.4 * F64(readings))
    cockpit.run(second / 50)
  }

  cockpit.settle()
  expect cockpit.paths[0].is_sorted() == not goes_backward
  expect cockpit.panel.position(0) == 0 and cockpit.position().floor_mod(1080) == 0
}

// What a call's failure says, or none if it succeeds.
fn refusal<E: Shown>(call: fn() fails E) -> Text? {
  call() catch failure { return "{failure}" }
  none
}

test "a refused reading, step, measuring or setting names what's at fault" {
  first = loose_gauge()
  var panel = Panel.new(second, [first, first])
  expect refusal(() => panel.show(1, F64.nan())) == "the reading for needle 1 isn't a finite number"
  expect refusal(() => panel.home_from(1, 300))
    == "needle 1 can't be told its step, as its dial isn't multi-turn"

  panel = Panel.new(second, [first, full_size.gauge(none)])
  expect refusal(() => panel.measure(1)) == "needle 1 has no index sensor to measure"

  too_loose = full_size.gauge(Sensor { ..loose_sensor(462, 479), tolerance: 3 })
  expect refusal(() => { _ = Panel.new(second, [first, too_loose]) })
    == "needle 1's sensor needs a tolerance of under half a coil cycle"
  expect refusal(() => { _ = Dial.with_stops(945, [(0.0, 10), (0.0, 50)]) })
    == "mark 1 needs a finite reading, above the one before it"
}
