// The largest and smallest settings and inputs that are allowed.
import needles { Dial, Instrument, Motor, Panel, Position, Sensor, Smoothing, TickRate }
import ./helpers/cockpit { Cockpit }

const most = 1 << 24

fn largest_dials() -> List<Dial> {
  sensor = Sensor { first: 8, last: 9 }
  [
    Dial.with_stops(most, [(-1e307, 4), (1e307, most - 4)], sensor),
    Dial.compass(most, [(0.0, most), (1e-300, 0)], sensor),
    Dial.multi_turn(most, [(-1.0, -most), (1.0, most)], Sensor { first: most - 1, last: most }),
    Dial.multi_turn(5, [(-1.0, most), (1.0, -most)], sensor),
  ]
}

type Event = show(F64) | home | home_from(Position) | measure | trim(Int) | ticks(u8, u8)

test "no settings, readings or sensor inputs make a panel panic" (
  tick_rate: TickRate,
  motor: Motor,
  smoothing: Smoothing,
  events: List<Event>,
) {
  instruments = largest_dials().map(dial => Instrument { motor, dial, smoothing })
  var panel = Panel.new(tick_rate, instruments) catch _ {
    expect motor.max_acceleration < 932
    return
  }

  for event in events {
    for needle in 0..panel.size() {
      match event {
        :show(reading) => panel.show(needle, reading) catch _ { expect not reading.is_finite() }
        :home => panel.home(needle)
        :home_from(step) => panel.home_from(needle, step) catch _ { expect needle < 2 }
        :measure => panel.measure(needle) catch _ {
          expect needle == 3 or motor.coils == :six_state
        }
        :trim(steps) => panel.set_trim(needle, steps) catch _ {
          expect i128(steps).abs() > if needle == 3 { 2 } else { most / 2 }
        }
        :ticks(count, sensors) => for _ in 0..count { panel.tick([sensors]) }
      }
    }
  }
}

test "the finest steps, the longest moves and the longest smoothing fit together" {
  motor = Motor { coils: :full_step, max_speed: 1_000_000, max_acceleration: 932 }
  instrument = Instrument { motor, dial: largest_dials()[2], smoothing: each(0s, 60s) }
  var panel = Panel.new(1_000_000, [instrument])

  // The sensor is on for two steps, which homes the needle just past step 0.
  var steps = 0, last_word: u32 = 0b0011
  while panel.status(0) == :homing {
    panel.tick([u8(steps < 2)])
    if panel.words[0] != replace(edit last_word, panel.words[0]) { steps += 1 }
  }

  for reading in [1.0, -1.0, 1.0] {
    panel.show(0, reading)
    for _ in 0..1000 { panel.tick([0]) }
  }

  expect panel.position(0) == 1
}

test "an altimeter can be told the farthest step that a mark may have" {
  (step, reading) = each((most, -1.0), (-most, 1.0))
  motor = Motor { coils: :full_step, max_speed: 500, max_acceleration: 1500 }
  var cockpit = Cockpit.new([Instrument { motor, dial: largest_dials()[3] }], step + each(-2..=2))
  cockpit.panel.home_from(0, step)
  cockpit.go_to(reading)
  expect cockpit.position() == step and cockpit.panel.position(0) == step
}

test "an altimeter that's trimmed beyond the farthest mark can be told its saved position" {
  (sign, reading) = each((1, 1.0), (-1, -1.0))
  step = sign * (most + most / 2)
  motor = Motor { coils: :full_step, max_speed: 500, max_acceleration: 1500 }

  // Its sensor is close by, or the search would take hours.
  first = most / 2 - sign * 20
  dial = Dial.multi_turn(most, [(-1.0, -most), (1.0, most)], Sensor { first, last: first + 3 })
  var cockpit = Cockpit.new([Instrument { motor, dial }], step)
  cockpit.panel.set_trim(0, sign * most / 2)
  cockpit.panel.home_from(0, step)
  cockpit.go_to(reading)
  expect cockpit.position() == step and cockpit.panel.position(0) == step
}

test "a panel may be empty" {
  var panel = Panel.new(1000, [])
  panel.tick([])
  expect panel.words.is_empty()
}
