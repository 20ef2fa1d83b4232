// Flights whose words were recorded, so that a change to any of them is noticed.
import needles { Instrument }
import random
import ./helpers/cockpit { Cockpit, Mishap, small_altimeter, small_compass, small_gauge }
import ./helpers/full_size { second }

test "a gauge with no sensor goes from its stop straight to its reading, with its recorded words" {
  var cockpit = full_size.start(full_size.gauge(none), 300), checksum: u32 = 0
  cockpit.panel.show(0, 70.0)
  for _ in 0..5 * second {
    cockpit.run(1)
    checksum = checksum *% 1_000_003 +% cockpit.panel.words[0]
  }

  expect cockpit.panel.is_settled(0) and cockpit.position() == 260
  expect checksum == 2_348_945_147
}

// This flight has no trims, no smoothing, and no knock to a gauge that may be measuring.
test "a long flight of readings, knocks, homing and measuring gets its recorded words" {
  instruments = [small_gauge(), small_compass(), small_altimeter()].map(plain => Instrument {
    ..plain,
    smoothing: 0s,
  })

  var cockpit = Cockpit.new(instruments, 17), rng = random.new(1)
  var checksum: u32 = 0
  for _ in 0..4000 {
    needle = rng.below(3)
    mishap: Mishap = match rng.below(200) {
      0 => :measure
      1 | 2 => :home
      3 | 4 => :home_from(rng.below(300))
      5..=9 => :knock(i8(rng.below(41) - 20))
      10..=99 => :show(rng.below(4))
      else => :show(rng.below(300) - 50)
    }

    may_be_measuring = cockpit.panel.status(0) == :homing and cockpit.panel.measurement(0) is none
    if not (needle == 0 and may_be_measuring and mishap is :knock(_)) {
      cockpit.suffer(needle, mishap)
    }

    for _ in 0..rng.below(150) {
      cockpit.run(1)
      checksum = 31 *% checksum +% cockpit.panel.words[0]
    }
  }

  expect checksum == 2_875_514_736
}
