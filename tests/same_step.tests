// A reading or trim for the step that a needle is already bound for doesn't disturb it.
import needles { Instrument }
import ./helpers/cockpit { Cockpit, expect_same_words, small_gauge }
import ./helpers/full_size { loose_compass, loose_gauge, second }

test "a reading that's sent over and over is reached as soon as one that's sent once" {
  var once = Cockpit.showing(small_gauge(), 20.0), repeated = Cockpit.showing(small_gauge(), 20.0)
  once.panel.show(0, 40.0)
  once.run(400)
  for _ in 0..40 {
    repeated.panel.show(0, 40.0)
    repeated.run(10)
  }

  expect repeated.paths == once.paths and once.panel.is_settled(0) and once.position() == 40
}

test "readings on both sides of north don't make a compass creep there" {
  instrument = Instrument { ..loose_compass(), smoothing: each(100ms, 1s) }
  var once = Cockpit.showing(instrument, each(30.0, 330.0), second, start: 300)
  var wavering = copy once
  once.panel.show(0, 0.1)
  for turn in 0..60 {
    wavering.panel.show(0, [0.1, 359.9][turn % 2])
    expect_same_words(edit once, edit wavering, second / 50)
  }

  expect wavering.panel.is_settled(0) and wavering.position().floor_mod(1080) == 0
}

test "trims of half a turn either way don't make a compass creep" {
  var once = Cockpit.showing(loose_compass(), 150.0, second, start: 300)
  var wavering = copy once
  once.panel.set_trim(0, 540)
  for turn in 0..32 {
    wavering.panel.set_trim(0, [540, -540][turn % 2])
    expect_same_words(edit once, edit wavering, second / 50)
  }

  expect wavering.panel.is_settled(0) and wavering.position().floor_mod(1080) == 990
  expect wavering.panel.trim(0) == -540
}

test "readings and trims that all end beside a stop don't make a gauge creep there" {
  var once = Cockpit.showing(loose_gauge(), 0.0, second, start: 300)
  once.panel.set_trim(0, -100)
  var repeated = copy once
  once.run(second / 2)
  for change in 0..50 {
    repeated.panel.show(0, F64(change))
    repeated.panel.set_trim(0, -120 - change)
    repeated.run(second / 100)
  }

  expect repeated.paths == once.paths and once.panel.is_settled(0) and once.position() == 4
}
