// Readings and trims for the step that a needle is already bound for.
import needles { Instrument }
import ./cockpit { Cockpit, expect_same_words }
import ./full_size { loose_compass, second }

test "readings on both sides of north don't make a compass creep there" {
  instrument = Instrument { ..loose_compass(), smoothing: each(100ms, 1s) }
  var once = Cockpit.showing(instrument, each(30.0, 330.0), second, start: 300)
  var wavering = copy once
  once.panel.show(0, 0.1)
  for turn in 0..60 {
    wavering.panel.show(0, [0.1, 359.9][turn % 2])
    expect_same_words(edit once, edit wavering, second / 50)
  }

  expect wavering.panel.is_settled(0) and wavering.position().floor_mod(1080) == 0
}

test "nor do trims of half a turn either way" {
  var once = Cockpit.showing(loose_compass(), 150.0, second, start: 300)
  var wavering = copy once
  once.panel.set_trim(0, 540)
  for turn in 0..32 {
    wavering.panel.set_trim(0, [540, -540][turn % 2])
    expect_same_words(edit once, edit wavering, second / 50)
  }

  expect wavering.panel.is_settled(0) and wavering.position().floor_mod(1080) == 990
  expect wavering.panel.trim(0) == -540
}
