// Readings and trims for the step that a needle is already bound for.
import needles { Instrument, Smoothing }
import ./cockpit { Cockpit }
import ./full_size { loose_compass, second }

fn compass_on(heading: F64, smoothing: Smoothing) -> Cockpit {
  instrument = Instrument { ..loose_compass(), smoothing }
  var cockpit = full_size.start(instrument, 300)
  cockpit.go_to(heading)
  cockpit
}

fn expect_same_words(edit one: Cockpit, edit other: Cockpit, ticks: Int) {
  for _ in 0..ticks {
    one.run(1)
    other.run(1)
    expect one.panel.words == other.panel.words
  }
}

test "readings on both sides of north don't make a compass creep there" {
  var once = compass_on(each(30.0, 330.0), each(100ms, 1s))
  var wavering = copy once
  once.panel.show(0, 0.1)
  for turn in 0..60 {
    wavering.panel.show(0, [0.1, 359.9][turn % 2])
    expect_same_words(edit once, edit wavering, second / 50)
  }

  expect wavering.panel.is_settled(0) and wavering.position().floor_mod(1080) == 0
}

test "nor do trims of half a turn either way" {
  var once = compass_on(150.0, 100ms)
  var wavering = copy once
  once.panel.set_trim(0, 540)
  for turn in 0..32 {
    wavering.panel.set_trim(0, [540, -540][turn % 2])
    expect_same_words(edit once, edit wavering, second / 50)
  }

  expect wavering.panel.is_settled(0) and wavering.position().floor_mod(1080) == 990
  expect wavering.panel.trim(0) == -540
}
