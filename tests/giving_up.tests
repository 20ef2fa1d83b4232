// A needle that has given up waits for its caller, whatever its sensor does.
import needles { Instrument }
import ./cockpit { Cockpit, AnyReading, small_altimeter, small_compass, small_gauge }
import ./full_size { second }

// A needle whose sensor was off for some steps of its search, and then stuck on.
fn failed_search(instrument: Instrument, steps_off: Int) -> Cockpit {
  var cockpit = full_size.start(instrument, 300), steps = 0
  cockpit.panel.show(0, 90.0)
  cockpit.rig.needle(0).forced_sensor = false
  cockpit.run(1)
  while steps < steps_off {
    expect cockpit.panel.status(0) == :homing
    word = cockpit.panel.words[0]
    cockpit.run(1)
    if cockpit.panel.words[0] != word { steps += 1 }
  }

  cockpit.rig.needle(0).forced_sensor = true
  cockpit.finish_homing()
  cockpit
}

// A gauge makes 960 steps down and 941 up, and an altimeter two turns out and two back.
test "a pulse that ends after a needle has given up doesn't start it again" {
  (instrument, search_steps, width, rests_on) = each(
    (full_size.compass(), 2160, 9, 2460),
    (full_size.gauge(), 1901, 6, 941),
    (full_size.altimeter(), 4320, 9, 300),
  )

  var cockpit = failed_search(instrument, search_steps - width)
  expect cockpit.position() == rests_on and cockpit.panel.status(0) == :index_not_found

  cockpit.rig.needle(0).forced_sensor = false
  cockpit.run(5 * second)
  expect cockpit.position() == rests_on and cockpit.panel.status(0) == :index_not_found
}

test "homing again forgets a pulse that's under way" {
  var cockpit = failed_search(full_size.compass(), 2151)
  expect cockpit.position() == 2460 and cockpit.panel.status(0) == :index_not_found

  cockpit.rig.needle(0).forced_sensor = none
  cockpit.panel.home(0)
  cockpit.settle()
  expect cockpit.position().floor_mod(1080) == 270
}

type Pulses = List<(AnyReading, u8)> where it.size <= 20

test "no reading or sensor input moves a needle that has given up" (pulses: Pulses) {
  var cockpit = Cockpit.new([small_gauge(), small_compass(), small_altimeter()])
  for at in 0..3 { cockpit.rig.needle(at).forced_sensor = false }
  cockpit.run(5000)
  words = copy cockpit.panel.words
  for pulse, (reading, ticks) in pulses {
    for at in 0..3 {
      cockpit.panel.show(at, F64(reading))
      cockpit.rig.needle(at).forced_sensor = pulse % 2 == 0
    }

    for _ in 0..ticks {
      cockpit.run(1)
      expect cockpit.panel.words == words
    }
  }

  for at in 0..3 { expect cockpit.panel.status(at) == :index_not_found }
}
