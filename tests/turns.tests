// No sensor can count an altimeter's turns, so its caller has to say which one it's on.
import needles { NotMultiTurn, Panel }
import ./cockpit { Cockpit, Mishap, expect_same_words, small_altimeter, tick_rate }
import ./full_size { loose_altimeter, second }

test "an altimeter that's told its step before the first tick ends on the turn that it was told" {
  (told, rests_on) = each((5832, 5832), (5293, 5832), (6371, 5832), (6912, 4752))
  var cockpit = full_size.start(full_size.altimeter(), 5832)
  cockpit.panel.home_from(0, told)
  cockpit.go_to(5400.0)
  expect cockpit.position() == rests_on and cockpit.panel.slips_corrected(0) == 0
}

test "an altimeter that lost a turn in a jam is put right by being told its step" {
  var cockpit = Cockpit.showing(full_size.altimeter(), 0.0, second)
  cockpit.panel.show(0, 5400.0)
  cockpit.run(second)
  cockpit.jam(second / 2)
  cockpit.settle()
  expect cockpit.position() == 4752 and cockpit.panel.slips_corrected(0) == 1

  cockpit.panel.home_from(0, 4750)
  expect cockpit.panel.status(0) == :homing
  cockpit.settle()
  expect cockpit.position() == 5832 and cockpit.panel.slips_corrected(0) == 1
}

test "an altimeter that's told its step at top speed keeps to its motor's limits" {
  var cockpit = Cockpit.showing(full_size.altimeter(), 0.0, second)
  cockpit.panel.show(0, 5400.0)
  cockpit.run(2 * second)
  cockpit.panel.home_from(0, cockpit.panel.position(0) else panic("it's homed"))
  cockpit.settle()
  expect cockpit.position() == 5832 and cockpit.panel.slips_corrected(0) == 0
  expect cockpit.rig.needle(0).rushed_steps == 0 and cockpit.keeps_to_acceleration(full_size.motor)
}

test "a gauge or a compass can't be told its step, and carries on as if it hadn't been" {
  var untold = Cockpit.showing(each(full_size.gauge(), full_size.compass()), 0.0, second)
  untold.panel.show(0, 150.0)
  untold.run(second / 4)
  var told = copy untold
  expect told.panel.home_from(0, 300) fails NotMultiTurn { needle: 0 }
  expect_same_words(edit untold, edit told, 2 * second)
}

test "an altimeter whose search fails goes back to the step that it was told, and keeps that turn" {
  var cockpit = full_size.start(full_size.altimeter(), 5832)
  cockpit.rig.needle(0).forced_sensor = false
  cockpit.panel.home_from(0, 5832)
  cockpit.panel.show(0, 1000.0)
  cockpit.finish_homing()
  expect cockpit.position() == 5832 and cockpit.panel.status(0) == :index_not_found

  cockpit.rig.needle(0).forced_sensor = none
  cockpit.panel.home(0)
  cockpit.settle()
  expect cockpit.position() == 1080
}

// A new panel starts its coils at the top of their cycle, which tugs the needle by a few steps.
test "an altimeter restarts from a saved position, on its sensor or off it" {
  var cockpit = Cockpit.showing(small_altimeter(), F64(each(724..740)))
  saved = cockpit.panel.position(0) else panic("it's homed")
  cockpit.panel = Panel.new(tick_rate, [small_altimeter()])
  cockpit.panel.home_from(0, saved)
  cockpit.go_to(800.0)
  expect cockpit.position() == 800 and cockpit.panel.slips_corrected(0) == 0
}

test "a pulse that began before an altimeter was told its step doesn't home it" {
  var cockpit = Cockpit.showing(small_altimeter(), 250.0)
  cockpit.rig.needle(0).forced_sensor = true
  cockpit.run(2)
  cockpit.go_to(each(250.0, 254.0))
  cockpit.panel.home_from(0, each(246, 250, 254))
  cockpit.rig.needle(0).forced_sensor = none
  cockpit.go_to(260.0)
  expect cockpit.position() == 260
}

type Altitude = Int where -100 <= it <= 5000
type UnderHalfATurn = Int where -50 < it < 50
type History = List<(Mishap, u8)> where it.size <= 12

test "whatever it has been through, an altimeter that's told about where it is ends exactly right" (
  start: Altitude,
  history: History,
  error: UnderHalfATurn,
  reading: Altitude,
) {
  var cockpit = Cockpit.new([small_altimeter()], start)
  for (mishap, wait) in history {
    cockpit.suffer(0, mishap)
    cockpit.run(17 * Int(wait))
  }

  if not history.is_empty() { cockpit.clear_faults() }
  slips = cockpit.panel.slips_corrected(0)
  trim = cockpit.panel.trim(0)
  cockpit.panel.show(0, F64(reading))
  cockpit.panel.home_from(0, cockpit.position() + error)
  cockpit.settle()
  expect cockpit.position() == reading + trim and cockpit.panel.slips_corrected(0) == slips
  expect cockpit.rig.needle(0).rushed_steps == 0
}

test "an altimeter that's powered late can end a turn out, even if it was told its step" {
  (held_for, rests_on) = each((second, 5832), (2 * second, 6912))
  var cockpit = full_size.start(loose_altimeter(), 5832)
  cockpit.panel.home_from(0, 5832)
  cockpit.panel.show(0, 5400.0)
  cockpit.jam(held_for)
  cockpit.settle()
  expect cockpit.position() == rests_on
  expect cockpit.panel.position(0) == 5832 and cockpit.panel.slips_corrected(0) == 0
}

test "an altimeter that's switched off while it homes has no position, and its old one is stale" {
  instrument = loose_altimeter()
  var cockpit = full_size.start(instrument, 900)
  cockpit.panel.home_from(0, 900)
  cockpit.run(2 * second)
  expect cockpit.panel.position(0) is none and cockpit.position() == 197

  (told, rests_on) = each((900, 4752), (200, 5832))
  cockpit.panel = Panel.new(second, [instrument])
  cockpit.panel.home_from(0, told)
  cockpit.go_to(5400.0)
  expect cockpit.position() == rests_on
}
