// No sensor can count an altimeter's turns, so its caller has to say which one it's on.
import ./cockpit { Cockpit }
import ./full_size { second }

// All that a caller can do so far, even if it knows where the needle is.
fn Cockpit.tell(edit self, _step: Int) { @panel.home(0) }

test "an altimeter that's told its step before the first tick ends on the turn that it was told" {
  (told, rests_on) = each((5832, 5832), (5293, 5832), (6371, 5832), (6912, 4752))
  var cockpit = full_size.start(full_size.altimeter(), 5832)
  cockpit.tell(told)
  cockpit.go_to(5400.0)
  expect cockpit.position() == rests_on and cockpit.panel.slips_corrected(0) == 0
}

test "an altimeter that lost a turn in a jam is put right by being told its step" {
  var cockpit = Cockpit.showing(full_size.altimeter(), 0.0, second)
  cockpit.panel.show(0, 5400.0)
  cockpit.run(second)
  cockpit.jam(second / 2)
  cockpit.settle()
  expect cockpit.position() == 4752 and cockpit.panel.slips_corrected(0) == 1

  cockpit.tell(4750)
  expect cockpit.panel.status(0) == :homing
  cockpit.settle()
  expect cockpit.position() == 5832 and cockpit.panel.slips_corrected(0) == 1
}
