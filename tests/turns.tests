// No sensor can count an altimeter's turns, so its caller has to say which one it's on.
import ./cockpit { Cockpit, Mishap, altimeter }
import ./full_size { second }

// All that a caller can do so far, even if it knows where the needle is.
fn Cockpit.tell(edit self, _step: Int) { @panel.home(0) }

test "an altimeter that's told its step before the first tick ends on the turn that it was told" {
  (told, rests_on) = each((5832, 5832), (5293, 5832), (6371, 5832), (6912, 4752))
  var cockpit = full_size.start(full_size.altimeter(), 5832)
  cockpit.tell(told)
  cockpit.go_to(5400.0)
  expect cockpit.position() == rests_on and cockpit.panel.slips_corrected(0) == 0
}

test "an altimeter that lost a turn in a jam is put right by being told its step" {
  var cockpit = Cockpit.showing(full_size.altimeter(), 0.0, second)
  cockpit.panel.show(0, 5400.0)
  cockpit.run(second)
  cockpit.jam(second / 2)
  cockpit.settle()
  expect cockpit.position() == 4752 and cockpit.panel.slips_corrected(0) == 1

  cockpit.tell(4750)
  expect cockpit.panel.status(0) == :homing
  cockpit.settle()
  expect cockpit.position() == 5832 and cockpit.panel.slips_corrected(0) == 1
}

type Altitude = Int where -100 <= it <= 5000
type UnderHalfATurn = Int where -50 < it < 50
type History = List<(Mishap, u8)> where it.size <= 12

test "whatever it has been through, an altimeter that's told about where it is ends exactly right" (
  start: Altitude,
  history: History,
  error: UnderHalfATurn,
  reading: Altitude,
) {
  var cockpit = Cockpit.new([altimeter()], start)
  for (mishap, wait) in history {
    cockpit.suffer(0, mishap)
    cockpit.run(17 * Int(wait))
  }

  if not history.is_empty() { cockpit.clear_faults() }
  slips = cockpit.panel.slips_corrected(0)
  cockpit.panel.show(0, F64(reading))
  cockpit.tell(cockpit.position() + error)
  cockpit.settle()
  expect cockpit.position() == reading and cockpit.panel.slips_corrected(0) == slips
  expect cockpit.rig.needle(0).rushed_steps == 0
}

// A rotor may be left balanced opposite its field, with half its slip to come. So this taps it, and
// twice, since a step in the same tick could cancel one tap.
fn Cockpit.clear_faults(edit self) {
  @rig.needle(0).is_jammed = false
  @rig.needle(0).forced_sensor = none
  for tap in [0, 1, 1] {
    @rig.needle(0).knock(tap)
    @run(1)
  }
}
