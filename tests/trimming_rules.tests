// Trimming at awkward times, on dials that are small enough to try many.
import ./cockpit { Cockpit, Design, Mishap, small_altimeter, small_compass, small_gauge }

type MidDialReading = Int where 40 <= it <= 104
type Trim = Int where -36 <= it <= 36
type Event = show(MidDialReading) | trim(Trim) | other(Mishap)
type Events = List<(Event, u8)> where it.size <= 12

// On these dials a reading is its own step, so a twin that's never trimmed can be shown the sum.
test "at any status or speed, a trim does just what a new reading would" (
  design: Design,
  events: Events,
) {
  var trimmed = Cockpit.new([design.instrument(design.sensor())], 17), reading = 72, trim = 0
  trimmed.panel.show(0, F64(reading))
  var twin = copy trimmed
  for (event, wait) in events {
    match event {
      :show(step) => {
        reading = step
        trimmed.panel.show(0, F64(reading))
      }
      :trim(steps) => {
        trim = steps
        trimmed.panel.set_trim(0, trim)
      }
      :other(:show(_) | :trim(_)) => {}
      :other(mishap) => {
        trimmed.suffer(0, mishap)
        twin.suffer(0, mishap)
      }
    }

    twin.panel.show(0, F64(reading + trim))
    trimmed.run(17 * Int(wait))
    twin.run(17 * Int(wait))
    expect trimmed.paths == twin.paths and trimmed.panel.trim(0) == trim
    expect trimmed.panel.status(0) == twin.panel.status(0)
    expect trimmed.panel.position(0) == twin.panel.position(0)
    expect trimmed.panel.slips_corrected(0) == twin.panel.slips_corrected(0)
    expect trimmed.panel.measurement(0) == twin.panel.measurement(0)
  }
}

test "with no reading, a needle waits at its trim, which may be half its span or turn" {
  (instrument, trim, waits_at) = each(
    (small_gauge(), 100, 104),
    (small_gauge(), -100, 4),
    (small_compass(), 60, 60),
    (small_compass(), -7, 113),
    (small_altimeter(), 50, 50),
    (small_altimeter(), -50, -50),
  )

  var cockpit = Cockpit.new([instrument], 17)
  if each(false, true) { cockpit.settle() }
  cockpit.panel.set_trim(0, trim)
  cockpit.settle()
  expect cockpit.panel.position(0) == waits_at and (cockpit.position() - waits_at) % 120 == 0
}

// Its count jumps by a turn as it's aimed, which mustn't spoil the pulse that's under way.
test "a compass that's trimmed across north while it's on its sensor still finds a slip" {
  var cockpit = Cockpit.showing(small_compass(), 60.0)
  cockpit.rig.needle(0).knock(6)
  cockpit.panel.set_trim(0, 54)
  cockpit.settle()
  expect cockpit.position().floor_mod(120) == 0

  cockpit.panel.set_trim(0, -40)
  cockpit.settle()
  expect cockpit.position().floor_mod(120) == 20 and cockpit.panel.slips_corrected(0) == 1
}
