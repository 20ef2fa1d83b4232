// Generated flights, judged only by what the simulated needles really do.
import needles { Coils, Motor }
import ./cockpit { Cockpit, altimeter, compass, gauge, tick_rate }

type Kind = gauge | compass | altimeter
type Speed = Int where 150 <= it <= 1200
type Acceleration = Int where 400 <= it <= 20_000
type Reading = Int where -150 <= it <= 350
type Event = show(Reading) | wait(u8) | home
type Events = List<Event> where it.size <= 30

// Over any two windows in a row, the distances differ by at most the acceleration times a window
// squared. Each of the positions may be up to a step from the ideal one, which allows 4 steps more.
fn keeps_to_acceleration(path: [Int], motor: Motor) -> Bool {
  for window in [10, 40, 120] {
    for at in window..path.size - window {
      change = (path[at + window] - 2 * path[at] + path[at - window]).abs()
      if (change - 4) * tick_rate * tick_rate >= motor.max_acceleration * window * window {
        return false
      }
    }
  }

  true
}

test "whatever a needle is told, it keeps its limits, clears its stops and lands exactly" (
  kind: Kind,
  coils: Coils,
  max_speed: Speed,
  max_acceleration: Acceleration,
  events: Events,
) {
  motor = Motor { coils, max_speed, max_acceleration }
  instrument = match kind {
    :gauge => gauge(motor)
    :compass => compass(motor)
    :altimeter => altimeter(motor)
  }

  var cockpit = Cockpit.showing(instrument, 100.0), latest = 100
  for event in events + [:wait(0)] {
    bumps = cockpit.rig.needle(0).bumps
    was_homed = cockpit.panel.status(0) == :homed
    match event {
      :show(reading) => {
        cockpit.panel.show(0, F64(reading))
        latest = reading
      }
      :wait(ticks) => cockpit.run(3 * Int(ticks))
      :home => cockpit.panel.home(0)
    }

    if was_homed { expect cockpit.rig.needle(0).bumps == bumps }
    if cockpit.panel.position(0) is some(counted) and kind != :compass {
      expect counted == cockpit.position()
    }
  }

  cockpit.settle()
  cockpit.run(50)
  match kind {
    :gauge => expect cockpit.position() == latest.clamp(4, 196)
    :compass => expect (cockpit.position() - latest) % 120 == 0
    :altimeter => expect cockpit.position() == max(latest, -100)
  }

  expect cockpit.rig.needle(0).rushed_steps == 0

  // A needle that stalls on its stop while homing is jolted by the stop, and not by the driver.
  if kind != :gauge or not events.has(:home) {
    expect keeps_to_acceleration(cockpit.paths[0], motor)
  }
}
