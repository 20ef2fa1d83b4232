// Generated flights, judged only by what the simulated needles really do.
import needles { Coils, Instrument, Motor, TrimTooLarge }
import ./cockpit { Cockpit, Kind, Mishap, AnyReading }

type Speed = Int where 150 <= it <= 1200
type Acceleration = Int where 400 <= it <= 20_000
type Event = show(AnyReading) | trim(i8) | wait(u8) | home
type Events = List<Event> where it.size <= 30

test "whatever a needle is told, it keeps its limits, clears its stops and lands exactly" (
  kind: Kind,
  coils: Coils,
  max_speed: Speed,
  max_acceleration: Acceleration,
  events: Events,
) {
  motor = Motor { coils, max_speed, max_acceleration }
  size = match kind {
    :gauge => 200
    :compass => 120
    :altimeter => 100
  }

  var cockpit = Cockpit.showing(kind.instrument(motor), 100.0), latest = 100, trim = 0
  for event in events + [:wait(0)] {
    bumps = cockpit.rig.needle(0).bumps
    was_homed = cockpit.panel.status(0) == :homed
    match event {
      :show(reading) => {
        cockpit.panel.show(0, F64(reading))
        latest = reading
      }
      :trim(steps) if 2 * Int(steps).abs() > size => {
        expect cockpit.panel.set_trim(0, steps) fails TrimTooLarge { .. }
      }
      :trim(steps) => {
        cockpit.panel.set_trim(0, steps)
        trim = steps
        expect (cockpit.panel.status(0) == :homed) == was_homed
      }
      :wait(ticks) => cockpit.run(3 * Int(ticks))
      :home => cockpit.panel.home(0)
    }

    if was_homed { expect cockpit.rig.needle(0).bumps == bumps }
    if cockpit.panel.position(0) is some(counted) and kind != :compass {
      expect counted == cockpit.position()
    }
  }

  cockpit.settle()
  cockpit.run(50)
  match kind {
    :gauge => expect cockpit.position() == (latest.clamp(4, 196) + trim).clamp(4, 196)
    :compass => expect (cockpit.position() - latest - trim) % 120 == 0
    :altimeter => expect cockpit.position() == max(latest, -100) + trim
  }

  expect cockpit.panel.trim(0) == trim and cockpit.panel.slips_corrected(0) == 0
  expect cockpit.rig.needle(0).rushed_steps == 0

  // A needle that stalls on its stop while homing is jolted by the stop, and not by the driver.
  if kind != :gauge or not events.has(:home) { expect cockpit.keeps_to_acceleration(motor) }
}

data Fitting {
  kind: Kind,
  coils: Coils,
  max_speed: Speed,
  max_acceleration: Acceleration,
  smoothing_ms: u8,
}

type Number = Int where 0 <= it < 18
type Mishaps = List<(Number, Mishap, u8)> where it.size <= 30

test "each needle of a mixed panel does just what it would do alone" (
  fittings: [Fitting; 18],
  mishaps: Mishaps,
) {
  instruments = fittings.map(fitting => {
    Fitting { kind, coils, max_speed, max_acceleration, smoothing_ms } = fitting
    instrument = kind.instrument(Motor { coils, max_speed, max_acceleration })
    Instrument { ..instrument, smoothing: Duration.from_ms(smoothing_ms) }
  })

  // By the time of the first mishap, some of the needles are homed and some aren't.
  var together = Cockpit.new(instruments, 17)
  together.run(1500)
  for (needle, mishap, ticks) in mishaps {
    together.suffer(needle, mishap)
    together.run(ticks)
  }

  for at, instrument in instruments {
    var alone = Cockpit.new([instrument], 17)
    alone.run(1500)
    for (needle, mishap, ticks) in mishaps {
      if needle == at { alone.suffer(0, mishap) }
      alone.run(ticks)
    }

    expect alone.paths[0] == together.paths[at]
    expect alone.panel.status(0) == together.panel.status(at)
    expect alone.panel.position(0) == together.panel.position(at)
    expect alone.panel.slips_corrected(0) == together.panel.slips_corrected(at)
    expect alone.panel.trim(0) == together.panel.trim(at)
  }
}
