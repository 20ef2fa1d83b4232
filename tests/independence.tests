// Nothing that's done to one needle disturbs another.
import needles { Coils, Instrument, Motor }
import ./helpers/cockpit {
  Acceleration, Cockpit, Kind, Mishap, Speed, small_altimeter, small_compass, small_gauge,
}

data Fitting {
  kind: Kind,
  coils: Coils,
  max_speed: Speed,
  max_acceleration: Acceleration,
  smoothing_ms: u8,
}

type Number = Int where 0 <= it < 18
type Mishaps = List<(Number, Mishap, u8)> where it.size <= 30

test "each needle of a mixed panel does just what it would do alone" (
  fittings: [Fitting; 18],
  mishaps: Mishaps,
) {
  instruments = fittings.map(fitting => {
    Fitting { kind, coils, max_speed, max_acceleration, smoothing_ms } = fitting
    instrument = kind.instrument(Motor { coils, max_speed, max_acceleration })
    Instrument { ..instrument, smoothing: Duration.from_ms(smoothing_ms) }
  })

  // By the time of the first mishap, some of the needles are homed and some aren't.
  var together = Cockpit.new(instruments, 17)
  together.run(1500)
  for (needle, mishap, ticks) in mishaps {
    together.suffer(needle, mishap)
    together.run(ticks)
  }

  for at, instrument in instruments {
    var alone = Cockpit.new([instrument], 17)
    alone.run(1500)
    for (needle, mishap, ticks) in mishaps {
      if needle == at { alone.suffer(0, mishap) }
      alone.run(ticks)
    }

    expect alone.paths[0] == together.paths[at]
    expect alone.panel.status(0) == together.panel.status(at)
    expect alone.panel.position(0) == together.panel.position(at)
    expect alone.panel.slips_corrected(0) == together.panel.slips_corrected(at)
    expect alone.panel.trim(0) == together.panel.trim(at)
  }
}

test "needles in different words each get their own reading and sensor" {
  kinds = [small_gauge(), small_compass(), small_altimeter()]
  var cockpit = Cockpit.new(List.filled_by(19, at => kinds[at % 3]), 17)
  for at in 0..19 { cockpit.panel.show(at, F64(10 + 2 * at)) }
  cockpit.settle()
  expect cockpit.panel.words.size == 3 and (cockpit.panel.words[0] >> 12) == 0
  for at in 0..19 {
    expect cockpit.panel.position(at) == 10 + 2 * at
    expect cockpit.position(at).floor_mod(120) == 10 + 2 * at
  }
}

test "each needle of a large panel has its own slip corrected, and no other's" {
  kinds = [small_gauge(), small_compass(), small_altimeter()]
  var cockpit = Cockpit.new(List.filled_by(27, at => kinds[at % 3]))
  cockpit.send_all(20.0)
  starts = List.filled_by(27, at => cockpit.position(at))
  knocked = each(0..27)
  cockpit.rig.needle(knocked).knock(-12)

  // By the last of these, every needle has passed right over its sensor.
  for reading in [70.0, 110.0, 150.0] { cockpit.send_all(reading) }
  for at in 0..27 {
    expect cockpit.position(at) == starts[at] + 130
    expect cockpit.panel.slips_corrected(at) == Int(at == knocked)
  }
}

test "needles that slip together are all corrected, even in the same tick" {
  var cockpit = Cockpit.new(List.filled(70, small_gauge()))
  cockpit.send_all(30.0)
  for at in 0..70 {
    cockpit.rig.needle(at).knock(if at % 5 == 0 { -18 } else { 12 })
  }

  cockpit.send_all(150.0)
  for at in 0..70 {
    expect cockpit.position(at) == 150 and cockpit.panel.slips_corrected(at) == 1
  }
}
