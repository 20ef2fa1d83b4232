// A short flight on three simulated instruments: a climbing left turn through north, with readings
// that come at uneven times, and an altimeter that sticks for a moment on the way.
import needles { Dial, Instrument, Motor, Panel, Sensor }
import random
import ../rig { Rig }

const tick_rate = 10_000
const homing_seconds = 5
const climb_seconds = 12

// The needles, in their order along the chain.
const airspeed = 0
const heading = 1
const altitude = 2

fn instruments() -> List<Instrument> {
  // A common gauge motor, with three steps to a degree.
  motor = Motor { coils: :six_state, max_speed: 1500, max_acceleration: 6000 }
  sensor = Sensor { first: 0, last: 8 }
  knots = Dial.with_stops(945, [(0.0, 10), (40.0, 50), (100.0, 470), (200.0, 930)])
  degrees = Dial.compass(1080, [(0.0, 0), (360.0, 1080)], sensor)
  feet = Dial.multi_turn(1080, [(-1000.0, -1080), (20_000.0, 21_600)], sensor)
  [knots, degrees, feet].map(dial => Instrument { motor, dial })
}

// What the flight simulator reports at a tick, for each needle.
fn readings(tick: Int) -> [F64; 3] {
  progress =
    ((F64(tick) / F64(tick_rate) - F64(homing_seconds)) / F64(climb_seconds)).clamp(0.0, 1.0)
  [60.0 + 50.0 * progress, (40.0 - 90.0 * progress).floor_mod(360.0), 200.0 + 2400.0 * progress]
}

fn print_row(cells: [Text]) {
  Console.print(cells.map(cell => cell.pad_start(17)).join(""))
}

fn main() {
  fitted = instruments()
  var panel = Panel.new(tick_rate, fitted), rig = Rig.new(tick_rate)
  for instrument in fitted { rig.mount(instrument.motor, instrument.dial, position: 300) }

  Console.print("Each cell is a reading, and then the step that its needle is really at.")
  print_row(["knots", "degrees", "feet"])
  var rng = random.new(1), next_reading = 0
  for tick in 0..=(homing_seconds + climb_seconds + 1) * tick_rate {
    if tick == next_reading {
      for needle, reading in readings(tick) { panel.show(needle, reading) }
      next_reading += 50 + rng.below(750)  // From 5 to 80 ms.
    }

    // With real hardware, these two lines are the timer's whole job.
    panel.tick(rig.sensors)
    rig.latch(panel.words)

    rig.needle(altitude).is_jammed = 10 * tick_rate <= tick < 10 * tick_rate + tick_rate / 2
    if tick % tick_rate == 0 and tick >= homing_seconds * tick_rate {
      now = readings(tick)
      print_row([airspeed, heading, altitude].map(needle => {
        "{now[needle].to_fixed(0)} -> {"{rig.needle(needle).position}".pad_start(4)}"
      }))
    }
  }

  Console.print(
    "The altimeter's sensor corrected {panel.slips_corrected(altitude).with_noun("slip", "slips")}."
  )
}
