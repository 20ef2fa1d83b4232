// Times the driver on an hour of flight with 48 needles, at 20,000 ticks and 60 readings a second.
import needles { Dial, Instrument, Motor, Panel }

const tick_rate = 20_000
const needle_count = 48
const ticks_per_reading = tick_rate / 60
const rounds = 3600 * 60

fn main() {
  motor = Motor { coils: :six_state, max_speed: 1500, max_acceleration: 6000 }
  dial = Dial.with_stops(945, [(0.0, 10), (40.0, 50), (100.0, 470), (160.0, 800), (200.0, 930)])
  var panel = Panel.new(tick_rate, List.filled(needle_count, Instrument { motor, dial }))
  sensors = List.filled(panel.words.size, u8(0))

  var readings = [0.0; needle_count], showing = 0s, ticking = 0s, checksum: u32 = 0
  for round in 0..rounds {
    for needle in 0..needle_count {
      readings[needle] = 100.0 + 90.0 * (F64(round * (needle + 20)) / 4000.0).sin()
    }

    start = Clock.monotonic()
    for needle, reading in readings { panel.show(needle, reading) }
    shown = Clock.monotonic()
    for _ in 0..ticks_per_reading {
      panel.tick(sensors)
      checksum +%= panel.words[0]
    }

    showing += shown - start
    ticking += Clock.monotonic() - shown
  }

  Console.print("{ticking.micros() * 1000 / (rounds * ticks_per_reading)} ns a tick")
  Console.print("{showing.micros() * 1000 / (rounds * needle_count)} ns a reading")
  Console.print("{showing + ticking} for the hour, with checksum {checksum.hex(8)}")
}
