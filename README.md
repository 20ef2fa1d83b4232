# needles
Moves a cockpit's stepper-driven instrument needles from one timer, through one chain of shift registers. Give it readings whenever they come. Each tick gives you one list of words to shift out.

Add it to a Stet program with `stet add DIR cockpit/needles`, where DIR is this folder.

```stet
import cockpit/needles { Dial, Instrument, Motor, Panel }
import cockpit/needles/rig { Rig }

fn main() {
  // Limits are in steps and seconds. Each mark is a reading and its step.
  motor = Motor { coils: :six_state, max_speed: 1500, max_acceleration: 6000 }
  dial = Dial.with_stops(945, [(0.0, 10), (40.0, 50), (100.0, 470), (200.0, 930)])
  var panel = Panel.new(10_000, [Instrument { motor, dial }])

  // A Rig stands in for the shift registers, motors and sensors.
  var rig = Rig.new(10_000)
  rig.mount(motor, dial, position: 300)

  panel.show(0, 70.0)
  while not panel.is_settled(0) {
    // Do this 10,000 times a second.
    panel.tick(rig.sensors)
    rig.latch(panel.words)
  }

  Console.print("70 knots is at step {rig.needle(0).position}")  // 260
}
```

demo/main.stet flies three instruments through a climbing turn and a jam. Build it with `stet build demo/main.stet -o tmp/demo`, and run `tmp/demo`.

## Dials
Between two marks the scale is a straight line, so give an uneven dial as many as it needs.

| Dial | Its needle | How it homes |
|-|-|-|
| `Dial.with_stops(span, marks, sensor)` | Stays between two end stops. The sensor is optional. | It runs slowly against the low stop, which is step 0. If it has a sensor, it then goes slowly up until it passes that. |
| `Dial.compass(steps_per_turn, marks, sensor)` | Goes the short way around. Readings wrap. | It turns until it passes its sensor. |
| `Dial.multi_turn(steps_per_turn, marks, sensor)` | Makes every turn, as on an altimeter. | The same, taking it to have started within half a turn of step 0, or of the step that you tell it. |

A gauge with a sensor is only homed by that pass on the way up, which sets its count and isn't counted as a slip. If none has come when its count is 4 steps short of the high stop, it stops there with `:index_not_found`. One that was held while it ran down may have pushed against the high stop by then, at homing speed.

Nothing can check a gauge that has no sensor. If it's held or unpowered while it homes, it still says `:homed`, reads wrong and can be driven into its high stop. So power the motors before the first tick.

Only you can know which turn an altimeter is on. Tell it with `home_from`, giving about the step that it's really at, counting all its turns. That may be what someone reads from the hands, or a saved `position`:

```stet
// Before you switch off, with the needle settled. Keep this in a file, say.
saved = panel.position(altimeter)

// At the next start.
panel = Panel.new(10_000, instruments)
if saved is some(step) { panel.home_from(altimeter, step) }
```

It homes on its sensor, and goes to its latest reading. If the step was less than half a turn from the truth, it ends exactly right, with no slip counted. If the search fails, it goes back to that step, and keeps that turn for the next search. One that's never told is out by whole turns, unless it was left near step 0.

`Sensor { first, last }` is an index sensor that's on from step `first` to step `last`. Measure it exactly: a pulse of any other width is ignored as noise. Each time that a needle passes right over its sensor, any slip is corrected. Put a gauge's sensor near the middle of its scale.

## The panel
| Call | What it does |
|-|-|
| `Panel.new(tick_rate, instruments)` | Numbers the needles from 0, and starts homing them. |
| `show(needle, reading)` | Sets a new target. It fails for NaN or an infinity. |
| `tick(sensors)` | Advances every needle, and builds `words`. |
| `home(needle)` | Homes a needle again. |
| `home_from(needle, step)` | Homes an altimeter, taking it to be near that step now, whatever its status or speed. It fails for a gauge or a compass, and changes nothing. |
| `status(needle)` | Is `:homing`, `:homed` or `:index_not_found`. |
| `position(needle)`, `is_settled(needle)`, `slips_corrected(needle)` | Say how a needle is doing. |

A needle glides between readings, and trails them by about its Instrument's `smoothing`, which is 100 ms unless you set it, plus the distance that it needs to brake. Make `smoothing` longer than the longest gap between your readings.

Time is counted in ticks, so the limits hold if the words are latched evenly. After a late tick, don't send a burst to catch up. If readings arrive on another thread, queue them, and call `show` between ticks.

## Limitations
- **A gauge homes against its low stop,** even if it has a sensor. Its motor has to bear stalling there, at a quarter of its top speed.
- **No needle leaves its reading to check its sensor.** Until a reading takes it past, one that has slipped reads wrong, and could be driven into a stop. A sensor that isn't between the marks may only ever be passed in homing.
- **An altimeter doesn't count passes.** A jam of over half a turn, in flight or in a search, still costs it whole turns until it's told its step. `home` alone doesn't help.
- **One pass is believed, however large the slip.** A false pulse of just the sensor's width looks like a pass, so it can home a needle wrongly, or send one into a stop. A wider sensor makes that less likely. A needle that catches on its sensor and springs back can give that pulse as it homes, unless the width is a whole number of coil cycles (4, 6 or 8 steps), or up to half a cycle more.
- **A sensor near a stop slows its gauge,** to leave it room to brake after a slip. With a sensor 8 steps from a stop, the gauge above takes 6 s to sweep, and not 0.9.
- **Readings are rounded to steps,** so a slow needle steps unevenly, and more smoothing evens it out. At 9 steps a second, with readings 5 to 80 ms apart, steps come 68 to 165 ms apart. A `smoothing` of 300 ms makes that 98 to 124.

## Wiring
- **Motors.** Each has 4 outputs, one for each of its inputs, in the sequence that its `coils` names: `:full_step`, `:half_step`, or `:six_state` for X27-style gauge motors. Shift out the 32-bit `words` in order, highest bit first, and latch. Needle 0 gets the last 4 bits, so it's nearest, and any padding falls off the far end.
- **Sensors.** Pass `tick` one byte for each word. Needle n's sensor is bit n % 8 of byte n / 8, and 1 means on.

## Speed
Eight needles advance at once in a vector, and make one word. On one core of a recent Xeon, a tick of 48 moving needles takes 45 ns (85 ns without AVX-512), and a reading 26 ns. bench/main.stet runs an hour of that at 20,000 ticks a second, in under 4 seconds.

## What's proved
These hold for a panel of any size, and for any readings and sensor inputs. They're about the words, and the driver's own count of each needle's motion, which the motor's step is always less than one step from. The real needle only matches that count if it homed properly, and has had no slip or false pulse since it last passed its sensor. The proofs say nothing about a call that panics.
- **Settings.** Each needle has its own instrument's motor, dial and smoothing time, and keeps them. A dial has the marks, travel and sensor that you gave it. `Panel.new` only refuses a motor that's too slow to speed up for the tick rate.
- **Limits.** A needle's speed, and its change in speed in a tick, stay within its motor's limits. After the first tick, its 4 bits in the words never change twice within 1 / `max_speed`.
- **No lost steps.** Each tick's words hold every motor's coil pattern where Wiring says, and spare outputs are off. A pattern moves through its sequence by just the step that its needle made. A homed needle counts that step.
- **End stops.** A homed needle stays homed until you home it again or tell it its step, and a gauge stays from step 0 to `span`. A real stop may be up to half a coil cycle inside those, and no step toward a stop takes the needle past there, even just after a slip is corrected.
- **Arrival.** A homed needle whose reading holds still comes to rest on exactly the step that was chosen for it, and stays there. If its sensor shows a slip on the way, that starts again from the corrected count. Other needles' readings don't disturb it, and nor does the same reading again.
- **Turns.** `show` aims a compass that has settled at most half a turn away, and a moving one at most half a turn and a step from where it could stop. It never changes an altimeter's count, so the needle has every turn still to make.
- **Slips.** When a homed needle's sensor comes on, stays on for just its width in steps, and goes off, the count is set to the step beyond the sensor, however wrong it was. Those steps mustn't be against the way that the needle came in. On a dial with no stops that's give or take whole turns, and an altimeter's count changes by at most half a turn. No other sensor input changes a homed needle's count, or `slips_corrected`.
- **Homing.** A needle that's homing goes at a quarter of its top speed at most, or is braking to that. A gauge's run down ends at the start of a coil cycle, and that's counted as step 0. From there it only goes up until it's homed, and if it gives up, its count is 4 steps short of `span`. Finding its sensor changes an altimeter's count by at most half a turn. One that's homed again and gives up is back at the count where it began, and one with no reading is sent to where it was taken to start.
- **Homed by a pass.** A needle with a sensor is only ever homed by a pulse like the one under Slips, and a gauge never on its run down. That sets its count in the same way, and leaves `slips_corrected` alone.
- **Giving up.** A needle with `:index_not_found` keeps that status, and its motor stays still, until you home it or tell it its step.
- **Telling an altimeter.** `home_from` starts it homing with that step as its count, and one that then gives up is back there. The call changes no needle's speed, coils or reading, and nothing about any other needle. It fails just for a gauge or a compass, and then changes nothing. If the step is less than half a turn from the truth, the needle doesn't slip and its sensor reads true, then when it's homed, its count is its real step.
- `tick` always ends, and neither it nor `show` allocates.

## What's only tested
The tests of real needles use the simulated rig, whose rotors have no inertia, and whose sensors switch at once, on exact steps. Nothing has run on real motors.
- That the step that's chosen for a reading is the nearest one. It's compared with exact arithmetic.
- That homing ends, and that it finds a sensor that works. Except for an altimeter that was told its step, that the count then matches the real needle, even for a gauge with a sensor that was held. That a gauge has slowed down before it meets its stop.
- That a real pass over a sensor gives the pulse that the driver looks for, and so that the real needle is right after a slip. One jam on the sensor doesn't mislead it, though two can, until the next pass.
- That a steady change is shown evenly to within a step either way, at 500 to 10,000 ticks a second, and how far the needle trails it.
- That a needle goes as fast as its limits allow, where the tick rate is high enough to reach them. NOTES.md says how they're rounded.
- That each needle of a panel does just what it would do alone, even while it's homing.
- That no settings, readings or sensor inputs cause a panic.

A needle's number, the size of `sensors`, and the ranges of tick rates, steps, motor limits and smoothing are checked at run time, and a bad one panics.
