# needles
This package moves the needles of a flight simulator's instrument panel. Each needle has a stepper motor, and all the motors hang on one chain of shift registers. You give the package readings whenever they come, and call it at each tick of one timer. It gives you the words to shift out, so that every needle glides to its reading within its motor's limits.

Nothing here has run on real motors yet. The package comes with a simulated *rig* to try it on.

## A first needle
Add the package to a Stet program with `stet add DIR cockpit/needles`, where DIR is this folder. This program moves an airspeed needle to 70 knots, and `stet run` prints `70 knots is at step 260`.

```stet
import cockpit/needles { Dial, Instrument, Mark, Motor, Panel }
import cockpit/needles/rig { Rig }

fn main() {
  // Limits are in steps and seconds.
  motor = Motor { coils: :six_state, max_speed: 1500, max_acceleration: 6000 }

  // Each mark is a reading and its step. The needle has 945 steps between its end stops.
  marks: List<Mark> = [(0.0, 10), (40.0, 50), (100.0, 470), (200.0, 930)]
  dial = Dial.with_stops(945, marks)
  var panel = Panel.new(10_000, [Instrument { motor, dial }])

  // The rig stands in for the shift registers, motors and sensors.
  var rig = Rig.new(10_000)
  rig.mount(motor, dial, position: 300)

  panel.show(0, 70.0)
  while not panel.is_settled(0) {
    // With real hardware, do this 10,000 times a second.
    panel.tick(rig.sensors)
    rig.latch(panel.words)
  }

  Console.print("70 knots is at step {rig.needle(0).position}")
}
```

Needles are numbered from 0, and needles.stet describes each of a panel's calls. To fly three instruments through a climbing turn and a jam, run `stet run demo/main.stet`.

## How it works
A stepper motor can't say where it is, so the driver keeps a *count* of its steps. A needle that's held or knocked *slips*, and its count is then wrong. It slips by whole *coil cycles*, which are the 4, 6 or 8 steps after which its motor's inputs repeat.

An *index sensor* is a switch that's on while the needle is over one spot. Each *pass* right across it tells the driver where the needle is, and corrects any slip. `slips_corrected` says how often that has happened.

*Homing* is how a needle first finds its place. It happens when a panel starts, and whenever you call `home`. A needle's `status` is `:homing`, and then `:homed`, or `:index_not_found` if it gave up looking for its sensor. Only a homed needle follows its readings, and has a `position`.

There are three kinds of dial. On each, the scale is a straight line between two marks, so give an uneven one as many as it needs.

| Kind | Made by | Its needle | How it homes |
|-|-|-|-|
| A *gauge* | `Dial.with_stops(span, marks, sensor)` | It stays between two end stops. The sensor is optional. | It runs slowly against the low stop, which is step 0. If it has a sensor, it then goes up until it passes that, or gives up 4 steps short of the high stop. |
| A *compass* | `Dial.compass(steps_per_turn, marks, sensor)` | It goes the short way around, and its readings wrap. | It turns until it passes its sensor. |
| An *altimeter* | `Dial.multi_turn(steps_per_turn, marks, sensor)` | It makes every turn. | It does the same, and is taken to start within half a turn of step 0, or of a step that you tell it. |

## Wiring and timing
- **Motors.** Each has 4 outputs, which follow the sequence that its `coils` names: `:full_step`, `:half_step`, or `:six_state` for X27-style gauge motors. Shift out the 32-bit `words` in order, highest bit first, and then latch them. Needle 0 gets the last 4 bits, so it's nearest, and any padding falls off the far end. Power the motors before the first tick.
- **Sensors.** Pass `tick` one byte for each word. Needle n's sensor is bit n % 8 of byte n / 8, and 1 means on.
- **Ticks.** The motors' limits only hold if you latch the words evenly, so don't send a burst to catch up after a late tick.
- **Readings.** If they arrive on another thread, queue them, and call `show` between ticks. It fails for NaN or an infinity.
- **Smoothing.** A needle trails its readings by about its Instrument's `smoothing`, plus the distance that it needs to brake. That's 100 ms unless you set it. Make it longer than the longest gap between your readings.

On one core of a shared Xeon, a tick of 48 moving needles takes 120 ns (220 ns without AVX-512), and a reading takes 90 ns. bench/main.stet times them on your machine.

## Telling an altimeter its turn
No sensor can count turns, so an altimeter that wasn't left near step 0 starts whole turns out. Call `home_from` with about the step that it's really at, counting all its turns. That may be what someone reads from the hands, or a saved `position`:

```stet
// Before you switch off, with the needle settled. Keep this in a file, say.
saved = panel.position(altimeter)

// At the next start.
panel = Panel.new(10_000, instruments)
if saved is some(step) { panel.home_from(altimeter, step) }
```

The step has to be less than half a turn from the truth. Leave half a coil cycle to spare, since the first tick may pull the needle that far. Once it's homed, it goes to its latest reading, or to step 0 if it has none. If its search fails, it goes back to that step, and keeps that turn for the next search.

## Trimming a needle
A pointer that's pressed on by hand ends up a few steps off. A *trim* is added to the step of every reading to make up for that. Show a reading that's marked on the face, and nudge the needle until it points there:

```stet
panel.show(0, 70.0)                   // It rests on step 260, which is a little below the mark.
panel.set_trim(0, 5)                  // Keep ticking, and it moves to 265.
panel.set_trim(0, panel.trim(0) - 1)  // Each trim replaces the last, so this makes it 264.
```

A trim can be up to half a turn either way, or half a gauge's span. Homing and measuring keep it, but a new panel's trims are all 0, so save yours and set them at each start.

- A sensor's numbers, `position` and the step for `home_from` have no trim taken off. So give an altimeter its saved position just as it was.
- A gauge still keeps 4 steps from its stops. With a trim under -6, this one's lowest readings all rest on step 4. If that matters, press the pointer on again.
- An altimeter with no reading waits at its trim. If that's about half a turn, tell it its saved position at the next start, or it may be out by a turn.

## Index sensors
Put a gauge's sensor near the middle of its scale. A `Sensor` has four numbers, all in steps:

| Field | What it means |
|-|-|
| `first`, `last` | It comes on when the needle is at any step from `first` to `last`, which is its width. |
| `hysteresis` | It stays on until the needle is more than this far outside those. The default is 0. |
| `tolerance` | Each place where it switches may be this far out either way, so it may flicker. The default is 0. |

A pulse from the sensor is a pass if its length is within twice the tolerance of the width plus the hysteresis. Any other is ignored as noise. With a tolerance, step 0 is taken to start a coil cycle, and the coils say just which step a pass means, so the needle is still exact.

A dial or `Panel.new` refuses a sensor unless it keeps to these limits:
- Its width is at least four times its tolerance, plus 2.
- With its hysteresis and tolerance at both ends, it's at least 8 steps from a stop, or covers less than half a turn.
- Its tolerance is at most 1 for `:full_step`, 2 for `:six_state` and 3 for `:half_step`. With any tolerance, a turn has to be whole coil cycles.

### Measuring a sensor
The panel can find a sensor's numbers for you. On a compass or an altimeter, that also needs a turn of whole coil cycles.

1. Give the dial any guess at its sensor that it accepts. With the motor powered and the needle free, call `measure`, and keep ticking. The needle slowly crosses its sensor three times each way, which takes this gauge 19 s. `home` or `home_from` cancels it.

   ```stet
   guess = Dial.with_stops(945, marks, Sensor { first: 468, last: 473 })
   var panel = Panel.new(10_000, [Instrument { motor, dial: guess }])
   panel.measure(0)
   while panel.measurement(0) is none {
     panel.tick(rig.sensors)
     rig.latch(panel.words)
   }
   ```

   The dial still has your guess afterwards. A gauge then homes only if all six pulses were within that guess's tolerance, and otherwise gives up where it stands. **Don't home it again until its dial is right,** or it can be driven into a stop. A compass or an altimeter homes as usual, which may well fail.
2. Look at `panel.measurement(0)`.

   | Outcome | What to do |
   |-|-|
   | `:measured(sensor)` | Note its four numbers. |
   | `:no_pulse` | In some crossing, the sensor didn't come on and go off. Check its wiring, that the needle moves, and that the sensor isn't right by a stop. |
   | `:nothing_fits` | It wanders too far for these coils, the needle slipped, or the sensor is outside the limits above. Steady it, move it, or change its width. |
3. **Give any real sensor a tolerance of at least 1,** even if it's measured as 0. Slow crossings can hide flicker, and a fast needle then counts false slips and rests on the wrong step. Measure it warm and cold too, and cover any drift. But give no more than you need, since more false pulses then fit, and one jam on the sensor can mislead the needle until its next pass.
4. If the sensor switches late, **the steps that the needle makes during the lag, plus the sensor's wander, must fit in the tolerance.** Otherwise lower the motor's `max_speed`, or the needle will count false slips and rest on the wrong step. With `:six_state`, a lag of 3 ms needs a `max_speed` of about 650, or 330 if the sensor also wanders by a step.
5. Make the dial again with those numbers, and a new panel. A compass or an altimeter has no stop to count from, so its result was shifted by whole coil cycles to be nearest your guess. Let it home and settle, and then fit its pointer, or trim it, to match the face.

To try this on the rig, set `rig.needle(0).sensor` to the real sensor. rig.stet describes that, and the faults that you can cause.

## Limitations
Where one of these leaves a needle reading wrong, it still says that it's `:homed`.

**Gauges**
- A gauge homes against its low stop, even if it has a sensor. Its motor has to bear stalling there, at a quarter of its top speed. One that was held on its way down may push against its high stop too.
- Nothing can check a gauge that has no sensor. If it's held or unpowered while it homes, it reads wrong and can be driven into its high stop.
- A gauge gets one pass as it homes, so one tick's dropout in its sensor can make it give up. Call `home` to try again.
- A sensor near a stop slows its gauge, to leave it room to brake after a slip. With one 8 steps from a stop, the gauge above takes 6 s to sweep, and not 0.9.

**Altimeters**
- A jam of over half a turn costs an altimeter whole turns until it's told its step, whether it's flying, homing or measuring. `home` alone doesn't help.
- An altimeter whose motor is powered late can end whole turns out, even if it was told its step.
- One that's switched off while it homes has no position to save, and its old saved step is stale. Read its step from the hands.

**Sensors**
- Homing trusts the dial, even if measuring has just found the sensor somewhere else. If the real pulse is about as long as the dial's, the needle reads wrong, and a gauge can be driven into a stop.
- No needle leaves its reading to check its sensor. Until a reading takes it past, one that has slipped reads wrong, and could be driven into a stop. A sensor that isn't between the trimmed marks may only ever be passed in homing.
- One pass is believed, however large the slip. So a false pulse of the right length can home a needle wrongly, or send one into a stop. A wider sensor makes that less likely.
- A needle that catches on its sensor as it homes, and springs back, can give such a pulse. It can't if the tolerance is 0, and the width plus the hysteresis is a whole number of coil cycles, or up to half a cycle more.

**Smoothness**
- Readings are rounded to steps, so a slow needle steps unevenly. At 9 steps a second, with readings 5 to 80 ms apart, steps come about 65 to 165 ms apart. A `smoothing` of 300 ms makes that about 100 to 125.
- A reading counts from when it arrives, so uneven delays on the way show as uneven steps. More smoothing helps.
- A compass that trails its readings by over half a turn goes backward. At 120 degrees a second, that happens with a `smoothing` of 2 s, and not with 1 s.

A needle's number, the size of `sensors` and the ranges of the settings are checked at run time, and a bad one panics.

## What's proved
`stet prove` proves these for a panel of any size, and for any readings, trims and sensor inputs. They say nothing about a call that panics.

They're about the words and the driver's count. The real needle only matches its count if it homed properly, any sensor is where its dial says, and it has had no slip or false pulse since its last pass.

- **Each needle keeps to its motor's limits.** That's true of its planned speed and acceleration, and the motor is always less than a step from the plan. After the first tick, no two steps come closer together than `max_speed` allows.
- **No step is lost in the words.** They move each motor by just the step that its needle made, and a homed needle counts that step. Spare outputs are off.
- **A homed gauge is kept off its stops.** No step toward a stop takes its count nearer to it than half a coil cycle, even just after a slip is corrected.
- **A homed needle arrives.** If its reading holds still and its sensor shows no slip, it comes to rest on exactly the step that was chosen, plus its trim, and stays there. A gauge stops 4 steps from a stop if that sum is any nearer.
- **A compass goes the short way, and an altimeter makes every turn.** A reading aims a settled compass at most half a turn away, and a moving one at most half a turn and a step from where it could stop. It never changes an altimeter's count.
- **Calls don't disturb needles.** A call for one needle changes nothing about another. A reading or trim for the step that a needle is already bound for leaves its motion alone. Trimming never changes a status, or counts as a slip.
- **A pass corrects a homed needle's count,** however wrong that was, except for whole turns. No other sensor input changes it. NOTES.md says exactly which pulses are passes.
- **A pulse from a sensor that keeps within its numbers is ignored, or means the real step,** except for whole turns. One that's made by going straight across isn't ignored. The needle mustn't slip during the pulse, and with a tolerance, a coil cycle has to start at the real step 0.
- **Homing is slow, and needs a pass.** The needle goes at a quarter of its top speed at most, or is braking to that. One that has a sensor is only ever homed by a pass. One that's homed stays so, and one that gives up stays still, until you home it, measure it or tell it its step.
- **An altimeter keeps the turn that it was told.** If that step is less than half a turn out, the needle doesn't slip and its sensor is like that, then its count is its real step when it's homed. If it gives up, its count is back at that step.
- **Measuring ends with an outcome,** if it's left to run, and counts no slip. An altimeter ends at the count where it began, or where the homing that it interrupted began. A gauge gives up, unless the outcome switches where its dial's sensor does, to within their two tolerances added together.
- **The sensor that's worked out from the recorded pulses fits them all,** with the least tolerance of any that the instrument would accept. One is found whenever there is one.
- **A tick always ends,** and neither `tick`, `show` nor `set_trim` allocates memory.

## What's only tested
`stet test` tries these on the rig, whose rotors have no inertia, and whose sensors switch at once unless a test delays them.

- The step that's chosen for a reading is the nearest one.
- A needle arrives in good time, and goes as fast as its limits allow.
- Homing ends, finds a sensor that works, and leaves the count matching the real needle. A gauge has slowed down before it meets its stop.
- A real pass gives the pulse that the driver looks for, so the real needle is right after a slip. With no hysteresis or tolerance, one jam on the sensor doesn't mislead it, though two can, until the next pass.
- Over a whole flight, a needle whose sensor wanders or lags within its tolerance rests exactly on its readings, and counts no false slip.
- Measuring records the right pulses from any start, and so gives the real sensor's numbers. A real altimeter then keeps its turn. A gauge homes just when all six pulses were within its dial's tolerance.
- A steady change is shown evenly to within a step, at 500 to 10,000 ticks a second. With any motor, at 1,000 ticks a second or more, evenly spaced readings of whole steps give steps that are even to within 1% and a tick.
- A trim moves a needle just as a new reading would.
- Each needle of a panel does just what it would do alone, tick for tick.
- No allowed settings, readings, trims or sensor inputs cause a panic.
