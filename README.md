# needles
Moves a cockpit's stepper-driven instrument needles from one timer, through one chain of shift registers. Give it readings whenever they come. Each tick gives you one list of words to shift out.

Add it to a Stet program with `stet add DIR cockpit/needles`, where DIR is this folder.

```stet
import cockpit/needles { Dial, Instrument, Motor, Panel }
import cockpit/needles/rig { Rig }

fn main() {
  // Limits are in steps and seconds. Each mark is a reading and its step.
  motor = Motor { coils: :six_state, max_speed: 1500, max_acceleration: 6000 }
  dial = Dial.with_stops(945, [(0.0, 10), (40.0, 50), (100.0, 470), (200.0, 930)])
  var panel = Panel.new(10_000, [Instrument { motor, dial }])

  // A Rig stands in for the shift registers, motors and sensors.
  var rig = Rig.new(10_000)
  rig.mount(motor, dial, position: 300)

  panel.show(0, 70.0)
  while not panel.is_settled(0) {
    // Do this 10,000 times a second.
    panel.tick(rig.sensors)
    rig.latch(panel.words)
  }

  Console.print("70 knots is at step {rig.needle(0).position}")  // 260
}
```

demo/main.stet flies three instruments through a climbing turn and a jam. Build it with `stet build demo/main.stet -o tmp/demo`, and run `tmp/demo`.

## Dials
Between two marks the scale is a straight line, so give an uneven dial as many as it needs.

| Dial | Its needle | How it homes |
|-|-|-|
| `Dial.with_stops(span, marks, sensor)` | Stays between two end stops. The sensor is optional. | It runs slowly against the low stop, which is step 0. If it has a sensor, it then goes slowly up until it passes that. |
| `Dial.compass(steps_per_turn, marks, sensor)` | Goes the short way around. Readings wrap. | It turns until it passes its sensor. |
| `Dial.multi_turn(steps_per_turn, marks, sensor)` | Makes every turn, as on an altimeter. | The same, taking it to have started within half a turn of step 0, or of the step that you tell it. |

A gauge with a sensor is only homed by that pass on the way up, which sets its count and isn't counted as a slip. If none has come when its count is 4 steps short of the high stop, it stops there with `:index_not_found`. One that was held while it ran down may have pushed against the high stop by then, at homing speed.

Nothing can check a gauge that has no sensor. If it's held or unpowered while it homes, it still says `:homed`, reads wrong and can be driven into its high stop. So power the motors before the first tick.

Only you can know which turn an altimeter is on. Tell it with `home_from`, giving about the step that it's really at, counting all its turns. That may be what someone reads from the hands, or a saved `position`:

```stet
// Before you switch off, with the needle settled. Keep this in a file, say.
saved = panel.position(altimeter)

// At the next start.
panel = Panel.new(10_000, instruments)
if saved is some(step) { panel.home_from(altimeter, step) }
```

It homes on its sensor, and goes to its latest reading. If the step was less than half a turn from the truth, it ends exactly right, with no slip counted. If the search fails, it goes back to that step, and keeps that turn for the next search. One that's never told is out by whole turns, unless it was left near step 0. The first tick's coils may pull a needle by up to half a cycle, so leave that much to spare.

## Trimming a needle
A pointer that's pressed on by hand ends up a few steps off. Show a reading that's marked on the face, and nudge the needle while you watch it, until it points there:

```stet
panel.show(0, 70.0)                   // It rests on step 260, which is a little below the mark.
panel.set_trim(0, 5)                  // Keep ticking, and it moves to 265.
panel.set_trim(0, panel.trim(0) - 1)  // Each trim replaces the last, so this makes it 264.
```

The trim is added to the step of every reading, and to where the needle waits for its first. Nothing is homed again, and no other needle is disturbed. A trim of more than half a turn either way, or half a gauge's span, fails with `TrimTooLarge`.

A new panel's trims are all 0, so save yours, and set them at each start:

```stet
// Once the needles match their faces. Keep these in a file, say.
trims = List.filled_by(panel.size(), needle => panel.trim(needle))

// At the next start. Each needle goes to its trimmed step once it's homed.
panel = Panel.new(10_000, instruments)
for needle, trim in trims { panel.set_trim(needle, trim) }
```

- **The sensor hasn't moved.** Its numbers, a measurement, `position` and the step for `home_from` have no trim taken off. The needle above has a `position` of 264. Give an altimeter its saved position just as it was.
- **A gauge still keeps 4 steps from its stops.** A reading that a trim would take nearer stays there, and the others get the whole trim. The gauge above has a mark at step 10, so with a trim under -6, its lowest readings all rest on step 4. If that matters, press the pointer on again.
- **An altimeter with no reading waits at its trim,** and not at step 0. If that's about half a turn, tell it its saved position at the next start, or it may be out by a turn.

## Index sensors
Each time that a needle passes right over its sensor, any slip is corrected. Put a gauge's sensor near the middle of its scale. A `Sensor` has four numbers, all in steps:

| Field | What it means |
|-|-|
| `first`, `last` | It comes on when the needle is at any step from `first` to `last`. |
| `hysteresis` | Once on, it stays on until the needle is more than this far outside those. It's 0 unless you give it. |
| `tolerance` | Each place where it switches may be this far out either way, differently at every tick, so it may flicker. It's 0 unless you give it. |

A pulse is a pass if its length is within twice the tolerance of the width plus the hysteresis. Any other is ignored as noise. A motor only slips by whole coil cycles, of 4, 6 or 8 steps. So with any tolerance, step 0 is taken to start a cycle, and the coils say just which step a pass means. The needle is still exact.

| What's refused | By | With |
|-|-|-|
| A width under four times the tolerance, plus 2 | The dial | `:sensor_too_narrow` |
| A sensor that's under 8 steps from a stop, counting hysteresis and tolerance | The dial | `:sensor_too_near_stop` |
| One that covers half a turn or more, counting those at both ends | The dial | `:sensor_too_wide` |
| A tolerance of half a coil cycle or more. The most is 1 for `:full_step`, 2 for `:six_state` and 3 for `:half_step`. | `Panel.new` | `ToleranceTooLarge` |
| Any tolerance, if a turn isn't whole coil cycles | `Panel.new` | `TurnNotWholeCycles` |

### From an unmeasured sensor to a working dial
1. Give the dial a guess at its sensor. Any that it accepts will do.
2. With the motor powered and the needle free, measure it. This gauge takes 19 s.

   ```stet
   guess = Dial.with_stops(945, marks, Sensor { first: 468, last: 473 })
   var panel = Panel.new(10_000, [Instrument { motor, dial: guess }])
   panel.measure(0)
   while panel.measurement(0) is none {
     panel.tick(rig.sensors)
     rig.latch(panel.words)
   }
   ```

   The needle crosses its sensor three times each way, at homing speed, and each crossing's longest pulse counts. A gauge first runs against its low stop, and then turns round 4 steps from each. Its dial still has your guess afterwards.

   A gauge then homes only if all six pulses began and ended where your guess would switch, to within its tolerance. Otherwise it gives up where it stands, with `:index_not_found`. **Don't home it again until its dial is right.** `home` trusts the dial, as a new panel does, so a wrong guess can drive the needle into a stop. A compass or an altimeter homes as usual, which may well fail.
3. Look at `panel.measurement(0)`.

   | Outcome | What to do |
   |-|-|
   | `:measured(sensor)` | Note its four numbers. They fit all the pulses, with the least tolerance possible. |
   | `:no_pulse` | In some crossing, the sensor didn't come on and go off. Check its wiring, that the needle moves, and that the sensor isn't right by a stop. |
   | `:nothing_fits` | It wanders too far for these coils, the needle slipped, or the table above would refuse the sensor. Steady it, move it, or change its width. |
4. **Give any real sensor a tolerance of at least 1,** even if it's measured as 0. Slow crossings can hide flicker, however often you measure, and with no tolerance a fast needle then counts false slips and rests on the wrong step. Measure it warm and cold too, and raise the tolerance further to cover any drift that you see.

   A sensor that switches late has a limit. **The steps that the needle makes during the lag, plus the sensor's wander, must fit in the tolerance.** If the largest that your coils allow isn't enough, lower the motor's `max_speed`, or the needle will count false slips and rest on the wrong step. A lag of 3 ms is up to 5 steps at 1,500 steps a second, and `:six_state` allows 2. So that sensor needs a `max_speed` of about 650, or 330 if it also wanders by a step.
5. Make the dial again with those numbers, and a new panel.

   ```stet
   dial = Dial.with_stops(945, marks, Sensor { first: 441, last: 460, hysteresis: 7, tolerance: 1 })
   panel = Panel.new(10_000, [Instrument { motor, dial }])
   ```
6. A gauge is now done. A compass or an altimeter has no stop to count from, so its result is shifted by whole coil cycles, to put `first` nearest your guess, or lower on a tie. That decides where step 0 points. So let it home and settle, and then fit its pointer, or trim it, to match the face.

**Tolerance has a cost,** so beyond 1, give no more than you need. More false pulses fit: with a tolerance of 2, nine lengths do, and not one. And one jam on the sensor may mislead the needle, by whole coil cycles, until its next pass.

To try all this on the rig, set `rig.needle(0).sensor` between any two ticks. That real sensor has hysteresis, but switches on exact steps, so change it to make it wander. `rig.needle(0).alignment` is the real step at which a coil cycle starts. That's 0 for a dial with stops or a tolerance, and otherwise where the needle was mounted.

## The panel
| Call | What it does |
|-|-|
| `Panel.new(tick_rate, instruments)` | Numbers the needles from 0, and starts homing them. |
| `show(needle, reading)` | Sets a new target. It fails for NaN or an infinity. |
| `set_trim(needle, steps)` | Replaces a needle's trim, whatever its status or speed. A homed needle sets off at once, and any other once it's homed. It fails for over half a turn or span, and changes nothing. |
| `trim(needle)` | Gives the trim, which is 0 at first. Homing, `home_from` and measuring keep it. |
| `tick(sensors)` | Advances every needle, and builds `words`. |
| `home(needle)` | Homes a needle again, forgetting any pulse that's under way. |
| `home_from(needle, step)` | Homes an altimeter, taking it to be near that step now, whatever its status or speed. It fails for a gauge or a compass, and changes nothing. |
| `measure(needle)` | Measures a needle's sensor, whatever its status or speed, and then homes it. It's `:homing` throughout. A gauge gives up instead of homing, unless it found its sensor where its dial says. The call fails, and changes nothing, if there's no sensor or a turn isn't whole coil cycles. |
| `measurement(needle)` | Is none until measuring ends, and then its outcome. Measuring again clears it. `home` or `home_from` meanwhile cancels measuring, with no outcome. |
| `status(needle)` | Is `:homing`, `:homed` or `:index_not_found`. |
| `position(needle)`, `is_settled(needle)`, `slips_corrected(needle)` | Say how a needle is doing. |

A needle glides between readings, and trails them by about its Instrument's `smoothing`, which is 100 ms unless you set it, plus the distance that it needs to brake. Make `smoothing` longer than the longest gap between your readings. The glide is as even with a quick motor as with a slow one, at 1,000 ticks a second or more.

Time is counted in ticks, so the limits hold if the words are latched evenly. After a late tick, don't send a burst to catch up. If readings arrive on another thread, queue them, and call `show` between ticks.

## Limitations
- **A gauge homes against its low stop,** even if it has a sensor. Its motor has to bear stalling there, at a quarter of its top speed.
- **Homing trusts the dial,** on a new panel and after `home`, even if measuring has just found the sensor somewhere else. If the real sensor's pulse is about as long as the dial's, the needle says `:homed` and reads wrong, and a gauge can be driven into a stop.
- **No needle leaves its reading to check its sensor.** Until a reading takes it past, one that has slipped reads wrong, and could be driven into a stop. A sensor that isn't between the marks, as they're trimmed, may only ever be passed in homing.
- **An altimeter doesn't count passes.** A jam of over half a turn, in flight, in a search or in measuring, still costs it whole turns until it's told its step. `home` alone doesn't help.
- **One pass is believed, however large the slip.** A false pulse of the right length looks like a pass, so it can home a needle wrongly, or send one into a stop. A wider sensor makes that less likely. A needle that catches on its sensor and springs back can give that pulse as it homes, unless there's no tolerance, and the width plus the hysteresis is a whole number of coil cycles, or up to half a cycle more. Other widths are accepted too.
- **A sensor near a stop slows its gauge,** to leave it room to brake after a slip. With a sensor 8 steps from a stop, the gauge above takes 6 s to sweep, and not 0.9.
- **Readings are rounded to steps,** so a slow needle steps unevenly, and more smoothing evens it out. At 9 steps a second, with readings 5 to 80 ms apart, steps come about 65 to 165 ms apart. A `smoothing` of 300 ms makes that about 100 to 125.

## Wiring
- **Motors.** Each has 4 outputs, one for each of its inputs, in the sequence that its `coils` names: `:full_step`, `:half_step`, or `:six_state` for X27-style gauge motors. Shift out the 32-bit `words` in order, highest bit first, and latch. Needle 0 gets the last 4 bits, so it's nearest, and any padding falls off the far end.
- **Sensors.** Pass `tick` one byte for each word. Needle n's sensor is bit n % 8 of byte n / 8, and 1 means on.

## Speed
Eight needles advance at once in a vector, and make one word. On one core of a shared Xeon, a tick of 48 moving needles takes 120 ns (220 ns without AVX-512), and a reading 90 ns. bench/main.stet runs an hour of that at 20,000 ticks a second, in under 10 seconds.

## What's proved
These hold for a panel of any size, and for any readings, trims and sensor inputs. They say nothing about a call that panics.

They're about the words, and the *count*, which is the step where the driver takes a needle to be. The real needle only matches its count if it homed properly, any sensor is where its dial says, and it has had no slip or false pulse since it last passed that. Otherwise it can say `:homed`, read wrong and be driven into a stop. That goes for a dial that still has your guess at its sensor, if you home it without measuring, or again afterwards.
- **Settings.** Each needle has its own instrument's motor, dial and smoothing time, and keeps them. A dial has the marks, travel and sensor that you gave it. `Panel.new` only refuses a motor that's too slow to speed up for the tick rate, or a tolerance as under Index sensors. A dial's sensor keeps to the rules there.
- **Limits.** A needle's planned speed, and the change in that in a tick, stay within its motor's limits. The motor is always less than one step from that plan. After the first tick, its 4 bits in the words never change twice within 1 / `max_speed`.
- **No lost steps.** Each tick's words hold every motor's coil pattern where Wiring says, and spare outputs are off. A pattern moves through its sequence by just the step that its needle made. A homed needle counts that step.
- **End stops.** A homed needle stays homed until you home it again, measure it or tell it its step, and a homed gauge's count stays from 0 to `span`. A real stop may be up to half a coil cycle inside those, and no step toward a stop takes the count past there, even just after a slip is corrected.
- **Arrival.** A homed needle whose reading holds still comes to rest on exactly the step that was chosen for it, plus its trim, and stays there. On a gauge, it stops 4 steps from a stop if that sum is any nearer. If its sensor shows a slip on the way, that starts again from the corrected count. Other needles' readings don't disturb it, and nor does a reading or trim for the step that it's already bound for, even from the other side of a compass's north. How soon it arrives is only tested.
- **Turns.** `show` aims a compass that has settled at most half a turn away, and a moving one at most half a turn and a step from where it could stop. It never changes an altimeter's count, so the needle has every turn still to make.
- **Trims.** A trim is 0 at first, and only `set_trim` changes it. That fails just for over half a turn or span. If it fails, or the trim is the same, it changes nothing. It never changes a needle's status, slips, speed, coils, reading or measurement, or anything about another needle. It only changes a count by a compass's whole turns. A homed needle is aimed at its new step at once, by the rules under Turns.
- **Slips.** When a homed needle's sensor comes on, stays on for the length of a pass, and goes off, the count is set to the step beyond the hysteresis, however wrong it was. Those steps mustn't be against the way that the needle came in. With a tolerance, it's set to the step within that which agrees with the coils, if there is one. On a dial with no stops that's give or take whole turns, and an altimeter's count changes by at most half a turn. No other sensor input changes a homed needle's count, or `slips_corrected`.
- **Real sensors.** Take a sensor that keeps within its dial's numbers, and a needle that doesn't slip while that's on. However the sensor flickers, and wherever the needle turns, each pulse is ignored or means just the real step, give or take whole turns. A homed needle never ignores one that's made by going straight across. With a tolerance, that takes a coil cycle to start at the real step 0.
- **Homing.** A needle that's homing goes at a quarter of its top speed at most, or is braking to that. A gauge's run down ends at the start of a coil cycle, and that's counted as step 0. From there, unless it's measuring, it only goes up until it's homed, and if it gives up, its count is 4 steps short of `span`.
- **Homing an altimeter.** Finding its sensor changes its count by at most half a turn. If it's homed again and gives up, it's back at the count where it began. With no reading or trim, it goes to the step where a new panel takes it to start, even if you've told it another.
- **Homed by a pass.** A needle with a sensor is only ever homed by a pulse like the one under Slips, and a gauge never on its run down. That sets its count in the same way, and leaves `slips_corrected` alone.
- **Giving up.** A needle with `:index_not_found` keeps that status, and its motor stays still, until you home it, measure it or tell it its step.
- **Telling an altimeter.** `home_from` starts it homing with that step as its count, and if it then gives up, it's back at that count. The call changes no needle's speed, coils or reading, and nothing about any other needle. It fails just for a gauge or a compass, and then changes nothing. If the step is less than half a turn from the truth, the needle doesn't slip and its sensor is as under Real sensors, then when it's homed, its count is its real step. That holds even if it's measured on the way. Any pull from the first tick's coils comes out of that half turn.
- **Measuring.** `measure` fails just for the two reasons given, and then changes nothing. Otherwise it changes no needle's speed, coils, count or reading, and nothing about any other needle. Left to run, measuring ends with an outcome, whatever the sensor does. The needle is homing until then, and counts no slip. After a gauge's run down, no step toward a stop takes its count nearer than 4 steps to it. An altimeter ends at the count where it began, or where the homing that it interrupted began. `home` and `home_from` cancel it, with no outcome.
- **After measuring.** A compass or an altimeter goes on homing. A gauge gives up, with its count 4 steps from a stop, unless the outcome is a sensor that switches where its dial's does, to within their two tolerances added together. That it homes just when all six pulses are within the dial's tolerance is only tested.
- **The fit.** Measuring records the lowest and highest steps at which the sensor came on and went off, going each way. The sensor that's worked out from those fits them all, is one that the instrument accepts, is shifted by coil cycles as under Index sensors, and has the least tolerance of any such sensor. One is found whenever there is one. Recording those steps, and passing the answer on to `measurement`, are only tested.
- `tick` always ends, and neither it, `show` nor `set_trim` allocates.

## What's only tested
The tests of real needles use the simulated rig, whose rotors have no inertia, and whose sensors switch at once unless a test delays them. Nothing has run on real motors.
- That the step that's chosen for a reading is the nearest one. It's compared with exact arithmetic.
- That homing ends, and that it finds a sensor that works. Except for an altimeter that was told its step, that the count then matches the real needle, even for a gauge with a sensor that was held. That a gauge has slowed down before it meets its stop.
- That a real pass over a sensor gives the pulse that the driver looks for, and so that the real needle is right after a slip. With no hysteresis or tolerance, one jam on the sensor doesn't mislead it, though two can, until the next pass.
- That over a whole flight, a needle whose sensor wanders within its numbers homes, rests exactly on its readings, and counts no slip unless it has slipped.
- That a gauge with a late sensor is still exact, if the steps of its lag and its wander fit in the tolerance.
- That measuring crosses the sensor three times each way from any start, keeps each crossing's longest pulse, and so gives the real sensor's numbers. That a real altimeter then keeps its turn, and a real gauge reads exactly or gives up, wherever its sensor is.
- That a steady change is shown evenly to within a step either way, at 500 to 10,000 ticks a second, and how far the needle trails it. That with any motor, at 1,000 ticks a second or more, evenly spaced readings of whole steps give steps that are even to within 1% and a tick.
- That a needle goes as fast as its limits allow, where the tick rate is high enough to reach them. NOTES.md says how they're rounded.
- That a trim moves a needle just as a new reading would, tick for tick, and moves where it waits for its first. That a long flight with no trims or smoothing, in which no gauge slips while it's measuring, gets the words that it did before there were trims.
- That each needle of a panel does just what it would do alone, even while it's homing or measuring.
- That no settings, readings, trims or sensor inputs cause a panic.

A needle's number, the size of `sensors`, and the ranges of tick rates, steps, hysteresis, tolerance, motor limits and smoothing are checked at run time, and a bad one panics.
