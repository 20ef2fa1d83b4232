# Notes

## Open questions
None.

## Rules that must always hold
1. No needle goes faster, or changes speed more sharply, than its motor allows, even when its target reverses.
2. Once homed, a needle with end stops is never driven into them.
3. A steady reading brings its needle to exactly the calibrated step plus its trim, where it stays. On a gauge, that's never nearer than 4 steps to a stop.
4. A compass goes the short way around, and an altimeter makes every full turn.
5. No step is lost: each tick's words move each motor by just the step that the driver counted.
6. A needle that has slipped is right again once it has passed its index sensor.
7. A reading that changes steadily moves its needle steadily, however unevenly the readings arrive, and however quick the motor.
8. A needle with a sensor is only ever homed by passing it, which the driver knows by the pulse alone.
9. An altimeter that's told its step to within less than half a turn, and doesn't slip, ends exactly on its reading.
10. Nothing that's done to one needle disturbs another.
11. While its sensor keeps within its dial's numbers, a needle that doesn't slip homes, rests exactly on its readings, and counts no slip.
12. With such a sensor, one that has slipped is exactly right after going straight across it.
13. Measuring breaks no motor's limits, disturbs no other needle, counts no slip, costs an altimeter no turn, and always ends.
14. Trimming a needle never changes its status, and never counts as a slip.
15. Measuring never leaves a gauge homed by a sensor that it found to be somewhere else.
16. A reading or trim for the step that a needle is already bound for doesn't disturb it.
17. A program that never trims gets the same words as it did before there were trims, except as rules 7, 15 and 16 need.

## Other rules
- A reading beyond a dial's marks stays at the end of its scale. One between two steps goes to the nearer.
- A reading that's given during homing is shown once the needle is homed. With none, an altimeter goes to step 0, and any other needle to its lowest mark, plus its trim.
- A trim above 0 is toward higher steps, even on a scale that runs backward. If a span or a turn is odd, the largest trim is half of it, rounded down.
- Steps that are whole turns apart are the same step on a compass, but not on an altimeter. Beside a gauge's stop, many readings and trims may be for the same step.
- A move with smoothing takes its whole smoothing time, however short it is. With none, a needle goes as fast as its limits allow.
- A compass's short way is measured from where it could stop, so a fast one may carry on around. Exactly half a turn is made toward higher steps.
- A step falls on a tick, so the top speed is rounded down to one step in a whole number of ticks. A needle takes at least 256 ticks to reach that speed.
- Marks must be at least 4 steps from the end stops, and a sensor at least 8, counting its hysteresis and tolerance at both ends. A sensor near a stop lowers the needle's top speed, so that it can brake in time after finding a slip.
- A sensor's width must be at least four times its tolerance, plus 2. With its hysteresis and tolerance at both ends, it must cover less than half a turn. A width that allows a spring back is accepted.
- A tolerance must be under half a coil cycle, and needs a turn of whole coil cycles.
- A pulse is a pass if its length is within twice the tolerance of the width plus the hysteresis, and isn't against the way that the needle came in. It puts the needle on the step just beyond the hysteresis. A needle that loses steps on the sensor itself is corrected at its next pass.
- With any tolerance, step 0 starts a coil cycle, and a pass means the one step, within the tolerance of that place, that agrees with the coils. If there's none, the pulse is ignored.
- Homing runs at a quarter of the top speed, and a needle that's going faster brakes to that first. A compass or an altimeter that doesn't find its sensor in two turns stops, and waits to be homed again. An altimeter first searches its way back to where it began, so that it keeps its turn whether it was stuck throughout or its sensor was dead.
- A sensor can't count turns, so an altimeter is taken to start within half a turn of step 0 or of the step that it's told, and to slip by less than half a turn. If one motor drives several geared hands, put the sensor on the slowest, and give its turn as `steps_per_turn`.
- `home` and `home_from` forget a pulse that's under way, so a needle that's on its sensor may go round again before it's homed.
- Measuring crosses the sensor three times each way, and stops at the first crossing with no pulse. A pulse belongs to the crossing in which it ends, so a sensor that's stuck on gives none.
- A measured sensor fits a pulse if both of the pulse's ends are within the tolerance of where that sensor switches. Its tolerance is the least of any that fits and that the instrument would accept.
- Measuring ignores pulses until the needle has made its run-up. That's a gauge's run against its low stop. Any other needle brakes, goes a coil cycle toward step 0, and goes on by half a turn if its sensor is on. Its first crossing is a whole turn, with the same rule at its end. If that takes it over the sensor again, the longer pulse counts.
- An altimeter goes back to where it began before measuring gives its outcome, so that it keeps its turn even if it was stuck throughout. Homing after that leaves the outcome alone.
- Coils stay powered at rest.
- `Panel.new` refuses a motor whose `max_acceleration` is under the tick rate squared over 2^30. That's 932 at the highest tick rate, of a million a second, and no limit below 32,768.
