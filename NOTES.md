# Notes

## Open questions
None.

## Rules that must always hold
1. No needle goes faster, or changes speed more sharply, than its motor allows, even when its target reverses or it's measuring.
2. Once homed, a needle with end stops is never driven into them.
3. A steady reading brings its needle to exactly the calibrated step plus its trim, where it stays. On a gauge, that's never nearer than 4 steps to a stop.
4. A compass goes the short way around, and an altimeter makes every full turn.
5. No step is lost: each tick's words move each motor by just the step that the driver counted.
6. While its sensor keeps within its dial's numbers, a needle that doesn't slip homes, rests exactly on its readings and counts no slip. One that has slipped is exactly right again once it has gone straight across that sensor.
7. A reading that changes steadily moves its needle steadily, however unevenly the readings arrive, and however quick the motor.
8. A needle with a sensor is only ever homed by passing it, which the driver knows by the pulse alone.
9. An altimeter that's told its step to within less than half a turn, and doesn't slip, ends exactly on its reading.
10. Nothing that's done to one needle disturbs another.
11. Measuring always ends, counts no slip and costs an altimeter no turn. It never leaves a gauge homed by a sensor that it found to be somewhere else.
12. Trimming a needle never changes its status, and never counts as a slip.
13. A reading or trim for the step that a needle is already bound for doesn't disturb it.

## Other rules
Readings and trims:
- A reading beyond a dial's marks stays at the end of its scale. Marks must be at least 4 steps from the end stops.
- A reading or trim that's given during homing is shown once the needle is homed. With no reading, a gauge or a compass waits at its lowest mark, plus its trim.
- A trim above 0 is toward higher steps, even on a scale that runs backward. If a span or a turn is odd, the largest trim is half of it, rounded down.
- Steps that are whole turns apart are the same step on a compass, but not on an altimeter.
- A compass's short way is measured from where it could stop, so a fast one may carry on around. Exactly half a turn is made toward higher steps.

Motors:
- A move with smoothing takes its whole smoothing time, however short it is. With none, a needle goes as fast as its limits allow.
- A step falls on a tick, so the top speed is rounded down to one step in a whole number of ticks. A needle takes at least 256 ticks to reach that speed.
- `Panel.new` refuses a motor whose `max_acceleration` is under the tick rate squared over 2^30. That's 932 at the highest tick rate, of a million a second, and no limit below 32,768.
- Coils stay powered at rest.

Passes and homing:
- A pulse of the right length isn't a pass if it's against the way that the needle came in. A pass puts the needle on the step just beyond the hysteresis. A needle that loses steps on the sensor itself is corrected at its next pass.
- With any tolerance, a pass means the one step, within the tolerance of that place, that agrees with the coils. If there's none, the pulse is ignored.
- The pass that homes a needle isn't counted as a slip, and a gauge ignores its sensor on its run down.
- A compass or an altimeter gives up if it doesn't find its sensor in two turns. An altimeter first searches its way back to where it began, so that it keeps its turn whether it was stuck throughout or its sensor was dead.
- If one motor drives several geared hands, the sensor goes on the slowest, and `steps_per_turn` is that hand's turn.
- `home_from` is refused for a gauge or a compass, and `measure` for a gauge with no sensor. No call that's refused changes anything.
- `home`, `home_from` and `measure` work at any status or speed. They forget a pulse that's under way, so a needle that's on its sensor may go round again before it's homed.

Measuring:
- A needle is `:homing` while it's measuring. Measuring again clears the last outcome, homing leaves it alone, and measuring that's canceled has none.
- Measuring ignores pulses until the needle has made its run-up. That's a gauge's run against its low stop, after which it turns round 4 steps from each stop. Any other needle brakes, goes a coil cycle toward step 0, and goes on by half a turn if its sensor is on. Its first crossing is a whole turn, with the same rule at its end.
- Each crossing's longest pulse counts, and measuring stops at the first crossing with none. A pulse belongs to the crossing in which it ends, so a sensor that's stuck on gives none.
- A measured sensor fits a pulse if both of the pulse's ends are within the tolerance of where that sensor switches.
- The shift on a compass or an altimeter puts `first` nearest the dial's, or lower on a tie.
