# Notes

## Open questions
- The driver only knows a pass by its pulse, and believes one. So two faults can home a needle that hasn't really passed its sensor, despite rule 8. Should either be ruled out?
  - A needle catches on its sensor for just the sensor's width, and springs back off it. README.md says which widths prevent that. `Panel.new` could refuse the others, but it accepts them today.
  - A sensor sticks on for just its width at the end of a failed search, and goes off between `home` and the next step. `home` could forget a pulse, as `home_from` does, but an altimeter that's never told would then sometimes search for a turn longer.

## Rules that must always hold
1. No needle goes faster, or changes speed more sharply, than its motor allows, even when its target reverses.
2. Once homed, a needle with end stops is never driven into them.
3. A steady reading brings its needle to exactly the calibrated step, where it stays.
4. A compass goes the short way around, and an altimeter makes every full turn.
5. No step is lost: each tick's words move each motor by just the step that the driver counted.
6. A needle that has slipped is right again once it has passed its index sensor.
7. A reading that changes steadily moves its needle steadily, however unevenly the readings arrive.
8. A needle with a sensor is only ever homed by passing it.
9. An altimeter that's told its step to within less than half a turn, and doesn't slip, ends exactly on its reading.
10. Nothing that's done to one needle disturbs another.

## Other rules
- A reading beyond a dial's marks stays at the end of its scale. One between two steps goes to the nearer.
- A reading that's given during homing is shown once the needle is homed. With none, an altimeter goes to step 0, and any other needle to its lowest mark.
- A compass's short way is measured from where it could stop, so a fast one may carry on around. Exactly half a turn is made toward higher steps.
- A step falls on a tick, so the top speed is rounded down to one step in a whole number of ticks. A needle takes at least 256 ticks to reach that speed.
- Marks must be at least 4 steps from the end stops, and a sensor at least 8. A sensor near a stop lowers the needle's top speed, so that it can brake in time after finding a slip.
- A sensor must be on for at least 2 steps, and for less than half a turn.
- A pass counts if the needle made just the sensor's width in steps while it was on, and not against the way that it came in. A needle that loses steps on the sensor itself is corrected at its next pass.
- Homing runs at a quarter of the top speed, and a needle that's going faster brakes to that first. A compass or an altimeter that doesn't find its sensor in two turns stops, and waits to be homed again. An altimeter first searches its way back to where it began, so that it keeps its turn whether it was stuck throughout or its sensor was dead.
- A sensor can't count turns, so an altimeter is taken to start within half a turn of step 0 or of the step that it's told, and to slip by less than half a turn. If one motor drives several geared hands, put the sensor on the slowest, and give its turn as `steps_per_turn`.
- `home_from` forgets a pass that's under way, so an altimeter that's on its sensor may go round again before it's homed.
- Coils stay powered at rest.
- `Panel.new` refuses a motor whose `max_acceleration` is under the tick rate squared over 2^30. That's 932 at the highest tick rate, of a million a second, and no limit below 32,768.
