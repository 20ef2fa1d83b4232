# Notes

## Open questions
- The spec doesn't say how a needle with end stops is homed. Here it's run slowly against its low stop, so homing is the one time that it's driven into a stop.
- An index sensor only shows a slip when the needle passes it. Should a needle that stays away from its sensor go and check? Here it doesn't, since that would show a false reading in flight.

## Rules that must always hold
1. No needle goes faster, or changes speed more sharply, than its motor allows, even when its target reverses.
2. Once homed, a needle with end stops is never driven into them.
3. A steady reading brings its needle to exactly the calibrated step, where it stays.
4. A compass goes the short way around, and an altimeter makes every full turn.
5. No step is lost: each tick's words move each motor by just the step that the driver counted.
6. A needle that has slipped is right again once it has passed its index sensor.
7. A reading that changes steadily moves its needle steadily, however unevenly the readings arrive.
