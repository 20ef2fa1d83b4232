# Reviews

## 2027-01-08, of eadd807
Two bugs. All cases ran on the rig, from a program that imports the package. Unless they say otherwise, they use README.md's motor and gauge at 10,000 ticks a second, with the needle starting at step 300. The compass and the altimeter have 1,080 steps a turn, and a sensor at 0 to 17 with hysteresis 5 and tolerance 2.

### Bug 1: measuring with a guess can leave a gauge homed wrongly, and drive it into its stop
- **Input.** Follow README.md's "From an unmeasured sensor to a working dial", with its guess of `Sensor { first: 468, last: 473 }`. The real sensor is `Sensor { first: 400, last: 405 }`. Call `measure(0)`, and keep the timer ticking after the outcome, with no reading. There's no jam, slip or noise.
- **Right answer.** The needle isn't driven into a stop while it says `:homed`. SPEC.md and rule 2 forbid that. README.md says that any guess "will do", and warns only that the homing afterwards "may well fail".
- **What it did.** It measured 400 to 405, correctly. Then it said `:homed` with a count of 474, at the real step 406. On its way to step 10 it made 20 bumps against the low stop, arriving at over twice its homing speed. Shown 120 knots, it says that it's settled on 562, and is really on 494.
- **How likely.** It takes a guess whose pulse is about the right length, in the wrong place, as when a builder copies another gauge's numbers. The guess (462, 479, hysteresis 5, tolerance 2) with README.md's own example result (441, 460, hysteresis 7) as the real sensor gave 6 bumps. With a real (300, 319, hysteresis 4), it gave 52, at top speed.
- The ticket for measuring did ask that the needle then "homes as usual, with its dial unchanged", so the owner may have to choose between that and rule 2.

### Bug 2: a compass creeps to north if its readings fall on both sides of it
- **Input.** The compass has marks (0, 0) and (360, 1080), and has settled on 30 degrees. Every 20 ms, show it 0.1 and 359.9 in turn. Both are for the same step, at `position` 0.
- **Right answer.** It arrives in 2,501 ticks, as it does if it's only shown 0.1, or goes from 210 degrees to 180.1 and 179.9 in turn. NOTES.md says that a reading "that leaves a needle bound for the same step" doesn't disturb it.
- **What it did.** It took 9,101 ticks. With a `smoothing` of 300 ms it took 2.3 s and not 0.37, and with 1 s it took 6.5 s and not 1.0. It does end on the right step.

### Known gaps that could hurt, for the owner to decide
README.md or NOTES.md gives the rule behind each. In all but the last two, the needle says that it's homed and settled. The gauge's sensor, if it has one, is (462, 479, hysteresis 5, tolerance 2).
- **A gauge with no sensor** that starts at 900, is held for 2 s and is shown 120 knots makes 87 bumps, and rests on its high stop.
- **A slip away from the sensor.** A gauge on 70 knots that's knocked down 60 steps and shown 0 makes 18 bumps.
- **A false pulse.** With the sensor forced on from step 100 to 125, a gauge that's bound for 260 makes 34 bumps, and rests on step 2.
- **A dropout in a real pass.** With the sensor off for one tick at step 481, a gauge counts a slip that it never had, and rests on 556 and not 562.
- **An altimeter that's jammed** for half a second in a fast climb to 5832 rests on 4752.
- **An altimeter that's left at a trim** of -539 or -540, and is restarted without being told its step, is a turn low (open question 2).
- **A trim beside a stop.** With a trim of -30, every reading from 0 to 24 knots rests on step 4 (open question 1).
- **A dropout in homing.** A gauge gets one pass, so one tick's dropout at step 470 leaves it at step 941 with `:index_not_found`.
- **A compass that trails by over half a turn goes backward.** Turning steadily at 120 degrees a second with a `smoothing` of 2 s, it made 885 backward steps in 30 s. With 1 s it made none. Here rules 4 and 7 meet, and README.md doesn't warn of it.

### Tried, with nothing found
- 30,000 seeds of generated flights, each of up to 25 readings, trims, homings and measurings, many of them in mid-move. They had every kind of dial and coils, backward scales, tiny turns, sensors at the limits of width and clearance that wandered within their numbers, real stops anywhere in the coil cycle, and 200 to 10,000 ticks a second. None gave a wrong resting step, a false slip, a rushed step, a failed homing or a bump while homed.
- Compass readings of ±1e308, -1e-300, -0, 360 and 720.1. The largest and smallest Int as trims. A gauge of 2^24 steps with marks at ±1e307, the largest trim down and the largest motor limits, at a million ticks a second.
- The demo, and README.md's times for measuring (19 s) and for a sweep (0.9 s and 6 s).

## 2027-01-08, of eebc0fa
A second look at the same code, so both bugs above still stand, and weren't run again. One more bug. The setup is as above, unless a case says otherwise.

### Bug 3: with a quick motor, a slow needle dashes and waits, and no smoothing helps
- **Input.** The altimeter has marks (-1000, -1080) and (20000, 21600), a motor with `max_speed: 5000` and `max_acceleration: 200_000`, and a `smoothing` of 600 ms. Once it has settled on 0, show it a steady climb of 500 feet a minute, which is 9 steps a second, with a reading every 500 ms. Time its steps from 20 s to 40 s.
- **Right answer.** Steps come about 111 ms apart. With README.md's slower motor, the same input gives 98 to 128 ms. SPEC.md rules out visible stuttering, and rule 7 asks for a steady needle. The smoothing is longer than the gap, as README.md says to make it, and README.md says that "more smoothing evens it out".
- **What it did.** It made 4 or 5 steps 51 ms apart, and then paused for 295 or 346 ms, at every reading. It was at rest for 53% of the time. A `smoothing` of 1.2 s, 5 s or 60 s gave just the same. With a reading every second and a `smoothing` of 1.2 s, it made 9 steps and paused for 590 ms, where README.md's motor steps every 111 ms. It doesn't lose a step.
- **How likely.** It takes a slow needle, and a quick motor or a slow timer. With a reading every 80 ms and a `smoothing` of 2 s, this motor's steps come 80 or 160 ms apart, and README.md's motor's 111. README.md's own motor does it at 1,000 ticks a second: at 2 steps a second, with a reading every second and a `smoothing` of 5 s, steps come 256 or 744 ms apart.

### More known gaps that could hurt, for the owner to decide
README.md or NOTES.md gives the rule behind each. In all but the last, the needle says that it's homed and settled.
- **An altimeter whose motor is powered late.** It's at 5832, is told that, is held for its first 1.6 s, and is shown 5,400 feet. It rests on 6912, which is 1,000 feet high, with no slip counted. Held for 1.5 s, it's right.
- **An altimeter that's switched off while it homes** has no `position` to save. Told its true step of 900, restarted after 2 s and told 900 again, it ends 1,000 feet low. A saved step also goes stale with no flight at all: told 5832 and given no reading, the needle unwinds toward 0, and a restart from 5832 after 2 s is a turn low too.
- **A gauge that catches on its sensor as it homes.** With a plain sensor at 468 to 477, and a jam of 27 ms as it reaches 468 on the way up, it bumps its low stop twice. Shown 70 knots, it rests on 248 and not 260.
- **A knock on the sensor itself.** README.md's gauge rests on its sensor at 100 knots. Knocked down 12 steps and shown 0, it leaves the sensor uncorrected, bumps its low stop twice and rests on it.
- **Measuring doesn't see a sensor flicker.** The real one has hysteresis 5, and ends that are drawn afresh at every tick, within 2 steps of 462 and 479. Ten measurings all gave 460 to 481, hysteresis 1 and tolerance 0, so README.md's "measure it a few times" shows nothing to cover. With those numbers, 200 full sweeps counted 17 slips that never happened, and 11 ended a step out. Adding a tolerance of 1 cured it.
- **A sensor that lags by 3 ms** is beyond any tolerance that these coils allow, though README.md says to raise that to cover lag. With a tolerance of 2, a sweep to 930 counts a slip and rests on 936, and the sweep back rests on 4 and not 10. A lag of 2 ms is harmless.
- **Readings that are delayed on the way.** The tests give each reading's value as of when it arrives. Taken every 33 ms and delayed by 0 to 60 ms, a climb of 60 steps a second has steps 12 to 31 ms apart, and not 16 to 19. A `smoothing` of 300 ms makes that 15 to 19. This is rule 7's "however unevenly".

### Tried, with nothing new found
- 3,000 seeds of panels with 1 to 19 mixed needles, at 1,000 to 50,000 ticks a second, with jams, knocks, stuck sensors, trims, homings, measurings and restarts in mid-move. With the faults cleared, every needle that was homed, told its step or measured ended exactly right, and every measurement was exact. Each was then knocked and sent past its sensor. All were corrected but two gauges that were knocked onto the sensor, which is the gap above.
- One jam at each step of a gauge's sensor, freed up to 40 steps either way, with hysteresis 1 or 5, and with and without tolerance. None left it anywhere but on its reading, or where a gauge with a dead sensor ends.
- Steady climbs of 30 and 200 steps a second on seven pairs of motor and tick rate. At 200 all were within two steps of even in any 50 ms. At 30, the quickest motors show bug 3.
- Panels of 1,000 to 100,000 needles with every sensor changing at every tick, and a dial of a million marks. None was slow. The benchmark gave 100 ns a tick on this machine.
