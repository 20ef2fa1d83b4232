# Reviews

## 2027-01-08, of eadd807
Two bugs. All cases ran on the rig, from a program that imports the package. Unless they say otherwise, they use README.md's motor and gauge at 10,000 ticks a second, with the needle starting at step 300. The compass and the altimeter have 1,080 steps a turn, and a sensor at 0 to 17 with hysteresis 5 and tolerance 2.

### Bug 1: measuring with a guess can leave a gauge homed wrongly, and drive it into its stop
- **Input.** Follow README.md's "From an unmeasured sensor to a working dial", with its guess of `Sensor { first: 468, last: 473 }`. The real sensor is `Sensor { first: 400, last: 405 }`. Call `measure(0)`, and keep the timer ticking after the outcome, with no reading. There's no jam, slip or noise.
- **Right answer.** The needle isn't driven into a stop while it says `:homed`. SPEC.md and rule 2 forbid that. README.md says that any guess "will do", and warns only that the homing afterwards "may well fail".
- **What it did.** It measured 400 to 405, correctly. Then it said `:homed` with a count of 474, at the real step 406. On its way to step 10 it made 20 bumps against the low stop, arriving at over twice its homing speed. Shown 120 knots, it says that it's settled on 562, and is really on 494.
- **How likely.** It takes a guess whose pulse is about the right length, in the wrong place, as when a builder copies another gauge's numbers. The guess (462, 479, hysteresis 5, tolerance 2) with README.md's own example result (441, 460, hysteresis 7) as the real sensor gave 6 bumps. With a real (300, 319, hysteresis 4), it gave 52, at top speed.
- The ticket for measuring did ask that the needle then "homes as usual, with its dial unchanged", so the owner may have to choose between that and rule 2.

### Bug 2: a compass creeps to north if its readings fall on both sides of it
- **Input.** The compass has marks (0, 0) and (360, 1080), and has settled on 30 degrees. Every 20 ms, show it 0.1 and 359.9 in turn. Both are for the same step, at `position` 0.
- **Right answer.** It arrives in 2,501 ticks, as it does if it's only shown 0.1, or goes from 210 degrees to 180.1 and 179.9 in turn. NOTES.md says that a reading "that leaves a needle bound for the same step" doesn't disturb it.
- **What it did.** It took 9,101 ticks. With a `smoothing` of 300 ms it took 2.3 s and not 0.37, and with 1 s it took 6.5 s and not 1.0. It does end on the right step.

### Known gaps that could hurt, for the owner to decide
README.md or NOTES.md gives the rule behind each. In all but the last two, the needle says that it's homed and settled. The gauge's sensor, if it has one, is (462, 479, hysteresis 5, tolerance 2).
- **A gauge with no sensor** that starts at 900, is held for 2 s and is shown 120 knots makes 87 bumps, and rests on its high stop.
- **A slip away from the sensor.** A gauge on 70 knots that's knocked down 60 steps and shown 0 makes 18 bumps.
- **A false pulse.** With the sensor forced on from step 100 to 125, a gauge that's bound for 260 makes 34 bumps, and rests on step 2.
- **A dropout in a real pass.** With the sensor off for one tick at step 481, a gauge counts a slip that it never had, and rests on 556 and not 562.
- **An altimeter that's jammed** for half a second in a fast climb to 5832 rests on 4752.
- **An altimeter that's left at a trim** of -539 or -540, and is restarted without being told its step, is a turn low (open question 2).
- **A trim beside a stop.** With a trim of -30, every reading from 0 to 24 knots rests on step 4 (open question 1).
- **A dropout in homing.** A gauge gets one pass, so one tick's dropout at step 470 leaves it at step 941 with `:index_not_found`.
- **A compass that trails by over half a turn goes backward.** Turning steadily at 120 degrees a second with a `smoothing` of 2 s, it made 885 backward steps in 30 s. With 1 s it made none. Here rules 4 and 7 meet, and README.md doesn't warn of it.

### Tried, with nothing found
- 30,000 seeds of generated flights, each of up to 25 readings, trims, homings and measurings, many of them in mid-move. They had every kind of dial and coils, backward scales, tiny turns, sensors at the limits of width and clearance that wandered within their numbers, real stops anywhere in the coil cycle, and 200 to 10,000 ticks a second. None gave a wrong resting step, a false slip, a rushed step, a failed homing or a bump while homed.
- Compass readings of ±1e308, -1e-300, -0, 360 and 720.1. The largest and smallest Int as trims. A gauge of 2^24 steps with marks at ±1e307, the largest trim down and the largest motor limits, at a million ticks a second.
- The demo, and README.md's times for measuring (19 s) and for a sweep (0.9 s and 6 s).
