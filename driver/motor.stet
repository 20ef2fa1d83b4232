// What a stepper motor can do, and what that comes to in ticks of the timer.
import ./motion { Limits, max_step_size }

// Ticks per second.
pub type TickRate = Int where 1 <= it <= 1_000_000

pub type Positive = Int where it >= 1

// How a motor's four inputs are driven. `patterns` has a hex digit for each step of the cycle, from
// the right, in which input 1 is the lowest bit.
pub table Coils | cycle: i32 | patterns: u32 {
  full_step     | 4          | 0x9c63
  half_step     | 8          | 0x98c4_6231
  six_state     | 6          | 0x8e_6719
}

pub data Motor {
  coils: Coils,
  max_speed: Positive,         // In steps per second.
  max_acceleration: Positive,  // In steps per second per second.
}

// The least that a top speed can be, which keeps the fine unit a small part of a step. A glide is
// only even to within a unit, so a coarser one would show in the timing of its steps. The cost is
// that even the quickest motor takes this many ticks to reach its top speed.
const speed_levels = 256

// The fewest ticks that there may be between two steps.
internal fn Motor.step_interval(self, tick_rate: TickRate) -> Int {
  claim 1 <= result <= tick_rate and result * @max_speed >= tick_rate
  claim (result - 1) * @max_speed < tick_rate

  (tick_rate - 1) / @max_speed + 1
}

// Returns none if the motor gains so little speed in a tick that a Motion couldn't count it.
internal fn Motor.limits(self, tick_rate: TickRate) -> Limits? {
  claim (result is none) == (tick_rate * tick_rate > @max_acceleration * max_step_size)
  claim if result is some(limits) { @allows(limits.step_size, limits.top_speed, tick_rate) }
  claim if result is some(limits) { limits.top_speed >= speed_levels }

  // Steps can only fall on ticks. So the top speed is one step in a whole number of ticks, since a
  // speed that's only right on average would send some of its steps too soon.
  interval = @step_interval(tick_rate)
  step_size = max((tick_rate * tick_rate - 1) / @max_acceleration + 1, speed_levels * interval)
  if step_size > max_step_size { return none }
  Limits { step_size: i32(step_size), top_speed: i32(step_size / interval) }
}

// Whether an acceleration of 1 and a top speed, in fine units and ticks, are within the motor's
// limits in steps and seconds. The last line keeps every single step from coming too soon.
pub spec fn Motor.allows(self, step_size: Int, top_speed: Int, tick_rate: TickRate) -> Bool {
  tick_rate * tick_rate <= @max_acceleration * step_size
    and top_speed * tick_rate <= @max_speed * step_size
    and top_speed * @step_interval(tick_rate) <= step_size
}

// The patterns of a cycle in order, written out for the claims. Input 1 is the lowest bit.
pub spec fn Coils.sequence(self) -> [u32] {
  match self {
    :full_step => [0b0011, 0b0110, 0b1100, 0b1001]
    :half_step => [0b0001, 0b0011, 0b0010, 0b0110, 0b0100, 0b1100, 0b1000, 0b1001]
    :six_state => [0b1001, 0b0001, 0b0111, 0b0110, 0b1110, 0b1000]
  }
}
