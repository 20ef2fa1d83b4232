// How one needle moves toward its target, a tick at a time.
//
// Distances are in a fine unit, chosen for each motor so that its acceleration limit is one unit
// per tick per tick. Braking is then exact in whole numbers, so nothing drifts or needs rounding.
//
// No profile is stored. A Motion tracks its stopping point, which is where it would come to rest if
// it braked from now on. Each tick takes the highest speed that doesn't carry that point past the
// target, so a new target is planned for in the very next tick, with a few sums and comparisons.
import ./cruise { Cruise }

// These two keep a lane's numbers within 32 bits, and its slack within 64.
pub const max_step_size = 1 << 30
pub const reach = 1 << 30  // The most steps that there can be between a needle and its target.

// A number of ticks, up to a minute at the fastest tick rate.
pub type Glide = Int where 0 <= it <= 60_000_000

// A motor's limits, in fine units and ticks.
pub data Limits { step_size: i32, top_speed: i32 }
  where 1 <= top_speed <= step_size <= max_step_size

pub data Motion {
  step_size: i32,
  top_speed: i32,
  cruise: Cruise,
  speed: i32,
  slack: Int,       // From the stopping point to the target.
  steps_left: i32,  // From the motor's step to the target, in whole steps.
  offset: i32,      // From the motor's step to the ideal position, which lies between steps.
}

pub fn Motion.at_rest(limits: Limits) -> Motion {
  claim result.is_sound() and result.is_settled()
  claim result.step_size == limits.step_size and result.top_speed == limits.top_speed

  Limits { step_size, top_speed } = limits
  Motion {
    step_size,
    top_speed,
    cruise: Cruise { ceiling: top_speed },
    speed: 0,
    slack: 0,
    steps_left: 0,
    offset: 0,
  }
}

pub fn Motion.is_settled(self) -> Bool { @speed == 0 and @slack == 0 }

// Which way the needle is going: 1 for up, -1 for down, or 0 if it's at rest. One that's gliding at
// a speed of under 1 stands still in some ticks, but it's on its way.
pub fn Motion.direction(self) -> Int {
  claim if @speed != 0 {
    result == Int(@speed).sign()
  } else {
    result == 0 or result == @slack.sign()
  }

  is_pausing = @speed == 0 and @cruise.has_pauses()
  if is_pausing { @slack.sign() } else { Int(@speed).sign() }
}

// The motion one tick later. This is one lane of a vector loop, so it has no branches or guards.
// None of its sums really wraps, as its claims show.
pub inline fn Motion.next(self) -> Motion {
  proved require @is_sound()

  claim result.is_sound() and result.follows(self)
  claim result.cruise.has_speed_of(@cruise)
  claim Int(result.speed).abs() <= max(Int(@cruise.ceiling), Int(@speed).abs() - 1)
  claim result.distance() == @distance() - result.speed
  claim result.steps_left == @steps_left - result.step_since(self)

  // The stopping point never leaves the target behind, and a settled needle stays put.
  claim min(@slack, 0) <= result.slack <= max(@slack, 0)
  claim if @is_settled() { result == self }

  // Any other needle gets nearer to settling: its stopping point closes in, or it slows down, or
  // else it stands for a tick, and owes less.
  claim if not @is_settled() and result.slack == @slack {
    Int(result.speed).abs() < Int(@speed).abs()
      or (result.speed == @speed and result.cruise.owed < @cruise.owed)
  }

  claim every low: Int {
    every high: Int {
      if low <= 0 <= high and @stays_within(low, high) { result.stays_within(low, high) }
    }
  }

  claim every low: Int {
    every high: Int {
      if low <= 0 <= high and @stops_short_of(low, high) {
        result.stops_short_of(low, high) and result.steps_short_of(self, low, high)
      }
    }
  }

  is_forward = (@speed > 0) | ((@speed == 0) & (@slack > 0))
  pace = if is_forward { @speed } else { 0 -% @speed }
  room = if is_forward { @slack } else { 0 -% @slack }
  (cruise, limit) = @cruise.next(is_under_way: @slack != 0)

  // Braking leaves the stopping point where it is. Holding the pace moves it on by that pace, and
  // speeding up moves it on by the old pace and the new one.
  can_speed_up = (pace < limit) & (room > Int(pace) + Int(pace))
  can_hold = (pace <= limit) & (room >= pace)
  new_pace = if can_speed_up { pace +% 1 } else if can_hold { pace } else { pace -% 1 }
  used = if can_speed_up { pace +% new_pace } else if can_hold { pace } else { 0 }
  speed = if is_forward { new_pace } else { 0 -% new_pace }
  slack = @slack -% Int(if is_forward { used } else { 0 -% used })

  // The motor steps when the ideal position gets all the way to another step. If it stepped at the
  // halfway mark, a needle that turned around there would get two steps in quick succession.
  moved = @offset +% speed
  steps_up = moved >= @step_size
  steps_down = moved <= 0 -% @step_size
  step: i32 = if steps_up { 1 } else if steps_down { -1 } else { 0 }
  offset = moved -% (if steps_up { @step_size } else if steps_down { 0 -% @step_size } else { 0 })

  Motion { ..self, cruise, speed, slack, offset, steps_left: @steps_left -% step }
}

// Moves the target by some steps. The needle carries on from where it is, at the speed that it has.
pub fn Motion.move_target(edit self, steps: Int) {
  proved require @is_sound()
  require -reach <= steps <= reach
  require (@steps_left + steps).abs() < reach
  require (@slack + steps * @step_size).abs() <= reach * Int(@step_size)

  claim @is_sound()
  claim @steps_left == old @steps_left + steps and @slack == old @slack + steps * @step_size
  claim self == Motion { ..old self, steps_left: @steps_left, slack: @slack }

  @steps_left = i32(@steps_left + steps)
  @slack += steps * @step_size
}

// Plans the speed that the needle can hold for some ticks before it has to brake for its target.
//
// Racing to each reading and waiting for the next is what makes a needle stutter. At this speed
// it's still under way when the next one comes. And if the readings change at a steady rate, the
// plan settles on that very rate, however they're spaced, without ever guessing beyond the last
// one.
pub fn Motion.glide(edit self, ticks: Glide) {
  proved require @is_sound()

  claim @is_sound() and self == Motion { ..old self, cruise: @cruise }
  claim @cruise.owed == old @cruise.owed

  // A needle that has to turn around starts its approach from its stopping point.
  is_turning = (@speed > 0 and @slack < 0) or (@speed < 0 and @slack > 0)
  approach = if is_turning { @slack.abs() } else { @distance().abs() }

  // This solves speed * ticks + speed * speed / 2 == approach. The root's fraction is taken from a
  // straight line between the two nearest squares.
  square = ticks * ticks + 2 * approach
  root = square.isqrt()
  @cruise.set_mixed(root - ticks, square - root * root, 2 * root + 1, @top_speed)
}

// Plans to move at a quarter of the top speed, which is gentle enough for homing.
pub fn Motion.crawl(edit self) { @cruise.set(max(@top_speed / 4, 1)) }

// Where the needle would come to rest if it braked now, in whole steps from its target.
pub fn Motion.stopping_point(self) -> Int { -@slack / @step_size }

// From the ideal position to the target.
pub fn Motion.distance(self) -> Int { Int(@steps_left) * @step_size - @offset }

// The claims are written in terms of the definitions below.

pub spec fn Motion.is_sound(self) -> Bool {
  @cruise.is_sound(@top_speed)
    and @top_speed <= @step_size <= max_step_size
    and -@top_speed <= @speed <= @top_speed
    and -@step_size < @offset < @step_size
    and 2 * (@distance() - @slack) == twice_braking_distance(@speed)
    and @stays_within(-reach, reach)
}

// Whether the ideal position and the stopping point are both in a range of steps, which is counted
// from the target.
pub spec fn Motion.stays_within(self, low: Int, high: Int) -> Bool {
  low * @step_size <= -@distance() <= high * @step_size
    and low * @step_size <= -@slack <= high * @step_size
}

// Whether a needle that's moving could stop by the end of a range that it's moving toward. Unlike
// `stays_within`, this lets it be outside the range, if it's at rest or on its way in.
pub spec fn Motion.stops_short_of(self, low: Int, high: Int) -> Bool {
  (@speed >= 0 or low * @step_size <= -@slack) and (@speed <= 0 or -@slack <= high * @step_size)
}

// Whether a step that the motor has just made, if any, didn't take it past the end of such a range.
pub spec fn Motion.steps_short_of(self, earlier: Motion, low: Int, high: Int) -> Bool {
  (@step_since(earlier) >= 0 or low <= -@steps_left)
    and (@step_since(earlier) <= 0 or -@steps_left <= high)
}

pub spec fn Motion.has_limits_of(self, other: Motion) -> Bool {
  @step_size == other.step_size and @top_speed == other.top_speed
}

// Whether two motions differ only in their plans, so that going from one to the other has no jolt.
pub spec fn Motion.continues(self, other: Motion) -> Bool {
  @has_limits_of(other) and @speed == other.speed and @offset == other.offset
}

// Whether a motion could come a tick after another, whatever its plan. Its speed has changed by at
// most 1, and its ideal position has moved by just that speed.
pub spec fn Motion.follows(self, earlier: Motion) -> Bool {
  @has_limits_of(earlier)
    and -1 <= @speed - earlier.speed <= 1
    and @step_since(earlier) * @step_size + @offset == earlier.offset + @speed
}

// The step that the motor makes in such a tick, which is -1, 0 or 1.
pub spec fn Motion.step_since(self, earlier: Motion) -> Int {
  moved = earlier.offset + @speed
  if moved >= @step_size { 1 } else if moved <= -@step_size { -1 } else { 0 }
}

// Braking from a speed of 4 covers 3 + 2 + 1 units.
spec fn twice_braking_distance(speed: Int) -> Int {
  if speed >= 0 { speed * (speed - 1) } else { -speed * (speed + 1) }
}
