// The speed that's planned for a move, which needn't be a whole number.
//
// On a quick motor or a slow timer, a speed of 1 is many steps a second, which is too coarse for a
// slow needle. So a speed between two whole ones is made by mixing them, tick by tick. That keeps
// the needle within a unit of where it would be at an even speed.

// A speed of 1, in the parts that a fraction of it is counted in.
const whole = 1 << 30

pub data Cruise {
  ceiling: i32,        // The speed, rounded up.
  shortfall: i32 = 0,  // The fraction that it was rounded up by.
  owed: i32 = 0,       // Shortfalls add up here, and each whole one is paid by a slower tick.
}

// Plans a whole speed. Like `set_mixed`, this leaves what's owed for later ticks to pay.
pub fn Cruise.set(edit self, speed: i32) {
  @ceiling = speed
  @shortfall = 0
}

// Plans a speed of `units + numerator / denominator`, but never 0, and never over the top speed.
pub fn Cruise.set_mixed(edit self, units: Int, numerator: Int, denominator: Int, top_speed: i32) {
  parts = (units * whole + numerator * whole / denominator).clamp(1, Int(top_speed) * whole)
  @ceiling = i32(parts.ceil_div(whole))
  @shortfall = i32(Int(@ceiling) * whole - parts)
}

// Whether it's so slow that the needle stands still in some ticks.
pub fn Cruise.has_pauses(self) -> Bool { @ceiling == 1 and @shortfall > 0 }

// The cruise one tick later, and the whole speed that this tick may have. Only a needle that's
// under way runs up a debt. As in Motion.next, there are no branches or guards, and no sum really
// wraps.
pub inline fn Cruise.next(self, is_under_way: Bool) -> (Cruise, i32) {
  owing = @owed +% (if is_under_way { @shortfall } else { 0 })
  is_due = owing >= whole
  limit = if is_due { @ceiling -% 1 } else { @ceiling }
  (Cruise { ..self, owed: if is_due { owing -% whole } else { owing } }, limit)
}

pub spec fn Cruise.is_sound(self, top_speed: Int) -> Bool {
  1 <= @ceiling <= top_speed and 0 <= @shortfall < whole and 0 <= @owed < whole
}

// Whether two cruises plan the same speed, whatever they owe.
pub spec fn Cruise.has_speed_of(self, other: Cruise) -> Bool {
  @ceiling == other.ceiling and @shortfall == other.shortfall
}
