fn limits_of(max_speed: Positive, max_acceleration: Positive, tick_rate: TickRate) -> (Int, Int)? {
  limits = try Motor { coils: :full_step, max_speed, max_acceleration }.limits(tick_rate)
  (limits.step_size, limits.top_speed)
}

test limits_of {
  2000, 8000, 20_000                  => (50_000, 5000)
  3000, 10_000, 10_000                => (10_000, 2500)  // A step in 4 ticks, since one in 3 is too fast.
  50_000, 1000, 1000                  => (1000, 1000)  // At most one step in a tick.
  100, 1_000_000, 1000                => (2560, 256)  // It takes 256 ticks to reach the top speed.
  1, 932, 1_000_000                   => (1_072_961_374, 1072)
  1, 931, 1_000_000                   => none
  Int.max_value(), Int.max_value(), 1 => (256, 256)
}
