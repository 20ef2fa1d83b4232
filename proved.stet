// Rules that span several ticks. Nothing calls these functions: they're here to be proved.
import ./driver/motion { Motion }

// If its target holds still, a needle comes to rest in the end, exactly on it.
pub fn settle(edit motion: Motion) {
  proved require motion.is_sound()

  claim terminates
  claim motion.steps_left == 0 and motion.offset == 0 and motion.speed == 0

  while not motion.is_settled() {
    decreases (motion.slack.abs(), Int(motion.speed).abs())

    motion = motion.next()
  }
}

// Two steps are never less than `interval` ticks apart, in the same direction or not, however the
// plan changes between them. Motor.limits claims that a motor's own interval meets the requirement.
pub fn ticks_between_steps(start: Motion, plans: [(i32, i32)], interval: Int) -> Int? {
  proved require start.is_sound() and start.top_speed * interval <= start.step_size

  claim if result is some(ticks) { ticks >= interval }

  var motion = start.next()
  if motion.steps_left == start.steps_left { return none }
  for waited, (steps, cruise) in plans {
    invariant motion.is_sound() and motion.has_limits_of(start)
    invariant Int(motion.offset).abs() < (waited + 1) * start.top_speed

    motion.move_target(steps)
    motion.cruise = cruise.clamp(1, motion.top_speed)
    steps_left = motion.steps_left
    motion = motion.next()
    if motion.steps_left != steps_left { return waited + 1 }
  }

  none
}
