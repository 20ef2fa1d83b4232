// Rules that span several ticks. Nothing calls these functions: they're here to be proved.
import ./driver/motion { Motion }
import ./needles { Panel }

// A homed needle that's given a reading comes to rest in the end, on exactly its step, unless its
// sensor shows a slip first. The sensors take each of `inputs` in turn, so they may do anything.
pub fn settle(edit panel: Panel, needle: Int, reading: F64, inputs: [List<u8>]) {
  require 0 <= needle < panel.size() and panel.status(needle) == :homed and inputs.size > 0

  claim terminates
  claim if succeeds and panel.slips_corrected(needle) == (old panel).slips_corrected(needle) {
    panel.is_settled(needle)
      and panel.position(needle) is some(step)
      and panel.is_step_for(needle, reading, step)
  }

  slips = panel.slips_corrected(needle)
  panel.show(needle, reading)
  var at = 0
  while not panel.is_settled(needle) {
    invariant needle < panel.size()
      and panel.status(needle) == :homed
      and panel.slips_corrected(needle) == slips
    decreases (panel.motion(needle).slack.abs(), Int(panel.motion(needle).speed).abs())

    spec before = panel.motion(needle)
    panel.tick(inputs[at])
    if panel.slips_corrected(needle) != slips { return }
    prove panel.motion(needle) == before.next()
    at = (at + 1) % inputs.size
  }
}

// Two steps are never less than `interval` ticks apart, in the same direction or not, however the
// plan changes between them. Motor.limits claims that a motor's own interval meets the requirement.
pub fn ticks_between_steps(start: Motion, plans: [(i32, i32)], interval: Int) -> Int? {
  proved require start.is_sound() and start.top_speed * interval <= start.step_size

  claim if result is some(ticks) { ticks >= interval }

  var motion = start.next()
  if motion.steps_left == start.steps_left { return none }
  for waited, (steps, cruise) in plans {
    invariant motion.is_sound() and motion.has_limits_of(start)
    invariant Int(motion.offset).abs() < (waited + 1) * start.top_speed

    motion.move_target(steps)
    motion.cruise = cruise.clamp(1, motion.top_speed)
    steps_left = motion.steps_left
    motion = motion.next()
    if motion.steps_left != steps_left { return waited + 1 }
  }

  none
}
