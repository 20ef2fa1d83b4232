import ./plain { PlainMotion }

fn speeds_until_settled(take start: Motion) -> List<i32> {
  var motion = start, speeds = List<i32>()
  while not motion.is_settled() {
    motion = motion.next()
    speeds.push(motion.speed)
  }

  speeds
}

test "a move speeds up, cruises and brakes onto its target" {
  var motion = Motion.at_rest(Limits { step_size: 10, top_speed: 3 })
  motion.move_target(2)
  expect speeds_until_settled(motion) == [1, 2, 3, 3, 3, 3, 2, 2, 1, 0]
}

test "a target that jumps behind the needle is reached by braking first" {
  var motion = Motion.at_rest(Limits { step_size: 10, top_speed: 3 })
  motion.move_target(5)
  for _ in 0..3 { motion = motion.next() }
  motion.move_target(-5)
  expect speeds_until_settled(motion) == [2, 1, 0, -1, -2, -3, -2, -1, 0]
}

test "a needle that has to turn around plans its glide from where it will stop" {
  sign = each(1, -1)
  var motion = Motion.at_rest(Limits { step_size: 100, top_speed: 100 })
  motion.move_target(sign * 1000)
  for _ in 0..50 { motion = motion.next() }

  // It's about halfway to where it could stop, which is step 25. Going back 12 steps from there is
  // 50 ticks at a speed of 20, and then 200 units of braking.
  motion.move_target(sign * (13 - 1000))
  motion.glide(50)
  expect motion.cruise.ceiling == 20 and motion.cruise.shortfall == 0
}

test "a glide mixes two speeds to get one between them" {
  var motion = Motion.at_rest(Limits { step_size: 3, top_speed: 3 })
  motion.move_target(1)
  motion.glide(9)
  expect speeds_until_settled(motion) == [1, 0, 0, 1, 0, 0, 1, 0]
}

test "the largest limits and the longest move fit their lanes" (is_forward: Bool) {
  var motion = Motion.at_rest(Limits { step_size: max_step_size, top_speed: max_step_size })
  sign = if is_forward { 1 } else { -1 }
  motion.move_target(sign * (reach - 1))
  for _ in 0..1000 { motion = motion.next() }
  expect motion.speed == sign * 1000
  expect motion.distance() == sign * ((reach - 1) * max_step_size - 500_500)
}

type Small = Int where 1 <= it <= 40
data Change { target: i8, cruise: Small, shortfall: u8, ticks: u8 }

test "a motion moves just as the plain version does" (
  top: Small,
  extra: u8,
  changes: List<Change>,
) {
  step_size = top + extra
  var motion = Motion.at_rest(Limits { step_size: i32(step_size), top_speed: i32(top) })
  var plain = PlainMotion { step_size, cruise: top }
  for change in changes {
    motion.move_target(change.target - plain.target)
    plain.cruise = min(change.cruise, top)
    plain.shortfall = F64(change.shortfall) / 256.0
    plain.target = change.target
    motion.cruise.set_mixed(plain.cruise - 1, 256 - Int(change.shortfall), 256, i32(top))
    for _ in 0..change.ticks {
      motion = motion.next()
      plain.tick()
      expect motion.speed == plain.speed
      expect plain.target - motion.steps_left == plain.step
    }
  }
}
