// A slow and obvious version of a needle's motion, for the fast one to be compared with.

pub data PlainMotion {
  step_size: Int,
  cruise: Int,
  shortfall: F64 = 0.0,  // The fraction by which it should average less than `cruise`.
  lost: F64 = 0.0,       // All of those so far.
  target: Int = 0,       // In steps.
  step: Int = 0,
  position: Int = 0,  // In fine units.
  speed: Int = 0,
}

// Where a needle comes to rest if it moves at this speed for a tick, and then brakes.
fn resting_place(position: Int, speed: Int) -> Int {
  var place = position
  for pace in 1..=speed.abs() { place += pace * speed.sign() }
  place
}

// Takes the highest speed from which it can still stop at the target, and brakes if there's none.
pub fn PlainMotion.tick(edit self) {
  goal = @target * @step_size
  direction = if @speed != 0 { @speed.sign() } else { (goal - @position).sign() }
  lost_before = @lost
  if resting_place(@position, @speed - @speed.sign()) != goal { @lost += @shortfall }
  limit = if @lost.floor() > lost_before.floor() { @cruise - 1 } else { @cruise }
  allowed = [@speed + direction, @speed].filter(speed => {
    speed.abs() <= limit and (goal - resting_place(@position, speed)) * direction >= 0
  })

  @speed = allowed.first() else (@speed - direction)
  @position += @speed
  if @position >= (@step + 1) * @step_size { @step += 1 }
  if @position <= (@step - 1) * @step_size { @step -= 1 }
}
