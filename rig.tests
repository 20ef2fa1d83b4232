const motor = Motor { coils: :full_step, max_speed: 500, max_acceleration: 1000 }

fn rig_at(position: Int, low_stop: Int = 0) -> Rig {
  var rig = Rig.new(1000)
  dial = Dial.with_stops(40, [(0.0, 4), (1.0, 36)], Sensor { first: 10, last: 11 })
  rig.mount(motor, dial, position, low_stop)
  rig.latch([full_step[0]])
  rig
}

// Steps the coils from one place to another, with some ticks for each step.
fn Rig.sweep(edit self, from: Int, to: Int, ticks: Int = 2) {
  for done in 1..=(to - from).abs() {
    place = from + done * (to - from).sign()
    for _ in 0..ticks { @latch([full_step[place.floor_mod(4)]]) }
  }
}

test "a needle follows its coils, and turns its sensor on as it passes" {
  var rig = rig_at(8), seen = List<(Int, u8)>()
  for place in 8..12 {
    rig.sweep(place, place + 1)
    seen.push((rig.needle(0).position, rig.sensors[0]))
  }

  expect seen == [(9, 0), (10, 1), (11, 1), (12, 0)]
  expect rig.needle(0).rushed_steps == 0 and rig.needle(0).bumps == 0
}

test "a sensor can be changed, and its hysteresis only delays its going off" {
  var rig = rig_at(16), on_at = List<Int>()
  rig.needle(0).sensor = Sensor { first: 20, last: 21, hysteresis: 2 }
  for (from, direction) in [(16, 1), (26, -1)] {
    for done in 0..10 {
      rig.sweep(from + done * direction, from + (done + 1) * direction)
      if rig.sensors[0] == 1 { on_at.push(rig.needle(0).position) }
    }
  }

  expect on_at == [20, 21, 22, 23, 21, 20, 19, 18]
}

test "steps that come too soon are counted" {
  var rig = rig_at(8)
  rig.sweep(8, 12, ticks: 1)
  expect rig.needle(0).rushed_steps == 3
}

test "a needle that stalls on a stop always leaves it from the same step" {
  var rig = rig_at(each(4, 20, 33), low_stop: each(-1..=2))
  rig.sweep(0, -48)
  bumps = rig.needle(0).bumps
  rig.sweep(0, 7)
  expect bumps > 0 and rig.needle(0).bumps == bumps and rig.needle(0).position == 7
}

test "a jammed or knocked needle slips by whole cycles" {
  var rig = rig_at(8)
  rig.needle(0).is_jammed = true
  rig.sweep(8, 16)
  rig.needle(0).is_jammed = false
  rig.sweep(16, 20)
  expect rig.needle(0).position == 12

  rig.needle(0).knock(13)
  rig.latch([full_step[0]])
  expect rig.needle(0).position == 24
}

test "the first word that's shifted reaches the farthest motors" {
  var rig = Rig.new(1000)
  for _ in 0..9 {
    rig.mount(motor, Dial.with_stops(40, [(0.0, 4), (1.0, 36)]), 20)
  }

  rig.latch([0xffff_fff6, 0x3333_3393])
  expect List.filled_by(9, at => rig.needle(at).position) == [20, 19, 20, 20, 20, 20, 20, 20, 21]
}
