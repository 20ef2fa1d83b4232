import ./plain { PlainMotion }

// Written out here, so that a slip in the packed patterns is noticed.
fn sequence(coils: Coils) -> List<u32> {
  match coils {
    :full_step => [0b0011, 0b0110, 0b1100, 0b1001]
    :half_step => [0b0001, 0b0011, 0b0010, 0b0110, 0b0100, 0b1100, 0b1000, 0b1001]
    :six_state => [0b1001, 0b0001, 0b0111, 0b0110, 0b1110, 0b1000]
  }
}

test "the farthest bank's word comes first, and empty lanes are off" {
  var banks = [Bank.new(), Bank.new()], words = [u32(0); 2]
  banks[0].connect(0, :full_step)
  banks[0].connect(7, :six_state)
  banks[1].connect(1, :half_step)
  advance_all(edit banks, edit words)
  expect words == [0x0000_0010, 0x9000_0003]
}

type Small = Int where 1 <= it <= 12
data Move { coils: Coils, top_speed: Small, extra: Small, target: i8, later_target: i8 }

test "the words are those of 16 plain motors" (moves: [Move; 16]) {
  var banks = [Bank.new(), Bank.new()], words = [u32(0); 2], plain = List<PlainMotion>()
  for at, move in moves {
    step_size = move.top_speed + move.extra - 1
    limits = Limits { step_size: i32(step_size), top_speed: i32(move.top_speed) }
    banks[at / 8].connect(at % 8, move.coils)
    banks[at / 8].set_motion(at % 8, Motion.at_rest(limits))
    plain.push(PlainMotion { step_size, cruise: move.top_speed })
  }

  for is_later in [false, true] {
    for at, move in moves {
      target = if is_later { move.later_target } else { move.target }
      var motion = banks[at / 8].motion(at % 8)
      motion.move_target(target - plain[at].target)
      banks[at / 8].set_motion(at % 8, motion)
      plain[at].target = target
    }

    for _ in 0..60 {
      advance_all(edit banks, edit words)
      var chain: u64 = 0
      for at, move in moves {
        plain[at].tick()
        patterns = sequence(move.coils)
        chain |= u64(patterns[plain[at].step.floor_mod(patterns.size)]) << (4 * at)
      }

      expect (u64(words[0]) << 32) | u64(words[1]) == chain
    }
  }
}
