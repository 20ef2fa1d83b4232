// All of a panel's motors, by their needles' numbers. Needle n is lane n % 8 of bank n / 8.
part of needles

type Chain { banks: List<Bank> }

// A chain with room for some motors, none of which is connected yet.
fn Chain.new(motor_count: Size) -> Chain {
  Chain { banks: List.filled((motor_count + lanes - 1) / lanes, Bank.new()) }
}

fn Chain.word_count(self) -> Size { @banks.size }

// Gives a needle its coils, at the start of their cycle, and its first motion.
fn Chain.connect(edit self, needle: Size, coils: Coils, motion: Motion) {
  proved require motion.is_sound()

  @banks[needle / lanes].connect(needle % lanes, coils)
  @banks[needle / lanes].set_motion(needle % lanes, motion)
}

inline fn Chain.motion(self, needle: Size) -> Motion {
  @banks[needle / lanes].motion(needle % lanes)
}

// How many steps a needle's coils are into their cycle.
fn Chain.phase(self, needle: Size) -> Int { @banks[needle / lanes].phase_of(needle % lanes) }

// A motion is spread over its bank's vectors, so it can't be edited in place. This gathers it for
// `change`, which also gets the needle's phase, and then stores it again.
inline fn Chain.steer<E>(edit self, needle: Size, change: fn(edit Motion, Int) fails E) fails E {
  var motion = @motion(needle)
  change(edit motion, @phase(needle))
  @banks[needle / lanes].set_motion(needle % lanes, motion)
}

// Advances every motor by a tick, and builds the words.
inline fn Chain.advance(edit self, edit words: [u32]) { bank.advance_all(edit @banks, edit words) }

// These two are for Panel's claims.

spec fn Chain.has_coils(self, needle: Int, coils: Coils) -> Bool {
  @banks[needle / lanes].has_coils(needle % lanes, coils)
}

spec fn Chain.is_unconnected(self, needle: Int) -> Bool {
  @banks[needle / lanes].is_unconnected(needle % lanes)
}
