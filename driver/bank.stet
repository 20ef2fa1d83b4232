// Eight motors side by side, which advance together as one vector and fill one output word.
import ./cruise { Cruise }
import ./motion { Limits, Motion }
import ./motor { Coils }

pub const lanes = 8

pub type Lane = Int where 0 <= it < lanes

// Each array has one of a Motion's numbers, or one fact about the coils, for every lane.
pub type Bank {
  step_size: [i32; lanes],
  top_speed: [i32; lanes],
  ceiling: [i32; lanes],
  shortfall: [i32; lanes],
  owed: [i32; lanes],
  speed: [i32; lanes],
  slack: [Int; lanes],
  steps_left: [i32; lanes],
  offset: [i32; lanes],
  patterns: [u32; lanes],
  cycle: [i32; lanes],
  phase: [i32; lanes],
}
  claim every lane in 0..lanes { @motion(lane).is_sound() }
  claim every lane in 0..lanes { 0 <= @phase[lane] < @cycle[lane] <= 8 }

// A bank with no motors. Its lanes stand still, with their outputs off.
pub fn Bank.new() -> Bank {
  Bank {
    step_size: [1; lanes],
    top_speed: [1; lanes],
    ceiling: [1; lanes],
    shortfall: [0; lanes],
    owed: [0; lanes],
    speed: [0; lanes],
    slack: [0; lanes],
    steps_left: [0; lanes],
    offset: [0; lanes],
    patterns: [0; lanes],
    cycle: [1; lanes],
    phase: [0; lanes],
  }
}

// Gives a lane its coils, at the start of their cycle.
pub fn Bank.connect(edit self, lane: Lane, coils: Coils) {
  claim @has_coils(lane, coils)

  @patterns[lane] = coils.patterns
  @cycle[lane] = coils.cycle
  @phase[lane] = 0
}

pub inline fn Bank.motion(self, lane: Lane) -> Motion {
  Motion {
    step_size: @step_size[lane],
    top_speed: @top_speed[lane],
    cruise: Cruise { ceiling: @ceiling[lane], shortfall: @shortfall[lane], owed: @owed[lane] },
    speed: @speed[lane],
    slack: @slack[lane],
    steps_left: @steps_left[lane],
    offset: @offset[lane],
  }
}

pub fn Bank.set_motion(edit self, lane: Lane, motion: Motion) {
  proved require motion.is_sound()

  claim @motion(lane) == motion
  claim every other in 0..lanes { other == lane or @motion(other) == (old self).motion(other) }

  @step_size[lane] = motion.step_size
  @top_speed[lane] = motion.top_speed
  @ceiling[lane] = motion.cruise.ceiling
  @shortfall[lane] = motion.cruise.shortfall
  @owed[lane] = motion.cruise.owed
  @speed[lane] = motion.speed
  @slack[lane] = motion.slack
  @steps_left[lane] = motion.steps_left
  @offset[lane] = motion.offset
}

// How many steps a lane's coils are into their cycle.
pub fn Bank.phase_of(self, lane: Lane) -> Int { @phase[lane] }

// Advances every lane by a tick, and returns their coil patterns, with lane 0 in the lowest 4 bits.
inline fn Bank.advance(edit self) -> u32 {
  claim @follows(old self) and @is_output(result)

  var word: u32 = 0
  for lane in 0..lanes {
    // The word fills from the right, a digit for each lane.
    invariant every done in 0..lane { digit(word, done) == digit(@patterns[done], @phase[done]) }
    invariant every later in lane..lanes { digit(word, later) == 0 }

    before = @motion(lane)
    after = before.next()
    @owed[lane] = after.cruise.owed
    @speed[lane] = after.speed
    @slack[lane] = after.slack
    @steps_left[lane] = after.steps_left
    @offset[lane] = after.offset

    // As in Motion.next, the wrapping operators and the mask only keep guards out of the vector.
    cycle = @cycle[lane]
    turned = @phase[lane] +% (before.steps_left -% after.steps_left)
    phase = if turned < 0 { cycle -% 1 } else if turned == cycle { 0 } else { turned }
    @phase[lane] = phase
    proof digit_is_placed(word, lane, @patterns[lane], phase)
    word |= ((@patterns[lane] >> (4 * (phase & 7))) & 0xf) << (4 * lane)
  }

  word
}

// Advances every bank by a tick. The last bank is farthest along the chain, so its word comes
// first.
pub simd fn advance_all(edit banks: [Bank], edit words: [u32]) {
  require words.size == banks.size

  claim every at, bank in banks {
    bank.follows((old banks)[at]) and bank.is_output(words[words.size - 1 - at])
  }

  for at in 0..banks.size { words[words.size - 1 - at] = banks[at].advance() }
}

// The claims are written in terms of the definitions below.

// Whether every lane has moved on by a tick, and its coils by just the step that it counted.
pub spec fn Bank.follows(self, earlier: Bank) -> Bool {
  @patterns == earlier.patterns and @cycle == earlier.cycle and every lane in 0..lanes {
    @motion(lane) == earlier.motion(lane).next()
      and @phase[lane]
        == turned(earlier.phase[lane], earlier.steps_left[lane] - @steps_left[lane], @cycle[lane])
  }
}

// Whether a word holds each lane's present pattern.
pub spec fn Bank.is_output(self, word: u32) -> Bool {
  every lane in 0..lanes { digit(word, lane) == digit(@patterns[lane], @phase[lane]) }
}

pub spec fn Bank.has_coils(self, lane: Lane, coils: Coils) -> Bool {
  @cycle[lane] == coils.sequence().size
    and every at, pattern in coils.sequence() { digit(@patterns[lane], at) == pattern }
}

pub spec fn Bank.is_unconnected(self, lane: Lane) -> Bool { @patterns[lane] == 0 }

// One of a word's hex digits, counted from the right.
pub spec fn digit(word: u32, at: Int) -> Int { (word >> (4 * at)) & 0xf }

// The place in a cycle that's a step on from another.
pub spec fn turned(phase: Int, step: Int, cycle: Int) -> Int { (phase + step).floor_mod(cycle) }

// Putting a pattern in a word's empty digit leaves its other digits alone.
proof fn digit_is_placed(word: u32, lane: Lane, patterns: u32, phase: i32) {
  require digit(word, lane) == 0 and 0 <= phase < 8

  spec placed = word | (((patterns >> (4 * (phase & 7))) & 0xf) << (4 * lane))
  claim digit(u32(placed), lane) == digit(patterns, phase)
  claim every other in 0..8 {
    other == lane or digit(u32(placed), other) == digit(word, other)
  }
}
