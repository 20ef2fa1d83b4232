// The checksum comes from the driver as it was before there were trims.
import random
import ./cockpit { Cockpit, altimeter, compass, gauge }

test "a program that never trims gets the words that it always did" {
  var cockpit = Cockpit.new([gauge(), compass(), altimeter()], 17), rng = random.new(1)
  var checksum: u32 = 0
  for _ in 0..4000 {
    cockpit.suffer(rng.below(3), match rng.below(200) {
      0 => :measure
      1 | 2 => :home
      3 | 4 => :home_from(rng.below(300))
      5..=9 => :knock(i8(rng.below(41) - 20))
      10..=99 => :show(rng.below(4))
      else => :show(rng.below(300) - 50)
    })

    for _ in 0..rng.below(150) {
      cockpit.run(1)
      checksum = 31 *% checksum +% cockpit.panel.words[0]
    }
  }

  expect checksum == 2_130_327_191
}
