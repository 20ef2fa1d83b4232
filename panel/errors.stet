// What a Panel's calls can fail with. A dial's own errors are in driver/dial.stet.
part of needles

// The timer is so fast, and this needle's motor so slow to speed up, that its gain in one tick is
// too small to count. max_acceleration has to be at least tick_rate * tick_rate / 2^30.
pub data TimerTooFast { needle: Int }

TimerTooFast is Shown {
  fn text(self) -> Text {
    "needle {@needle}'s max_acceleration is too low for this tick rate"
  }
}

// A sensor's tolerance is half a coil cycle or more, so the coils couldn't say which step a pass
// meant.
pub data ToleranceTooLarge { needle: Int }

ToleranceTooLarge is Shown {
  fn text(self) -> Text {
    "needle {@needle}'s sensor needs a tolerance of under half a coil cycle"
  }
}

// A dial's turn isn't a whole number of coil cycles, so its sensor doesn't keep its place in them.
pub data TurnNotWholeCycles { needle: Int }

TurnNotWholeCycles is Shown {
  fn text(self) -> Text {
    "needle {@needle}'s turn must be whole coil cycles, to have a tolerance or be measured"
  }
}

// A gauge that has no index sensor was told to measure it.
pub data NoSensor { needle: Int }

NoSensor is Shown {
  fn text(self) -> Text { "needle {@needle} has no index sensor to measure" }
}

// A reading was NaN or an infinity.
pub data NotFinite { needle: Int }

NotFinite is Shown {
  fn text(self) -> Text { "the reading for needle {@needle} isn't a finite number" }
}

// A gauge or a compass was told its step. Only a dial from `Dial.multi_turn` has turns to tell.
pub data NotMultiTurn { needle: Int }

NotMultiTurn is Shown {
  fn text(self) -> Text {
    "needle {@needle} can't be told its step, as its dial isn't multi-turn"
  }
}

// A trim was more than `limit` steps either way, which is half of its dial's span or turn.
pub data TrimTooLarge { needle: Int, limit: Int }

TrimTooLarge is Shown {
  fn text(self) -> Text {
    "needle {@needle}'s trim must be within half its span or turn, which is {@limit} steps"
  }
}
