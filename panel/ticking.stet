// What a tick does before the motors move: it reads the sensors, and moves homing on.
part of needles

// Tells each needle whose sensor has gone on or off. In most ticks, none has.
inline fn Panel.read_sensors(edit self, sensors: [u8]) {
  proved require sensors.size == @last_sensors.size

  claim @has_speeds_and_coils_of(old self) and @only_replans_for_a_slip(old self)
  claim @has_homing_progress_of(old self) and @last_sensors == sensors
  claim every needle in 0..@size() { @heeds_sensor(old self, needle, @count(needle)) }

  for at, byte in sensors {
    invariant @has_speeds_and_coils_of(old self) and @has_readings_of(old self)
    invariant @only_replans_for_a_slip(old self) and @has_homing_progress_of(old self)
    invariant @last_sensors[..at] == sensors[..at]
      and @last_sensors[at..] == (old @last_sensors)[at..]
    invariant every needle in 0..@size() {
      if needle < at * lanes {
        @heeds_sensor(old self, needle, @count(needle))
      } else {
        @is_untouched_since(old self, needle)
      }
    }

    if byte != @last_sensors[at] { @sensors_changed(at, byte) }
  }
}

// Call this when a byte of the sensors differs from the last tick's.
fn Panel.sensors_changed(edit self, at: Size, byte: u8) {
  claim @has_speeds_and_coils_of(old self) and @only_replans_for_a_slip(old self)
  claim @has_homing_progress_of(old self)
  claim @last_sensors == (old @last_sensors).with_item_at(at, byte)
  claim every needle in 0..@size() {
    if needle / lanes == at {
      @heeds_sensor(old self, needle, @count(needle))
    } else {
      @is_untouched_since(old self, needle)
    }
  }

  changed = byte ^ replace(edit @last_sensors[at], byte)
  for needle in at * lanes..min((at + 1) * lanes, @size()) {
    invariant every other in 0..@size() {
      if at * lanes <= other < needle {
        @heeds_sensor(old self, other, @count(other))
      } else {
        @is_untouched_since(old self, other)
      }
    }

    if not has_bit(changed, needle) { continue }
    @chain.steer(needle, (edit motion, phase) => {
      @needles[needle].sensor_changed(edit motion, phase, has_bit(byte, needle))
    })
  }
}

// Moves on each needle that's homing, if it has come to the end of a run.
fn Panel.check_homing(edit self) {
  claim @has_speeds_and_coils_of(old self)
  claim every at, before in old @needles {
    if before.is_seeking_stop() and not @needles[at].is_seeking_stop() {
      (old self).motion(at).is_settled() and @count(at) == 0
    } else {
      @count(at) == (old self).count(at)
    }
  }

  claim every at, before in old @needles {
    @is_untouched_since(old self, at)
      or @needles[at].has_ended_run(@motion(at), before, (old self).motion(at))
  }

  claim every at, before in old @needles {
    @needles[at].has_measured_on(before, (old self).motion(at))
  }

  var is_any_homing = false
  for needle in 0..@size() {
    // The prover can find this for itself, but only with a long search.
    invariant every later in needle..@size() { @is_untouched_since(old self, later) }

    if @needles[needle].status() != :homing { continue }
    is_any_homing = true
    if not @motion(needle).is_settled() { continue }
    is_on = has_bit(@last_sensors[needle / lanes], needle)
    @chain.steer(needle, (edit motion, phase) => {
      @needles[needle].end_run(edit motion, phase, is_on)
    })
  }

  @is_any_homing = is_any_homing
}

// Whether a needle's own bit is set, in a byte of sensors that it shares with seven others.
fn has_bit(byte: u8, needle: Size) -> Bool { (byte & (u8(1) << (needle % lanes))) != 0 }
