// Rules that span several ticks. Nothing calls these functions: they're here to be proved.
import ./needles { Instrument, Panel, Step, TickRate }

// A homed needle that's given a reading comes to rest in the end, on exactly its step, unless its
// sensor shows a slip first. The sensors take each of `inputs` in turn, so they may do anything.
pub fn settle(edit panel: Panel, needle: Int, reading: F64, inputs: [List<u8>]) {
  require 0 <= needle < panel.size() and panel.status(needle) == :homed and inputs.size > 0

  claim terminates
  claim if succeeds and panel.slips_corrected(needle) == (old panel).slips_corrected(needle) {
    panel.is_settled(needle)
      and panel.position(needle) is some(step)
      and panel.is_step_for(needle, reading, step)
  }

  slips = panel.slips_corrected(needle)
  panel.show(needle, reading)
  var at = 0
  while not panel.is_settled(needle) {
    invariant needle < panel.size()
      and panel.status(needle) == :homed
      and panel.slips_corrected(needle) == slips
    decreases (panel.motion(needle).slack.abs(), Int(panel.motion(needle).speed).abs())

    panel.tick(inputs[at])
    if panel.slips_corrected(needle) != slips { return }
    at = (at + 1) % inputs.size
  }
}

pub type Call = show(Int, F64) | home(Int) | home_from(Int, Step) | tick(List<u8>)

// Makes a panel, and any calls on it. Returns whether one motor's inputs, as the words give them,
// never changed twice within the time of one step at its `max_speed`.
pub fn keeps_steps_apart(
  tick_rate: TickRate,
  instruments: [Instrument],
  needle: Int,
  calls: [Call],
) -> Bool {
  require 0 <= needle < instruments.size

  claim if succeeds { result }

  motor = instruments[needle].motor
  var panel = Panel.new(tick_rate, instruments)
  var latched: u32? = none, ticks_since_step: Size? = none
  for call in calls {
    invariant panel.size() == instruments.size and panel.drives(needle, motor, tick_rate)
    invariant if latched is some(inputs) { inputs == motor.coils.sequence()[panel.phase(needle)] }
    invariant if ticks_since_step is some(ticks) {
      Int(panel.motion(needle).offset).abs() < (ticks + 1) * panel.motion(needle).top_speed
    }

    match call {
      :show(at, reading) => panel.show(at, reading) catch _ {}
      :home(at) => panel.home(at)
      :home_from(at, step) => panel.home_from(at, step) catch _ {}
      :tick(sensors) => {
        panel.tick(sensors)
        inputs = (panel.words[panel.words.size - 1 - needle / 8] >> (4 * (needle % 8))) & 0xf
        if ticks_since_step is some(ticks) { ticks_since_step = ticks + 1 }
        if latched is some(before) and before != inputs {
          if ticks_since_step is some(ticks) and i128(ticks) * motor.max_speed < tick_rate {
            return false
          }

          ticks_since_step = 0
        }

        latched = inputs
      }
    }
  }

  true
}

// Homes an altimeter, perhaps from a step that it's told, and makes any calls until it's homed.
// Returns the last step that it was told. If it gives up, nothing can tell whether its sensor was
// dead or it was stuck. So it's counted as back where it began, which is right either way.
pub fn search(edit panel: Panel, needle: Int, told: Step?, calls: [Call]) -> Step? {
  require 0 <= needle < panel.size() and (told is not none or panel.status(needle) != :homing)
  proved require panel.is_altimeter(needle)

  claim succeeds
  claim if succeeds and panel.status(needle) == :index_not_found {
    panel.count(needle) == (if result is some(step) { step } else { (old panel).count(needle) })
      and panel.motion(needle).is_settled()
  }

  var last_told = told
  if told is some(step) { panel.home_from(needle, step) } else { panel.home(needle) }
  for call in calls {
    invariant needle < panel.size()
      and panel.is_altimeter(needle)
      and panel.status(needle) != :homed
    invariant panel.search_start(needle)
      == if last_told is some(step) { step } else { (old panel).count(needle) }

    match call {
      :show(at, reading) => panel.show(at, reading) catch _ {}
      :home(at) => panel.home(at)
      :home_from(at, step) => {
        panel.home_from(at, step) catch _ {}
        if at == needle { last_told = step }
      }
      :tick(sensors) => panel.tick(sensors)
    }

    if panel.status(needle) == :homed { break }
  }

  last_told
}
