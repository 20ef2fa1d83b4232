// Drives a panel of stepper-driven instrument needles from one timer.

pub module

import ./driver/dial
import ./driver/motor

pub type Coils = motor.Coils
pub type Motor = motor.Motor
pub type Positive = motor.Positive
pub type TickRate = motor.TickRate

pub type Dial = dial.Dial
pub type DialError = dial.DialError
pub type Mark = dial.Mark
pub type Sensor = dial.Sensor
pub type Step = dial.Step
pub type Travel = dial.Travel
