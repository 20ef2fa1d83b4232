// Drives a panel of stepper-driven instrument needles from one timer.

pub module
